test "the purses differ, and are worth the same but for the curse" (seed: u32) {
  var rng = random.new(seed)
  ledger = open_fair(edit rng).ledger
  expect Set.of(Trader.all.map(trader => ledger.purse(trader))).size == 4
  for trader in Trader.all {
    expect ledger.purse(trader).value() == if trader == ledger.holder() { 34 } else { 21 }
  }
}

test "the stalls are filled on days 4, 7 and 10" {
  var rng = random.new(1)
  var fair = open_fair(edit rng), deliveries = List<Int>()
  while not fair.is_over {
    fair.restock(Market.of([]))
    while not fair.is_dusk() { fair.pass() }
    _ = next_morning(edit fair, edit rng)
    if fair.market != Market.of([]) { deliveries.push(fair.day) }
  }

  expect deliveries == [4, 7, 10]
}
