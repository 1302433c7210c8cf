import ./helpers { opening, pass_until_dusk, swap_offer }

test "the purses differ, and are worth the same but for the curse" (seed: u32) {
  ledger = opening(seed).ledger
  expect Set.of(Trader.all.map(trader => ledger.purse(trader))).size == 4
  for trader in Trader.all {
    expect ledger.purse(trader).value() == if trader == ledger.holder() { 34 } else { 21 }
  }
}

fn many_openings() -> List<Fair> { List.filled_by(400, seed => opening(seed)) }

test "each trader is the coin's first owner in about a quarter of fairs" {
  fairs = many_openings()
  for trader in Trader.all {
    expect 70 <= fairs.count(fair => fair.ledger.holder() == trader) <= 130
  }
}

test "any trader may be dealt any of the opening purses" {
  purses = [
    Coins.of([:seven, :seven, :seven]),
    Coins.of([:five, :five, :eleven]),
    Coins.of([:three, :seven, :eleven]),
    Coins.of([:two, :five, :seven, :seven]),
    Coins.of([:two, :three, :five, :eleven]),
  ]

  fairs = many_openings()
  for trader in Trader.all {
    uncursed = fairs.filter(fair => fair.ledger.holder() != trader)
    expect Set.of(uncursed.map(fair => fair.ledger.purse(trader))) == Set.of(purses)
  }
}

test "the stalls are filled on days 4, 7 and 10" {
  var rng = random.new(1)
  var fair = open_fair(edit rng), deliveries = List<Int>()
  while not fair.is_over {
    fair.restock(Market.of([]))
    pass_until_dusk(edit fair)
    _ = next_morning(edit fair, edit rng)
    if fair.market != Market.of([]) { deliveries.push(fair.day) }
  }

  expect deliveries == [4, 7, 10]
}
