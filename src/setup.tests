import ./helpers { opening, pass_until_dusk, swap_offer }

test "the purses differ, and are worth the same but for the curse" (seed: u32) {
  ledger = opening(seed).ledger
  expect Set.of(Trader.all.map(trader => ledger.purse(trader))).size == 4
  for trader in Trader.all {
    expect ledger.purse(trader).value() == if trader == ledger.holder() { 34 } else { 21 }
  }
}

fn many_openings() -> List<Fair> { List.filled_by(400, seed => opening(seed)) }

test "each trader is the coin's first owner in about a quarter of fairs" {
  fairs = many_openings()
  for trader in Trader.all {
    expect 70 <= fairs.count(fair => fair.ledger.holder() == trader) <= 130
  }
}

test "any trader may be dealt any of the opening purses" {
  purses = [
    Coins.of([:seven, :seven, :seven]),
    Coins.of([:five, :five, :eleven]),
    Coins.of([:three, :seven, :eleven]),
    Coins.of([:two, :five, :seven, :seven]),
    Coins.of([:two, :three, :five, :eleven]),
  ]

  fairs = many_openings()
  for trader in Trader.all {
    uncursed = fairs.filter(fair => fair.ledger.holder() != trader)
    expect Set.of(uncursed.map(fair => fair.ledger.purse(trader))) == Set.of(purses)
  }
}

test "the stalls are filled on days 4, 7 and 10" {
  var rng = random.new(1)
  var fair = open_fair(edit rng), deliveries = List<Int>()
  while not fair.is_over {
    fair.restock(Market.of([]))
    pass_until_dusk(edit fair)
    _ = next_morning(edit fair, edit rng)
    if fair.market != Market.of([]) { deliveries.push(fair.day) }
  }

  expect deliveries == [4, 7, 10]
}

test "in fair 1, a swap moves its coins and nothing else" {
  var fair = opening(1)
  fair.trade(swap_offer(:wren, [:seven]), Coins.of([:two, :five]))
  expect fair.ledger.purse(:pip) == Coins.of([:two, :three, :five, :eleven])
  expect fair.ledger.purse(:wren) == Coins.of([:three, :seven, :eleven])
  expect Trader.all.all(trader => fair.score(trader) == 0) and fair.buyer() == :mab
  expect fair.market == opening(1).market
}

test "in fairs 2 and 6, a swap that moves the cursed coin is recorded" {
  var dragged = opening(2), forced = opening(6)
  dragged.trade(swap_offer(:osric, [:five, :eleven]), Coins.of([:three, :cursed]))
  forced.trade(swap_offer(:osric, [:cursed]), Coins.of([:two, :eleven]))
  expect dragged.ledger.record == [:osric, :pip] and dragged.ledger.home() == :osric
  expect forced.ledger.record == [:pip, :osric] and forced.ledger.home() == :pip
}
