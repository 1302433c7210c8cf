test "a delivery gives every stall wares of 2, 3 and 4 points" (seed: u32, seller: Trader) {
  var rng = random.new(seed)
  stall = Market.deliver(edit rng).stall(seller)
  expect stall.map(((ware, _)) => ware.points) == [2, 3, 4]
  expect stall.all(((_, price)) => 2 <= price <= 12)
}

test "every ware comes at each of its five prices" {
  var rng = random.new(1)
  markets = List.filled_by(200, _ => Market.deliver(edit rng))
  for ware in Ware.all {
    expect Set.of(markets.map(market => market.price(ware))).size == 5
  }
}

test "a ware that's sold leaves its stall" {
  var market = Market.of([(:eggs, 4), (:figs, 7), (:ink, 8)])
  market.sell_out(:eggs)
  expect market.stall(:mab) == [(Ware.figs, 7)]
}
