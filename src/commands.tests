import ./view

test "case, spaces, the coins' order and the star don't matter" {
  expected = Command.buy(Offer { ware: :figs, payment: Coins.of([:two, :two, :cursed]) })
  expect parse(each("buy figs 2 2 13", "  BUY  Figs\t13* 2 2 ")) == expected
}

test "any payment can be typed as it's shown" (ware: Ware, first: Coin, rest: List<Coin>) {
  payment = Coins.of(rest + [first])
  expect parse("buy {ware} {view.purse(payment)}") == :buy(Offer { ware, payment })
}

test "buying without coins asks for the ways to pay" {
  expect parse(each("buy figs", "ways figs")) == :ways(Ware.figs)
}

test "each mistake is named" {
  expect parse(each("dance", "pass now", "99999999999999999999")) fails :unknown_command
  expect parse("buy goat 5") fails :unknown_ware
  expect parse("buy figs {each("4", "5*", "-5", "5,3", "five")}") fails :unknown_coin
  expect parse("buy") fails :no_payment
}

test "no line makes it panic" (line: Text) {
  _ = parse(line) catch _ { return }
}
