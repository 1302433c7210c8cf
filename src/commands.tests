import ./helpers { buy_offer, swap_offer }
import ./view/layout

test "case, spaces, the coins' order and the star don't matter" {
  expected = Command.offer(buy_offer(:figs, [:two, :two, :cursed]))
  expect parse(each("buy figs 2 2 13", "  BUY  Figs\t13* 2 2 ")) == expected
}

test "any payment can be typed as it's shown" (ware: Ware, first: Coin, rest: List<Coin>) {
  payment = Coins.of(rest + [first])
  expect parse("buy {ware} {layout.purse(payment)}") == :offer(Offer { aim: :buy(ware), payment })
}

test "a swap names a rival in any case, and its coins as a purchase does" {
  expected = Command.offer(swap_offer(:wren, [:two, :cursed]))
  expect parse(each("swap wren 2 13", "SWAP Wren 13* 2")) == expected
}

test "buying without coins asks for the ways to pay" {
  expect parse(each("buy figs", "ways figs")) == :ways(Aim.buy(:figs))
}

test "swapping without coins asks for the ways to swap" {
  expect parse(each("swap wren", "ways Wren")) == :ways(Aim.swap(:wren))
}

test "each mistake is named" {
  expect parse(each("dance", "pass now", "99999999999999999999")) fails :unknown_command
  expect parse("buy goat 5") fails :unknown_ware
  expect parse("buy figs {each("4", "5*", "-5", "5,3", "five")}") fails :unknown_coin
  expect parse("buy") fails :no_payment
  expect parse(each("swap", "swap 7", "swap bob", "swap bob 4", "swap figs 7")) fails :unknown_rival
  expect parse("swap wren 4") fails :unknown_coin
}

test "no line makes it panic" (line: Text) {
  _ = parse(line) catch _ { return }
}
