import ../helpers { buy_offer, with_two_stalls }

test "a sale tells who got the coin, and whose purse was stripped" {
  offer = buy_offer(:eggs, [:cursed])
  expect trade(with_two_stalls(), offer, Coins.of([:two, :two, :three])) == [
    "Pip buys Mab's eggs (+2) for 6: pays 13* and gets 2 2 3 back.",
    "  * Pip forces the cursed coin on Mab!",
    "  * That takes every coin that Mab had.",
  ]
}

test "a tie is shared" {
  expect results(with_two_stalls(), :pip).last()
    == "Pip (you) and Mab and Osric and Wren share the win!"
}
