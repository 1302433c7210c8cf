import ./ledger { Tender }
import ./market { Market }

fn sample() -> Fair {
  purses = [Coins.of([:two, :five]), Coins.of([:two, :two, :three]), Coins.empty(), Coins.empty()]
  Fair.new(Ledger.new(purses, :pip), Market.of([(:twine, 4), (:eggs, 6), (:figs, 11)]))
}

test "the board shows every purse and stall" {
  expect board(sample(), :pip) == [
    "             Score  Purse    Stall: price (+points)",
    "> Pip (you)      0  2 5 13*  twine 4 (+2)",
    "  Mab            0  2 2 3    eggs 6 (+2), figs 11 (+3)",
    "  Osric          0  nothing  sold out",
    "  Wren           0  nothing  sold out",
    "Record: [Pip]*   (home: Pip)",
  ]
}

test "a sale tells who got the coin, and whose purse was stripped" {
  offer = Offer { ware: :eggs, payment: Coins.of([:cursed]) }
  expect sale(sample(), offer, Coins.of([:two, :two, :three])) == [
    "Pip buys Mab's eggs (+2) for 6: pays 13* and gets 2 2 3 back.",
    "  * Pip forces the cursed coin on Mab!",
    "  * That takes every coin that Mab had.",
  ]
}

test "a long record is cut at the front, and marks the coin's home" {
  var ledger = sample().ledger
  for seller in [Trader.mab, Trader.osric, Trader.wren] {
    payment = Coins.of([:cursed])
    ledger.trade(Tender { buyer: ledger.holder(), seller, price: 13, payment }, Coins.empty())
  }

  expect record(ledger, 3) == "Record: ... > [Mab] > Osric > Wren*   (home: Mab)"
  expect record(ledger, 4) == "Record: Pip > [Mab] > Osric > Wren*   (home: Mab)"
}

test "a tie is shared" {
  expect results(sample(), :pip).last() == "Pip (you) and Mab and Osric and Wren share the win!"
}
