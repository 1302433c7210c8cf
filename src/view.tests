import ./ledger { Tender }
import ./market { Market }

fn sample() -> Fair {
  purses = [Coins.of([:two, :five]), Coins.of([:two, :two, :three]), Coins.empty(), Coins.empty()]
  Fair.new(Ledger.new(purses, :pip), Market.of([(:twine, 4), (:eggs, 6), (:figs, 11)]))
}

test "the board shows every purse and stall" {
  expect board(sample(), :pip) == [
    "             Score  Purse    Stall: price (+points)",
    "> Pip (you)      0  2 5 13*  twine 4 (+2)",
    "  Mab            0  2 2 3    eggs 6 (+2), figs 11 (+3)",
    "  Osric          0  nothing  sold out",
    "  Wren           0  nothing  sold out",
    "Record: [Pip]*   (home: Pip)",
  ]
}

test "a sale tells who got the coin, and whose purse was stripped" {
  offer = Offer { aim: :buy(:eggs), payment: Coins.of([:cursed]) }
  expect trade(sample(), offer, Coins.of([:two, :two, :three])) == [
    "Pip buys Mab's eggs (+2) for 6: pays 13* and gets 2 2 3 back.",
    "  * Pip forces the cursed coin on Mab!",
    "  * That takes every coin that Mab had.",
  ]
}

test "a long record is cut at the front, and marks the coin's home" {
  var ledger = sample().ledger
  for seller in [Trader.mab, Trader.osric, Trader.wren] {
    payment = Coins.of([:cursed])
    ledger.trade(
      Tender { buyer: ledger.holder(), seller, terms: :sale(13), payment },
      Coins.empty(),
    )
  }

  expect record(ledger, 3) == "Record: ... > [Mab] > Osric > Wren*   (home: Mab)"
  expect record(ledger, 4) == "Record: Pip > [Mab] > Osric > Wren*   (home: Mab)"
}

test "a tie is shared" {
  expect results(sample(), :pip).last() == "Pip (you) and Mab and Osric and Wren share the win!"
}

test "the ways say where the coin may go" {
  purses = [Coins.of([:seven, :eleven]), Coins.of([:two, :eleven]), Coins.empty(), Coins.empty()]
  market = Market.of([(:figs, 5), (:honey, 3)])
  expect ways(Fair.new(Ledger.new(purses, :mab), market), none) == [
    "  buy figs 7      +3  get 2",
    "  buy figs 7 11   +3  get 2 11 or 13*  risks the coin",
    "  buy honey 7 11  +4  get 2 13*        drags the coin out",
  ]

  expect ways(sample(), :figs) == [
    "  buy figs 13*    +3  get 2      curses Mab",
    "  buy figs 2 13*  +3  get 2 2    curses Mab",
    "  buy figs 5 13*  +3  get 2 2 3  curses Mab",
  ]
  expect ways(sample(), each(Ware.twine, Ware.ink)) == ["You have no way to buy that."]
}
