import ./helpers { buy_offer, fair_with }
import ./market { Ware }

// It's Pip's turn, and he has the cursed coin. Only he and Mab have any coins or wares.
fn with_two_stalls() -> Fair {
  lots: List<(Ware, Size)> = [(:twine, 4), (:eggs, 6), (:figs, 11)]
  fair_with([[:two, :five], [:two, :two, :three], [], []], :pip, lots)
}

fn Ledger.hand_curse_to(edit self, owners: [Trader]) {
  for seller in owners {
    payment = Coins.of([:cursed])
    @trade(Tender { buyer: @holder(), seller, terms: :sale(13), payment }, Coins.empty())
  }
}

test "the board shows every purse and stall" {
  expect board(with_two_stalls(), :pip, Kept.nothing()) == [
    "             Score  Purse    Stall: price (+points)",
    "> Pip (you)      0  2 5 13*  twine 4 (+2)",
    "  Mab            0  2 2 3    eggs 6 (+2), figs 11 (+3)",
    "  Osric          0  nothing  sold out",
    "  Wren           0  nothing  sold out",
    "Record: [Pip]*   (home: Pip)",
  ]
}

test "a sale tells who got the coin, and whose purse was stripped" {
  offer = buy_offer(:eggs, [:cursed])
  expect trade(with_two_stalls(), offer, Coins.of([:two, :two, :three])) == [
    "Pip buys Mab's eggs (+2) for 6: pays 13* and gets 2 2 3 back.",
    "  * Pip forces the cursed coin on Mab!",
    "  * That takes every coin that Mab had.",
  ]
}

test "a long record is cut at the front, and marks the coin's home" {
  var ledger = with_two_stalls().ledger
  ledger.hand_curse_to([:mab, :osric, :wren])
  expect record(ledger, 3) == "Record: ... > [Mab] > Osric > Wren*   (home: Mab)"
  expect record(ledger, 4) == "Record: Pip > [Mab] > Osric > Wren*   (home: Mab)"
}

test "a tie is shared" {
  expect results(with_two_stalls(), :pip).last()
    == "Pip (you) and Mab and Osric and Wren share the win!"
}

test "the ways say where the coin may go" {
  fair = fair_with([[:seven, :eleven], [:two, :eleven], [], []], :mab, [(:figs, 5), (:honey, 3)])
  expect list_of_ways(fair, none) == [
    "  buy figs 7      +3  get 2",
    "  buy figs 7 11   +3  get 2 11 or 13*  risks the coin (home: Mab)",
    "  buy honey 7 11  +4  get 2 13*        drags the coin out (home: Mab)",
  ]

  expect list_of_ways(with_two_stalls(), Aim.buy(:figs)) == [
    "  buy figs 13*    +3  get 2      curses Mab (home: Pip)",
    "  buy figs 2 13*  +3  get 2 2    curses Mab (home: Pip)",
    "  buy figs 5 13*  +3  get 2 2 3  curses Mab (home: Pip)",
  ]
  expect list_of_ways(with_two_stalls(), Aim.buy(each(Ware.twine, Ware.ink)))
    == ["You have no way to buy that."]
}

// The record is [Wren] > Mab > Osric*, and Osric's ink costs 3.
fn after_two_moves() -> Fair {
  fair = fair_with([[:five, :eleven], [], [:two, :three, :seven, :seven], []], :wren, [(:ink, 3)])
  var ledger = fair.ledger
  ledger.hand_curse_to([:mab, :osric])
  Fair.new(ledger, fair.market)
}

test "the ways name the home that the coin would have after its move" {
  fair = after_two_moves()
  expect record(fair.ledger, 6) == "Record: [Wren] > Mab > Osric*   (home: Wren)"
  expect list_of_ways(fair, Aim.buy(:ink)).last()
    == "  buy ink 5 11  +3  get 13*  drags the coin out (home: Mab)"
  expect list_of_ways(fair, Aim.swap(:osric)).last()
    == "  swap osric 5 11  +0  get 2 7 7 or 3 13*  risks the coin (home: Mab)"
}
