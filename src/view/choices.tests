import ../helpers { fair_with, with_curse_handed_to, with_two_stalls }
import ../market { Ware }
import ./board

test "the ways say where the coin may go" {
  fair = fair_with([[:seven, :eleven], [:two, :eleven], [], []], :mab, [(:figs, 5), (:honey, 3)])
  expect list_of_ways(fair, none) == [
    "  buy figs 7      +3  get 2",
    "  buy figs 7 11   +3  get 2 11 or 13*  risks the coin (home: Mab)",
    "  buy honey 7 11  +4  get 2 13*        drags the coin out (home: Mab)",
  ]

  expect list_of_ways(with_two_stalls(), Aim.buy(:figs)) == [
    "  buy figs 13*    +3  get 2      curses Mab (home: Pip)",
    "  buy figs 2 13*  +3  get 2 2    curses Mab (home: Pip)",
    "  buy figs 5 13*  +3  get 2 2 3  curses Mab (home: Pip)",
  ]
  expect list_of_ways(with_two_stalls(), Aim.buy(each(Ware.twine, Ware.ink)))
    == ["You have no way to buy that."]
}

// The record is [Wren] > Mab > Osric*, and Osric's ink costs 3.
fn after_two_moves() -> Fair {
  fair = fair_with([[:five, :eleven], [], [:two, :three, :seven, :seven], []], :wren, [(:ink, 3)])
  Fair.new(with_curse_handed_to(fair.ledger, [:mab, :osric]), fair.market)
}

test "the ways name the home that the coin would have after its move" {
  fair = after_two_moves()
  expect board.record(fair.ledger, 6) == "Record: [Wren] > Mab > Osric*   (home: Wren)"
  expect list_of_ways(fair, Aim.buy(:ink)).last()
    == "  buy ink 5 11  +3  get 13*  drags the coin out (home: Mab)"
  expect list_of_ways(fair, Aim.swap(:osric)).last()
    == "  swap osric 5 11  +0  get 2 7 7 or 3 13*  risks the coin (home: Mab)"
}
