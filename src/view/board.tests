import ../helpers { with_curse_handed_to, with_two_stalls }

test "the board shows every purse and stall" {
  expect show(with_two_stalls(), :pip, Kept.nothing()) == [
    "             Score  Purse    Stall: price (+points)",
    "> Pip (you)      0  2 5 13*  twine 4 (+2)",
    "  Mab            0  2 2 3    eggs 6 (+2), figs 11 (+3)",
    "  Osric          0  nothing  sold out",
    "  Wren           0  nothing  sold out",
    "Record: [Pip]*   (home: Pip)",
  ]
}

test "a long record is cut at the front, and marks the coin's home" {
  ledger = with_curse_handed_to(with_two_stalls().ledger, [:mab, :osric, :wren])
  expect record(ledger, 3) == "Record: ... > [Mab] > Osric > Wren*   (home: Mab)"
  expect record(ledger, 4) == "Record: Pip > [Mab] > Osric > Wren*   (home: Mab)"
}
