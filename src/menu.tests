// Tests of the menu of change, and of what keeping coins does to it.
import server/scenarios { run_command }
import ./game { turn }
import ./helpers { buy_offer }
import ./main { with_game }
import ./swaps { with_mab_to_swap }
import ./transcript { farewell, following, replies }

// On day 2 of fair 51, a Pip who passed on day 1 can give Wren 2 3 5 7, 5 5 7 or 3 7 7.
const demand = "Wren pays 11 11 for your candles, and you owe 17 in change:"

fn candles_sold(change: Str) -> Text {
  "Wren buys Pip's candles (+3) for 5: pays 11 11 and gets {change} back."
}

fn keeping_on_next_board(lines: [Text]) -> Text {
  record = lines.find_where(line => line.starts_with("Record:")) else panic("no board")
  lines[record + 1]
}

test "the player must make change, and chooses how" with scenarios {
  with_game(() => {
    lines = replies("pass\npass\n0\n3\n2\n", seed: 20)
    menu = lines.find("Osric pays 7 for your twine, and you owe 5 in change:") else panic("no menu")

    expect lines[menu + 1..menu + 3] == [
      "  1)  give 2 3  leaving you 3 5 7 7 11 13*",
      "  2)  give 5    leaving you 2 3 3 7 7 11 13*",
    ]

    expect lines.count(line => line == "A seller must make change when they can.") == 3
    expect lines.has("Osric buys Pip's twine (+2) for 2: pays 7 and gets 5 back.")
  })
}

test "a seller's hint names one of the ways, and leaves the choice open" with scenarios {
  with_game(() => {
    lines = replies("pass\nhint\n2\n", seed: 20)
    expect lines.filter(line => line.starts_with("Hint:")) == ["Hint: give 2 3"]
    expect lines.has("Osric buys Pip's twine (+2) for 2: pays 7 and gets 5 back.")
  })
}

test "at the menu, the player may look about or leave, but can't move" with scenarios {
  with_game(() => {
    question = "Which change? (a number from 1 to 2)"
    lines = replies("pass\nways\nbuy figs 7\nrecord\nlook\nquit\n2\n", seed: 20)
    expect following(question, lines) == [
      "A seller must make change when they can.",
      question,
      "A seller must make change when they can.",
      question,
      "Record: [Pip]*   (home: Pip)",
      question,
      "             Score  Purse             Stall: price (+points)",
      "  Pip (you)      0  2 3 3 5 7 11 13*  twine 2 (+2), candles 9 (+3)",
      "  Mab            4  11                eggs 2 (+2), figs 7 (+3), honey 10 (+4)",
      "> Osric          0  7 7 7             nails 5 (+2), ink 9 (+3), kettle 12 (+4)",
      "  Wren           0  2 5 7 7           ribbon 5 (+2), dice 8 (+3), mask 11 (+4)",
      "Record: [Pip]*   (home: Pip)",
      question,
      farewell,
    ]
  })
}

test "the ways that hand over a kept coin are left off the menu" with scenarios {
  with_game(() => {
    question = "Which change? (a number from 1 to 2)"
    expect following(demand, replies("keep 2\npass\nhint\n3\n2\n", seed: 51))[..8] == [
      "  1)  give 5 5 7  leaving you 2 3 7 11 11 13*",
      "  2)  give 3 7 7  leaving you 2 5 5 11 11 13*",
      question,
      "Hint: give 5 5 7",
      question,
      "A seller must make change when they can.",
      question,
      candles_sold("3 7 7"),
    ]
  })
}

test "the hint names the best of the ways shown, though a better one was left off" with scenarios {
  with_game(() => {
    expect replies("pass\nhint\n", seed: 1066).has("Hint: give 2 3 5")
    expect replies("keep 2\npass\nhint\n", seed: 1066).has("Hint: give 3 7")
  })
}

test "if one way is left, it's given without asking" with scenarios {
  with_game(() => {
    lines = replies("keep 2 5\npass\n", seed: 51)
    expect not lines.has(demand)
    expect keeping_on_next_board(following(candles_sold("3 7 7"), lines)) == "Keeping: 2 5"
  })
}

test "a coin that comes after the keep is kept too, and in a swap" with scenarios {
  with_game(() => {
    expect replies("pass\n", seed: 132).has("Which change? (a number from 1 to 2)")
    lines = replies("keep 2\npass\n", seed: 132)
    expect not lines.any(line => line.starts_with("Which change?"))
    expect lines.has("Wren swaps with Pip: pays 7 7 7 and gets 5 5 11 back.")
  })
}

test "if every way hands over a kept coin, the player picks from them all" with scenarios {
  with_game(() => {
    lines = following(demand, replies("keep {each("7", "3 5")}\npass\nhint\n1\n", seed: 51))
    unmarked = lines[..7].map(line => "{line.cut_text("  gives up kept ").0.trim_end()}")
    expect unmarked == following(demand, replies("pass\nhint\n1\n", seed: 51))[..7]
    expect lines[6] == candles_sold("2 3 5 7")
    expect keeping_on_next_board(lines).starts_with("Keeping: ")
  })
}

test "the only way to give it back is taken, even if it hands over a kept coin" with scenarios {
  expect turn(with_mab_to_swap([:seven], 5), "", kept: [:two])
    == ["Mab swaps with Pip: pays 7 and gets 2 5 back."]
}

test "each group of ways is cut by itself, and what's left keeps its order" {
  ways = [
    Coins.of([:two, :five, :eleven]),
    Coins.of([:two, :three, :cursed]),
    Coins.of([:five, :cursed]),
    Coins.of([:seven, :eleven]),
  ]

  offer = buy_offer(:twine, [:seven, :seven, :seven])
  deal = Deal { offer, changes: copy ways[..] }
  expect Menu.of(deal, Kept.of([:two])).offer == offer
  expect Menu.of(deal, Kept.of([:two])).ways == [ways[2], ways[3]]
  expect Menu.of(deal, Kept.of([:five])).ways == [ways[1], ways[3]]
  expect Menu.of(deal, Kept.of([:two, :five])).ways == [ways[1], ways[2], ways[3]]
  expect Menu.of(deal, Kept.of([:three, :eleven])).ways == [ways[0], ways[2], ways[3]]
  expect Menu.of(deal, Kept.of([:three, :five, :seven])).ways == deal.changes
}

test "keeping a coin doesn't hide the chance to be rid of the cursed one" with scenarios {
  with_game(() => {
    lines = replies("keep 2\npass\npass\npass\nhint\n2\n", seed: 55)
    menu = following("Mab hands you 11 11, and you owe 22 in other coins:", lines)
    expect menu[..8] == [
      "  1)  give 5 5 5 7  leaving you 2 3 11 11 13*",
      "  2)  give 2 7 13*  leaving you 3 5 5 5 11 11  gives up kept 2",
      "Which change? (a number from 1 to 2)",
      "Hint: give 2 7 13*",
      "Which change? (a number from 1 to 2)",
      "Mab swaps with Pip: pays 11 11 and gets 2 7 13* back.",
      "  * The cursed coin comes out in Mab's change!",
      "Night 3: the coin whispers in Mab's purse (-2).",
    ]
  })
}

test "keeping a coin doesn't give the cursed one away unasked" with scenarios {
  with_game(() => {
    lines = replies("keep 2 3\npass\n1\n", seed: 50)
    menu = following("Wren pays 7 11 for your candles, and you owe 13 in change:", lines)
    expect menu[..4] == [
      "  1)  give 3 5 5  leaving you 7 7 11 13*    gives up kept 3",
      "  2)  give 13*    leaving you 3 5 5 7 7 11",
      "Which change? (a number from 1 to 2)",
      "Wren buys Pip's candles (+3) for 5: pays 7 11 and gets 3 5 5 back.",
    ]
  })
}

test "each way names the kept coins that it gives up, whatever is kept afterward" with scenarios {
  with_game(() => {
    expect following(demand, replies("keep 2 7\npass\nkeep 5\n2\n", seed: 51))[..7] == [
      "  1)  give 2 3 5 7  leaving you 5 7 11 11 13*    gives up kept 2 7",
      "  2)  give 5 5 7    leaving you 2 3 7 11 11 13*  gives up kept 7",
      "  3)  give 3 7 7    leaving you 2 5 5 11 11 13*  gives up kept 7 7",
      "Which change? (a number from 1 to 3)",
      "Keeping: 5",
      "Which change? (a number from 1 to 3)",
      candles_sold("5 5 7"),
    ]
  })
}

test "a menu that's already shown stays as it is, and the new list lasts" with scenarios {
  with_game(() => {
    lines = following(demand, replies("pass\nkeep 2\n3\n", seed: 51))
    expect lines[..7] == [
      "  1)  give 2 3 5 7  leaving you 5 7 11 11 13*",
      "  2)  give 5 5 7    leaving you 2 3 7 11 11 13*",
      "  3)  give 3 7 7    leaving you 2 5 5 11 11 13*",
      "Which change? (a number from 1 to 3)",
      "Keeping: 2",
      "Which change? (a number from 1 to 3)",
      candles_sold("3 7 7"),
    ]

    expect keeping_on_next_board(lines) == "Keeping: 2"
    expect replies("pass\nkeep 2\n1\n", seed: 51).has(candles_sold("2 3 5 7"))
  })
}

test "clearing the list at a shortened menu doesn't renumber it" with scenarios {
  with_game(() => {
    expect replies("keep 2\npass\nkeep none\n3\n1\n", seed: 51).has(candles_sold("5 5 7"))
  })
}
