// Tests of the keep command and its list. What the list does to a menu is in menu.tests.
import server/scenarios { run_command }
import ./commands { parse }
import ./main { with_game }
import ./transcript { farewell, replies }

test "a list to keep has each value once, in whatever order it was typed" {
  expect parse(each("keep 2 3", "KEEP 3 2 3")) == :keep(Kept.of([:two, :three]))
  expect parse("keep None") == :keep(Kept.nothing())
  expect parse("keep") == :show_kept
}

test "the cursed coin can't be kept, but a word that's no coin is named first" {
  expect parse("keep {each("13", "5 13*", "13 13")}") fails :keeps_curse
  expect parse("keep {each("4", "13 figs", "figs 13", "none 2", "2 none")}") fails :unknown_coin
}

test "keep answers with the list, which the board shows while it isn't empty" with scenarios {
  with_game(() => {
    board = replies("look\n")[..6]
    expect replies("keep\nkeep 3 2 3\nlook\nKEEP 5\nkeep none\nlook\nbuy figs 7\n")
      == ["Keeping: nothing", "Keeping: 2 3"]
        + board
        + ["Keeping: 2 3", "Keeping: 5", "Keeping: nothing"]
        + board
        + replies("buy figs 7\n")
  })
}

test "a refused keep says why, and the old list stands" with scenarios {
  with_game(() => {
    expect replies("keep 2\nkeep 13\nkeep 5 13*\nkeep 4\nkeep 13 figs\nkeep\n") == [
      "Keeping: 2",
      "Nobody keeps the cursed coin.",
      "Nobody keeps the cursed coin.",
      "The coins are 2, 3, 5, 7, 11 and the cursed 13. Put spaces between them.",
      "The coins are 2, 3, 5, 7, 11 and the cursed 13. Put spaces between them.",
      "Keeping: 2",
      farewell,
    ]
  })
}

test "a kept coin can be spent or swapped, and the ways and the hint are as before" with scenarios {
  with_game(() => {
    expect replies("keep 7\nways\n")[1..] == replies("ways\n")
    expect replies("keep 3 7 11\nhint\n")[1..] == replies("hint\n")
    expect replies("keep 7\nbuy figs 7\n")[1] == "Pip buys Mab's figs (+3) for 7: pays 7 exactly."
    expect replies("keep 7\nswap wren 7\n")[1] == "Pip swaps with Wren: pays 7 and gets 2 5 back."
  })
}

test "the help explains keep, and nothing else speaks of it unasked" with scenarios {
  with_game(() => {
    expect replies("help\n").any(line => line.starts_with("keep 2 3 "))
    expect not run_command("--seed 51", input: "pass\n1\nlook\n").stdout
      .lower_ascii()
      .contains("keep")
  })
}
