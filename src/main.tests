// These tests run the real main on a simulated machine.
import server/scenarios { run_command }

fn with_game(scene: fn()) { scenarios.run(main, autostart: false, scene) }

test "the computer traders play all twelve days, the same way for the same seed" with scenarios {
  with_game(() => {
    run = run_command("--seed 1 --easy --watch")
    expect run.exit_code == 0 and run.stdout.contains("=== The fair is over. ===")
    expect run.stdout.count("the coin whispers") == 12 and run.stdout.count("and bites") == 4
    expect run_command("--seed 1 --easy --watch") == run
    expect run_command("--seed 2 --easy --watch").stdout.lines()[3..] != run.stdout.lines()[3..]
  })
}

test "each new fair has a number of its own, which plays it again" with scenarios {
  with_game(() => {
    run = run_command("--easy --watch")
    title = run.stdout.lines()[0]
    number = title.trim_prefix("THE COIN THAT COMES BACK (fair ").trim_suffix(")")
    expect run_command("--easy --watch --seed {number}") == run
    expect run_command("--easy --watch").stdout.lines()[0] != title
  })
}

test "a bad option is refused" with scenarios {
  with_game(() => { expect run_command("--seed many").exit_code == 2 })
}

// Returns what a fair prints after its first prompt, without the prompts. At that point in fair 1:
//
//   > Pip (you)  0  3 7 11     twine 2 (+2), candles 5 (+3), lantern 9 (+4)
//     Mab        0  2 5 7 7    eggs 6 (+2), figs 7 (+3), honey 12 (+4)
//     Osric      0  7 7 7 13*  nails 6 (+2), ink 9 (+3), kettle 11 (+4)
//     Wren       0  2 3 5 11   ribbon 4 (+2), dice 9 (+3), mask 8 (+4)
fn replies(input: Str, seed: Int = 1) -> List<Text> {
  run = run_command("--seed {seed}", input: input)
  expect run.exit_code == 0
  lines = run.stdout.lines()
  first = lines.find_where(line => line.starts_with("Your move?")) else panic("no prompt")
  lines[first..].filter(line => not line.starts_with("Your move?")).map(line => "{line}")
}

const farewell = "You slip away from the fair. The coin will wait."

test "a refused or mistyped move says why, and costs nothing" with scenarios {
  with_game(() => {
    refused = "buy twine 3\nbuy figs 5 2\nbuy honey 11\nbuy ink 11\n\nbuy figs 4\n2\n"
    lines = replies(refused + "buy figs 7\n")
    expect lines[..6] == [
      "You can't buy from your own stall.",
      "You don't have those coins. You have 3 7 11.",
      "That comes to 11, and the price is 12.",
      "Osric can't make 2 in change from 7 7 7 13*.",
      "The coins are 2, 3, 5, 7, 11 and the cursed 13. Put spaces between them.",
      "Nobody is waiting for change.",
    ]

    expect lines[6] == "Pip buys Mab's figs (+3) for 7: pays 7 exactly."
    expect lines[6..] == replies("buy figs 7\n")
  })
}

test "a swap is told, and takes the turn" with scenarios {
  with_game(() => {
    lines = replies("swap Wren 7\n")
    expect lines[0] == "Pip swaps with Wren: pays 7 and gets 2 5 back."
    expect lines[1].starts_with("Mab ")
  })
}

test "a refused or mistyped swap says why, and costs nothing" with scenarios {
  with_game(() => {
    refused =
      "swap pip 5\nswap mab 5\nswap mab 3\nswap osric 7\nswap mab 3 7 11\nswap\nswap bob 7\n"
    lines = replies(refused + "look\nbuy figs 7\n")
    expect lines[..7] == [
      "You can't swap with yourself.",
      "You don't have those coins. You have 3 7 11.",
      "Mab can't make 3 in other coins from 2 5 7 7.",
      "Osric can't make 7 in other coins from 7 7 7 13*.",
      "Mab can't make 21 in other coins from 2 5 7 7.",
      "Name a rival and the coins that you hand over, as in: swap wren 7",
      "Name a rival and the coins that you hand over, as in: swap wren 7",
    ]

    expect lines[7..] == replies("look\nbuy figs 7\n")
  })
}

test "a swap can drag the coin out, force it on a rival or strip a purse" with scenarios {
  with_game(() => {
    expect replies("swap osric 5 11\n", seed: 2)[..2] == [
      "Pip swaps with Osric: pays 5 11 and gets 3 13* back.",
      "  * The cursed coin comes out in Pip's change!",
    ]

    expect replies("swap osric 13\n", seed: 6)[..2] == [
      "Pip swaps with Osric: pays 13* and gets 2 11 back.",
      "  * Pip forces the cursed coin on Osric!",
    ]

    expect replies("swap osric 7 7 7\n", seed: 6)[..2] == [
      "Pip swaps with Osric: pays 7 7 7 and gets 2 3 5 11 back.",
      "  * That takes every coin that Osric had.",
    ]
  })
}

test "the ways list the swaps after the purchases, or those with one rival" with scenarios {
  with_game(() => {
    lines = replies("ways\n")
    expect lines[..19].all(line => line.starts_with("  buy "))
    expect lines[19..] == [
      "  swap mab 7        +0  get 2 5",
      "  swap mab 3 11     +0  get 2 5 7 or 7 7",
      "  swap osric 3 11   +0  get 7 7",
      "  swap wren 7       +0  get 2 5",
      farewell,
    ]

    expect replies("ways osric\n", seed: 2) == [
      "  swap osric 5 5   +0  get 3 7",
      "  swap osric 5 11  +0  get 3 13*  drags the coin out (home: Osric)",
      farewell,
    ]

    expect replies("ways osric\n", seed: 6)
      .has("  swap osric 13*    +0  get 2 11      curses Osric (home: Pip)")
    expect replies("swap pip\n") == ["You have no way to swap with Pip.", farewell]
  })
}

test "a ware that has gone can't be bought" with scenarios {
  with_game(() => {
    expect replies("buy figs 7\nbuy figs 7\n").has("Mab has sold out of figs.")
  })
}

test "the player must make change, and chooses how" with scenarios {
  with_game(() => {
    lines = replies("pass\npass\n0\n3\n2\n", seed: 20)
    menu = lines.find("Osric pays 7 for your twine, and you owe 5 in change:") else panic("no menu")

    expect lines[menu + 1..menu + 3] == [
      "  1)  give 2 3  leaving you 3 5 7 7 11 13*",
      "  2)  give 5    leaving you 2 3 3 7 7 11 13*",
    ]

    expect lines.count(line => line == "A seller must make change when they can.") == 3
    expect lines.has("Osric buys Pip's twine (+2) for 2: pays 7 and gets 5 back.")
  })
}

test "a seller's hint names one of the ways, and leaves the choice open" with scenarios {
  with_game(() => {
    lines = replies("pass\nhint\n2\n", seed: 20)
    expect lines.count(line => line is "Hint: give 2 3" | "Hint: give 5") == 1
    expect lines.has("Osric buys Pip's twine (+2) for 2: pays 7 and gets 5 back.")
  })
}

test "quitting, or the end of the input, leaves the fair" with scenarios {
  with_game(() => {
    expect replies("quit\npass\n") == [farewell]
    expect replies("") == [farewell]
  })
}

test "asking questions doesn't change the game, and a hint can be typed as it is" with scenarios {
  with_game(() => {
    move = replies("hint\n")[0].strip_prefix("Hint: ") else panic("no hint")
    played = replies("{move}\n")
    expect played[0].starts_with("Pip buys")

    asked = replies("help\nways\nways figs\nlook\nrecord\nhint\n{move}\n")
    expect asked.has("quit           leave the fair") and asked.has("  buy figs 7       +3  exact")
    expect asked.last_items(played.size) == played
  })
}

test "the opening rules and the help explain swapping" with scenarios {
  with_game(() => {
    expect run_command("--seed 1").stdout.contains("you may swap coins with a rival")
    expect replies("help\n").any(line => line.starts_with("swap wren 7 "))
  })
}

test "the help explains keep, and nothing else speaks of it unasked" with scenarios {
  with_game(() => {
    expect replies("help\n").any(line => line.starts_with("keep 2 3 "))
    expect not run_command("--seed 51", input: "pass\n1\nlook\n").stdout
      .lower_ascii()
      .contains("keep")
  })
}

test "look shows the board again" with scenarios {
  with_game(() => {
    lines = run_command("--seed 1").stdout.lines().map(line => "{line}")
    top = lines.find_where(line => line.contains("Score  Purse")) else panic("no board")
    expect replies("look\n") == lines[top..top + 6] + [farewell]
  })
}

test "the traders are sharp unless --easy is given, and a hint always is" with scenarios {
  with_game(() => {
    // Pip opens fair 2, where looking ahead changes the first move.
    sharp = run_command("--seed 2 --watch").stdout
    easy = run_command("--seed 2 --watch --easy").stdout
    expect sharp.lines()[11].starts_with("Pip buys Wren's mask (+4) for 11: pays 5 5 11 ")
    expect easy.lines()[11] == "Pip buys Wren's dice (+3) for 5: pays 5 exactly."
    for options in ["--seed 2", "--seed 2 --easy"] {
      expect run_command(options, input: "hint\n").stdout.contains("Hint: buy mask 5 5 11\n")
    }
  })
}

test "keep answers with the list, which the board shows while it isn't empty" with scenarios {
  with_game(() => {
    board = replies("look\n")[..6]
    expect replies("keep\nkeep 3 2 3\nlook\nKEEP 5\nkeep none\nlook\nbuy figs 7\n")
      == ["Keeping: nothing", "Keeping: 2 3"]
        + board
        + ["Keeping: 2 3", "Keeping: 5", "Keeping: nothing"]
        + board
        + replies("buy figs 7\n")
  })
}

test "a refused keep says why, and the old list stands" with scenarios {
  with_game(() => {
    expect replies("keep 2\nkeep 13\nkeep 5 13*\nkeep 4\nkeep 13 figs\nkeep\n") == [
      "Keeping: 2",
      "Nobody keeps the cursed coin.",
      "Nobody keeps the cursed coin.",
      "The coins are 2, 3, 5, 7, 11 and the cursed 13. Put spaces between them.",
      "The coins are 2, 3, 5, 7, 11 and the cursed 13. Put spaces between them.",
      "Keeping: 2",
      farewell,
    ]
  })
}

test "a kept coin can be spent or swapped, and the ways and the hint are as before" with scenarios {
  with_game(() => {
    expect replies("keep 7\nways\n")[1..] == replies("ways\n")
    expect replies("keep 3 7 11\nhint\n")[1..] == replies("hint\n")
    expect replies("keep 7\nbuy figs 7\n")[1] == "Pip buys Mab's figs (+3) for 7: pays 7 exactly."
    expect replies("keep 7\nswap wren 7\n")[1] == "Pip swaps with Wren: pays 7 and gets 2 5 back."
  })
}

// On day 2 of fair 51, a Pip who passed on day 1 can give Wren 2 3 5 7, 5 5 7 or 3 7 7.
const demand = "Wren pays 11 11 for your candles, and you owe 17 in change:"

fn candles_sold(change: Str) -> Text {
  "Wren buys Pip's candles (+3) for 5: pays 11 11 and gets {change} back."
}

// Returns the lines after the first that's `line`.
fn following(line: Str, lines: [Text]) -> List<Text> {
  at = lines.find_where(each => each == line) else panic("no line says {line}")
  copy lines[at + 1..]
}

fn keeping_on_next_board(lines: [Text]) -> Text {
  record = lines.find_where(line => line.starts_with("Record:")) else panic("no board")
  lines[record + 1]
}

test "a menu that's already shown stays as it is, and the new list lasts" with scenarios {
  with_game(() => {
    lines = following(demand, replies("pass\nkeep 2\n3\n", seed: 51))
    expect lines[..7] == [
      "  1)  give 2 3 5 7  leaving you 5 7 11 11 13*",
      "  2)  give 5 5 7    leaving you 2 3 7 11 11 13*",
      "  3)  give 3 7 7    leaving you 2 5 5 11 11 13*",
      "Which change? (a number from 1 to 3)",
      "Keeping: 2",
      "Which change? (a number from 1 to 3)",
      candles_sold("3 7 7"),
    ]

    expect keeping_on_next_board(lines) == "Keeping: 2"
    expect replies("pass\nkeep 2\n1\n", seed: 51).has(candles_sold("2 3 5 7"))
  })
}

test "the ways that hand over a kept coin are left off the menu" with scenarios {
  with_game(() => {
    question = "Which change? (a number from 1 to 2)"
    expect following(demand, replies("keep 2\npass\nhint\n3\n2\n", seed: 51))[..8] == [
      "  1)  give 5 5 7  leaving you 2 3 7 11 11 13*",
      "  2)  give 3 7 7  leaving you 2 5 5 11 11 13*",
      question,
      "Hint: give 5 5 7",
      question,
      "A seller must make change when they can.",
      question,
      candles_sold("3 7 7"),
    ]
  })
}

test "the hint names the best of the ways shown, though a better one was left off" with scenarios {
  with_game(() => {
    expect replies("pass\nhint\n", seed: 1066).has("Hint: give 2 3 5")
    expect replies("keep 2\npass\nhint\n", seed: 1066).has("Hint: give 3 7")
  })
}

test "clearing the list at a shortened menu doesn't renumber it" with scenarios {
  with_game(() => {
    expect replies("keep 2\npass\nkeep none\n3\n1\n", seed: 51).has(candles_sold("5 5 7"))
  })
}

test "if one way is left, it's given without asking" with scenarios {
  with_game(() => {
    lines = replies("keep 2 5\npass\n", seed: 51)
    expect not lines.has(demand)
    expect keeping_on_next_board(following(candles_sold("3 7 7"), lines)) == "Keeping: 2 5"
  })
}

test "a coin that comes after the keep is kept too, and in a swap" with scenarios {
  with_game(() => {
    expect replies("pass\n", seed: 132).has("Which change? (a number from 1 to 2)")
    lines = replies("keep 2\npass\n", seed: 132)
    expect not lines.any(line => line.starts_with("Which change?"))
    expect lines.has("Wren swaps with Pip: pays 7 7 7 and gets 5 5 11 back.")
  })
}

test "if every way hands over a kept coin, the player picks from them all" with scenarios {
  with_game(() => {
    lines = following(demand, replies("keep {each("7", "3 5")}\npass\nhint\n1\n", seed: 51))
    unmarked = lines[..7].map(line => "{line.cut_text("  gives up kept ").0.trim_end()}")
    expect unmarked == following(demand, replies("pass\nhint\n1\n", seed: 51))[..7]
    expect lines[6] == candles_sold("2 3 5 7")
    expect keeping_on_next_board(lines).starts_with("Keeping: ")
  })
}

test "each way names the kept coins that it gives up, whatever is kept afterward" with scenarios {
  with_game(() => {
    expect following(demand, replies("keep 2 7\npass\nkeep 5\n2\n", seed: 51))[..7] == [
      "  1)  give 2 3 5 7  leaving you 5 7 11 11 13*    gives up kept 2 7",
      "  2)  give 5 5 7    leaving you 2 3 7 11 11 13*  gives up kept 7",
      "  3)  give 3 7 7    leaving you 2 5 5 11 11 13*  gives up kept 7 7",
      "Which change? (a number from 1 to 3)",
      "Keeping: 5",
      "Which change? (a number from 1 to 3)",
      candles_sold("5 5 7"),
    ]
  })
}

test "a penniless player gets custom, and is asked for a move again" with scenarios {
  with_game(() => {
    // The input ends at Pip's next prompt, so the fair is left there.
    lines = replies("buy kettle 2 5 7 7\nbuy ribbon 11\n", seed: 1548)
    rest = following("Wren buys Pip's lantern (+4) for 11: pays 11 exactly.", lines)
    expect rest[0].starts_with("Night 5:") and not rest.any(line => line.starts_with("Night 6:"))
    expect rest.any(line => line.starts_with("> Pip (you)")) and rest.last() == farewell
  })
}

test "the traders favor a poor stall in a watched fair too" with scenarios {
  with_game(() => {
    lines = run_command("--seed 100 --watch").stdout.lines().map(line => "{line}")
    day = following("=== Day 4 of 12. The coin returns on night 6. ===", lines)
    pips = day.find_where(line => line.starts_with("Pip buys")) else panic("Pip bought nothing")
    expect day[pips + 1] == "Mab buys Pip's candles (+3) for 7: pays 7 exactly."
  })
}

test "a purse worth 9 is poor, and its stall is favored over a dearer one" with scenarios {
  with_game(() => {
    expect replies("buy mask 7 7\n", seed: 329)[1]
      == "Mab buys Pip's lantern (+4) for 8: pays 5 5 and gets 2 back."
  })
}

test "a purse worth 10 isn't poor" with scenarios {
  with_game(() => {
    expect replies("buy mask 11\n", seed: 175)[1]
      == "Mab buys Osric's kettle (+4) for 8: pays 3 5 exactly."
  })
}

test "keeping a coin doesn't hide the chance to be rid of the cursed one" with scenarios {
  with_game(() => {
    lines = replies("keep 2\npass\npass\npass\nhint\n2\n", seed: 55)
    menu = following("Mab hands you 11 11, and you owe 22 in other coins:", lines)
    expect menu[..8] == [
      "  1)  give 5 5 5 7  leaving you 2 3 11 11 13*",
      "  2)  give 2 7 13*  leaving you 3 5 5 5 11 11  gives up kept 2",
      "Which change? (a number from 1 to 2)",
      "Hint: give 2 7 13*",
      "Which change? (a number from 1 to 2)",
      "Mab swaps with Pip: pays 11 11 and gets 2 7 13* back.",
      "  * The cursed coin comes out in Mab's change!",
      "Night 3: the coin whispers in Mab's purse (-2).",
    ]
  })
}

test "keeping a coin doesn't give the cursed one away unasked" with scenarios {
  with_game(() => {
    lines = replies("keep 2 3\npass\n1\n", seed: 50)
    menu = following("Wren pays 7 11 for your candles, and you owe 13 in change:", lines)
    expect menu[..4] == [
      "  1)  give 3 5 5  leaving you 7 7 11 13*    gives up kept 3",
      "  2)  give 13*    leaving you 3 5 5 7 7 11",
      "Which change? (a number from 1 to 2)",
      "Wren buys Pip's candles (+3) for 5: pays 7 11 and gets 3 5 5 back.",
    ]
  })
}
