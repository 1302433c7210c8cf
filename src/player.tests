// Tests of what the player may type on their turn.
import server/scenarios { run_command }
import ./main { with_game }
import ./transcript { farewell, move_prompt, replies }

test "a refused or mistyped move says why, and costs nothing" with scenarios {
  with_game(() => {
    refused = "buy twine 3\nbuy figs 5 2\nbuy honey 11\nbuy ink 11\n\nbuy figs 4\n2\n"
    lines = replies(refused + "buy figs 7\n")
    expect lines[..6] == [
      "You can't buy from your own stall.",
      "You don't have those coins. You have 3 7 11.",
      "That comes to 11, and the price is 12.",
      "Osric can't make 2 in change from 7 7 7 13*.",
      "The coins are 2, 3, 5, 7, 11 and the cursed 13. Put spaces between them.",
      "Nobody is waiting for change.",
    ]

    expect lines[6] == "Pip buys Mab's figs (+3) for 7: pays 7 exactly."
    expect lines[6..] == replies("buy figs 7\n")
  })
}

test "a payment can't come back as change, and the player is asked again" with scenarios {
  with_game(() => {
    lines = run_command("--seed 1", input: "buy figs 7 3\n").stdout.lines()
    expect lines.last_items(4)
      == [move_prompt, "Mab can't make 3 in change from 2 5 7 7.", move_prompt, farewell]
  })
}

test "a purse that keeps one coin isn't told of as stripped" with scenarios {
  with_game(() => {
    expect replies("buy mask 7 11\n")[..2] == [
      "Pip buys Wren's mask (+4) for 8: pays 7 11 and gets 2 3 5 back.",
      "Mab pays 7 for your twine, and you owe 5 in change:",
    ]
  })
}

test "a ware that has gone can't be bought" with scenarios {
  with_game(() => {
    expect replies("buy figs 7\nbuy figs 7\n").has("Mab has sold out of figs.")
  })
}

test "asking questions doesn't change the game, and a hint can be typed as it is" with scenarios {
  with_game(() => {
    move = replies("hint\n")[0].strip_prefix("Hint: ") else panic("no hint")
    played = replies("{move}\n")
    expect played[0].starts_with("Pip buys")

    asked = replies("help\nways\nways figs\nlook\nrecord\nhint\n{move}\n")
    expect asked.has("quit           leave the fair") and asked.has("  buy figs 7       +3  exact")
    expect asked.last_items(played.size) == played
  })
}

test "? and rules are other names for help" with scenarios {
  with_game(() => { expect replies(each("?\n", "rules\n")) == replies("help\n") })
}

test "an unknown ware or command says what to type" with scenarios {
  with_game(() => {
    expect replies("ways goat\nways figs 7\nexit\n") == [
      "No stall sells that. Name a ware and your coins, as in: buy figs 5 3",
      "That isn't a command. Type help to list them.",
      "That isn't a command. Type help to list them.",
      farewell,
    ]
  })
}

test "look shows the board again" with scenarios {
  with_game(() => {
    lines = run_command("--seed 1").stdout.lines().map(line => "{line}")
    top = lines.find_where(line => line.contains("Score  Purse")) else panic("no board")
    expect replies("look\n") == lines[top..top + 6] + [farewell]
  })
}

test "quitting, or the end of the input, leaves the fair" with scenarios {
  with_game(() => {
    expect replies("quit\npass\n") == [farewell]
    expect replies("") == [farewell]
  })
}
