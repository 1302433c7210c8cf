// Tests of the options, and of whole fairs.
import server/scenarios { run_command }
import ./transcript { move_prompt }

// Runs a scene in which each command starts the real main, on a simulated machine.
pub fn with_game(scene: fn()) { scenarios.run(main, autostart: false, scene) }

test "the computer traders play all twelve days, the same way for the same seed" with scenarios {
  with_game(() => {
    run = run_command("--seed 1 --easy --watch")
    expect run.exit_code == 0 and run.stdout.contains("=== The fair is over. ===")
    expect run.stdout.count("the coin whispers") == 12 and run.stdout.count("and bites") == 4
    expect run_command("--seed 1 --easy --watch") == run
    expect run_command("--seed 2 --easy --watch").stdout.lines()[3..] != run.stdout.lines()[3..]
  })
}

test "each new fair has a number of its own, which plays it again" with scenarios {
  with_game(() => {
    run = run_command("--easy --watch")
    title = run.stdout.lines()[0]
    number = title.trim_prefix("THE COIN THAT COMES BACK (fair ").trim_suffix(")")
    expect run_command("--easy --watch --seed {number}") == run
    expect run_command("--easy --watch").stdout.lines()[0] != title
  })
}

test "a bad option is refused" with scenarios {
  with_game(() => { expect run_command("--seed many").exit_code == 2 })
}

test "the largest seed plays a whole fair" with scenarios {
  with_game(() => {
    run = run_command("--seed 4294967295 --watch")
    expect run.stdout.lines()[0] == "THE COIN THAT COMES BACK (fair 4294967295)"
    expect run.exit_code == 0 and run.stdout.contains("=== The fair is over. ===")
  })
}

test "a seed that's out of range is refused" with scenarios {
  with_game(() => {
    run = run_command("--seed {each("4294967296", "-1")}")
    expect run.exit_code == 2 and run.stdout == ""
    expect run.stderr.contains("--seed must be from 0 to 4294967295")
  })
}

test "a watched fair calls nobody you, and its win may be shared" with scenarios {
  with_game(() => {
    printed = run_command("--seed 124 --watch").stdout
    expect printed.lines().last() == "Pip and Osric and Wren share the win!"
    expect not printed.contains("(you)")
  })
}

test "the traders are sharp unless --easy is given, and a hint always is" with scenarios {
  with_game(() => {
    // Pip opens fair 2, where looking ahead changes the first move.
    sharp = run_command("--seed 2 --watch").stdout
    easy = run_command("--seed 2 --watch --easy").stdout
    expect sharp.lines()[11].starts_with("Pip buys Wren's mask (+4) for 11: pays 5 5 11 ")
    expect easy.lines()[11] == "Pip buys Wren's dice (+3) for 5: pays 5 exactly."
    for options in ["--seed 2", "--seed 2 --easy"] {
      expect run_command(options, input: "hint\n").stdout.contains("Hint: buy mask 5 5 11\n")
    }
  })
}

test "the README's example runs as shown" with scenarios {
  with_game(() => {
    lines = run_command("--seed 1", input: "ways mask\nbuy mask 7 11\n1\n").stdout.lines()
    dawn = lines.find_where(line => line.starts_with("=== Day 1 ")) else panic("no first day")
    expect lines[dawn..dawn + 25] == [
      "=== Day 1 of 12. The coin returns on night 3. ===",
      "",
      "             Score  Purse      Stall: price (+points)",
      "> Pip (you)      0  3 7 11     twine 2 (+2), candles 5 (+3), lantern 9 (+4)",
      "  Mab            0  2 5 7 7    eggs 6 (+2), figs 7 (+3), honey 12 (+4)",
      "  Osric          0  7 7 7 13*  nails 6 (+2), ink 9 (+3), kettle 11 (+4)",
      "  Wren           0  2 3 5 11   ribbon 4 (+2), dice 9 (+3), mask 8 (+4)",
      "Record: [Osric]*   (home: Osric)",
      "",
      move_prompt,
      "  buy mask 3 7     +4  get 2",
      "  buy mask 11      +4  get 3",
      "  buy mask 7 11    +4  get 2 3 5",
      "  buy mask 3 7 11  +4  get 2 11",
      move_prompt,
      "Pip buys Wren's mask (+4) for 8: pays 7 11 and gets 2 3 5 back.",
      "Mab pays 7 for your twine, and you owe 5 in change:",
      "  1)  give 2 3  leaving you 3 5 7",
      "  2)  give 5    leaving you 2 3 3 7",
      "Which change? (a number from 1 to 2)",
      "Mab buys Pip's twine (+2) for 2: pays 7 and gets 2 3 back.",
      "Osric buys Mab's honey (+4) for 12: pays 7 13* and gets 3 5 back.",
      "  * Osric forces the cursed coin on Mab!",
      "Wren buys Mab's figs (+3) for 7: pays 7 exactly.",
      "Night 1: the coin whispers in Mab's purse (-2).",
    ]
  })
}
