// These tests run the real main on a simulated machine.
import server/scenarios { run_command }

fn with_game(scene: fn()) { scenarios.run(main, autostart: false, scene) }

test "the computer traders play all twelve days, the same way for the same seed" with scenarios {
  with_game(() => {
    run = run_command("--seed 1 --easy")
    expect run.exit_code == 0 and run.stdout.contains("=== The fair is over. ===")
    expect run.stdout.count("the coin whispers") == 12 and run.stdout.count("and bites") == 4
    expect run_command("--seed 1 --easy") == run
    expect run_command("--seed 2 --easy").stdout.lines()[3..] != run.stdout.lines()[3..]
  })
}

test "a bad option is refused" with scenarios {
  with_game(() => { expect run_command("--seed many").exit_code == 2 })
}
