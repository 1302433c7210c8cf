// These tests play one turn from a position that's set up by hand, on a simulated machine.
import server/scenarios { run_command }
import ./coins { Coin }
import ./helpers { fair_with, pass_until }
import ./transcript { move_prompt }

// It's Pip's turn, and the only ware left is Mab's figs, which he can't pay for.
fn with_figs_left(mabs: List<Coin>) -> Fair {
  fair_with([[:seven], mabs, [:eleven, :eleven], [:three]], :wren, [(:figs, 6)])
}

// Returns what one turn prints, given what the player types.
pub fn turn(fair: Fair, input: Str, kept: List<Coin> = []) -> List<Text> {
  var lines = List<Text>()
  scenarios.run(() => play_one_turn(fair, Kept.of(kept)), autostart: false, () => {
    run = run_command("", input: input)
    expect run.exit_code == 0
    lines = run.stdout.lines().map(line => "{line}")
  })

  lines
}

fn play_one_turn(fair: Fair, kept: Kept) -> u8 {
  var game = Game { fair, rng: random.new(0), skill: :sharp, player: traders.player, kept }
  game.play_turn() catch _ { return 1 }
  0
}

test "a player who can only swap is asked for a move" with scenarios {
  expect turn(with_figs_left([:two, :five]), "ways\nways wren\npass\n") == [
    move_prompt,
    "  swap mab 7  +0  get 2 5",
    move_prompt,
    "You have no way to swap with Wren.",
    move_prompt,
    "Pip passes.",
  ]
}

test "a player who can neither buy nor swap isn't asked" with scenarios {
  expect turn(with_figs_left([:seven, :seven]), "") == ["Pip can't buy or swap."]
}

test "a hint may name a swap, which can be typed as it is" with scenarios {
  // Pip has the last turn of day 2, so Mab can't swap the coins straight back.
  var fair = with_figs_left([:two, :five])
  pass_until(edit fair, 2, :pip)
  expect turn(fair, "hint\nswap mab 7\n") == [
    move_prompt,
    "Hint: swap mab 7",
    move_prompt,
    "Pip swaps with Mab: pays 7 and gets 2 5 back.",
    "  * That takes every coin that Mab had.",
  ]
}
