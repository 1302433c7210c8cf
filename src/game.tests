// These tests play one turn from a position that's set up by hand, on a simulated machine.
import server/scenarios { run_command }
import ./coins { Coin, Coins }
import ./helpers { fair_with, pass_until }

// It's Pip's turn, and the only ware left is Mab's figs, which he can't pay for.
fn with_figs_left(mabs: List<Coin>) -> Fair {
  fair_with([[:seven], mabs, [:eleven, :eleven], [:three]], :wren, [(:figs, 6)])
}

// Returns what one turn prints, given what the player types.
fn turn(fair: Fair, input: Str, kept: List<Coin> = []) -> List<Text> {
  var lines = List<Text>()
  scenarios.run(() => play_one_turn(fair, Coins.of(kept)), autostart: false, () => {
    run = run_command("", input: input)
    expect run.exit_code == 0
    lines = run.stdout.lines().map(line => "{line}")
  })

  lines
}

fn play_one_turn(fair: Fair, kept: Coins) -> u8 {
  var game = Game { fair, rng: random.new(0), skill: :sharp, human: player.seat, kept }
  game.play_turn() catch _ { return 1 }
  0
}

const prompt = "Your move? (buy WARE COINS, swap NAME COINS, ways, hint, pass, help)"

test "a player who can only swap is asked for a move" with scenarios {
  expect turn(with_figs_left([:two, :five]), "ways\nways wren\npass\n") == [
    prompt,
    "  swap mab 7  +0  get 2 5",
    prompt,
    "You have no way to swap with Wren.",
    prompt,
    "Pip passes.",
  ]
}

test "a player who can neither buy nor swap isn't asked" with scenarios {
  expect turn(with_figs_left([:seven, :seven]), "") == ["Pip can't buy or swap."]
}

test "a hint may name a swap, which can be typed as it is" with scenarios {
  // Pip has the last turn of day 2, so Mab can't swap the coins straight back.
  var fair = with_figs_left([:two, :five])
  pass_until(edit fair, 2, :pip)
  expect turn(fair, "hint\nswap mab 7\n") == [
    prompt,
    "Hint: swap mab 7",
    prompt,
    "Pip swaps with Mab: pays 7 and gets 2 5 back.",
    "  * That takes every coin that Mab had.",
  ]
}

// It's Mab's turn, and she needs Pip's coins to pay for Osric's kettle tomorrow.
fn with_mab_to_swap(mabs: List<Coin>, price: Size) -> Fair {
  var fair = fair_with([[:two, :five, :seven, :seven], mabs, [], []], :osric, [(:kettle, price)])
  fair.pass()
  fair
}

test "the player chooses what to give back in a swap" with scenarios {
  question = "Which change? (a number from 1 to 2)"
  expect turn(with_mab_to_swap([:three, :eleven], 7), "swap mab 7\nhint\n1\n") == [
    "Mab hands you 3 11, and you owe 14 in other coins:",
    "  1)  give 2 5 7  leaving you 3 7 11",
    "  2)  give 7 7    leaving you 2 3 5 11",
    question,
    "A seller must make change when they can.",
    question,
    "Hint: give 2 5 7",  // If he kept the 2, Osric would swap the cursed coin for it and the 11.
    question,
    "Mab swaps with Pip: pays 3 11 and gets 2 5 7 back.",
  ]
}

test "the player isn't asked if there's one way to give it back" with scenarios {
  expect turn(with_mab_to_swap([:seven], 5), "")
    == ["Mab swaps with Pip: pays 7 and gets 2 5 back."]
}

test "the only way to give it back is taken, even if it hands over a kept coin" with scenarios {
  expect turn(with_mab_to_swap([:seven], 5), "", kept: [:two])
    == ["Mab swaps with Pip: pays 7 and gets 2 5 back."]
}
