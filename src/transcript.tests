// Helpers for tests that type at the real program and read what it prints. Call `replies` inside
// `with_game`, which is in main.tests because no other file can see `main`.
import server/scenarios { run_command }

pub const move_prompt = "Your move? (buy WARE COINS, swap NAME COINS, ways, hint, pass, help)"
pub const farewell = "You slip away from the fair. The coin will wait."

// Returns what a fair prints after its first prompt, without the prompts. At that point in fair 1:
//
//   > Pip (you)  0  3 7 11     twine 2 (+2), candles 5 (+3), lantern 9 (+4)
//     Mab        0  2 5 7 7    eggs 6 (+2), figs 7 (+3), honey 12 (+4)
//     Osric      0  7 7 7 13*  nails 6 (+2), ink 9 (+3), kettle 11 (+4)
//     Wren       0  2 3 5 11   ribbon 4 (+2), dice 9 (+3), mask 8 (+4)
pub fn replies(input: Str, seed: Int = 1) -> List<Text> {
  run = run_command("--seed {seed}", input: input)
  expect run.exit_code == 0
  lines = run.stdout.lines()
  first = lines.find_where(line => line.starts_with("Your move?")) else panic("no prompt")
  lines[first..].filter(line => not line.starts_with("Your move?")).map(line => "{line}")
}

// Returns the lines after the first that's `line`.
pub fn following(line: Str, lines: [Text]) -> List<Text> {
  at = lines.find_where(each => each == line) else panic("no line says {line}")
  copy lines[at + 1..]
}
