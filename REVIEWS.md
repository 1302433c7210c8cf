# Reviews

## 2027-01-08, at d0e5903, after `keep`
**No bug found.**

### What I tried
- test/audit.py's books on 2,000 new fairs with random moves and `keep`s, and on 3,000 watched fairs.
  All passed, and the slowest watched fair took 0.2 s.
- 7,000 more audited fairs, in which Pip always passes, follows the hints, moves at random or hoards
  coins. Purses reached 15 coins, and no answer took 0.1 s. The 4,000 of them without `keep` printed
  exactly what the build from before `keep` prints.
- The moves of the ticket's seven cases, keeping every value, and changing or clearing the list at a
  menu before a `hint` or a pick.
- Odd text: CRLF, tabs, capitals, commas, NUL, bad UTF-8, a byte order mark, no last newline, missing
  and spare words, menu numbers from -2^63 to 2^63, lines of 5 million coins, and 100,000 `keep`s.
- Seeds at and past their limits, bad options, input that's closed or is a folder, and a full output.

### For the owner to decide
Neither is a bug. The first is what the ticket asks for, and it leaves the second open.

1. **Should `keep` hide a way to be rid of the cursed coin?** In fair 55, type `keep 2`, and `pass`
   three times. On day 3's last turn Mab swaps 11 11 with Pip. He gives 5 5 5 7 unasked, still holds
   the 13*, and loses 2 points that night. Without `keep` he's also offered `2 7 13*`, which the hint
   names, and loses nothing. Nothing tells him that he missed it. With `keep 2 3`, this chance was
   hidden in 24 of 1,000 fairs where Pip always passed, and 2 of 1,000 where he moved as hinted.
   The reverse is commoner (87 and 30 of those fairs): in fair 50, `keep 2 3` and `pass` give the 13*
   away unasked, where the hint is to hold it. Should he be asked whenever the ways differ on that?
2. **What if every way hands over a kept coin?** This is NOTES.md's open question. In fair 51,
   `keep 2 7` and `pass` show all three ways, and the first gives up both the 2 and a 7, though the
   others spare the 2. Nothing says that the list was set aside, so a player who trusts the menu can
   lose a coin that they could have kept. With random lists, such menus were about ten times as common
   as shortened ones.

### A gap in the claims
The claims about the player's moves start from what the prompt (`player.ask`) hands on. None says that
it hands on every move, or that only `quit` or the end of the input leaves the fair. In a scratch copy
where `pass` was ignored and `keep 2 3` ended the game, the claims of src/player.stet were still proved.
The committed program gets both right, and tests cover them.

## 2027-01-09, at 88489a2, on the computer traders, hints and terminals
**No bug found.** The two questions above are still open.

### What I tried
- The traders' judgement, against a model of my own, in 10,000 watched fairs and as many with `--easy`.
  Nobody missed a plainly better ending on the last turn, and each seat won 24–26% of the fairs. In
  3,000 of the sharp ones, the last turn but one never missed a surely wider lead, even when it passed.
- Replays of 2,000 seeds. Following every hint gives the watched fair, move for move. Random play, with
  or without `--easy`, gets the same opening purses and the same four deliveries. The same moves and
  change without any `keep`, `hint`, `look` or refused offer give the same fair, so rivals see none of it.
- A real terminal: Ctrl-D and Ctrl-C at both prompts, Ctrl-D in mid-line, arrow keys, and being stopped,
  resized or hung up on. Also non-blocking input that comes in pieces, and one game piped into another.

### For the owner to decide
Neither breaks a rule as it's written.

1. **Should the default traders favor a poor stall as the easy ones do?** NOTES.md says that they favor
   it, but they barely do. In 4,000 watched fairs of each kind, I took the purchases that a poor stall
   (under 10) and a richer one both offered, for the same points, payment and change. Easy traders
   chose the poor stall 1,603 times of 1,603, and the default ones 1,062 of 2,053. On day 4 of
   `--watch --seed 100`, Mab buys Osric's ink (+3) for a 7, and not penniless Pip's candles (+3) for a 7.

   So a player can be shut out. In fair 1548, follow the hints: `buy kettle 2 5 7 7`, `buy ribbon 11`.
   Pip is never asked anything again, and gets `Pip can't buy or swap.` on all ten days that are left.
   On days 4 to 11 his purse is empty, and rivals pass over his stall on 12 turns when they could buy
   there. Following the hints, he sits out four days running or more in 48 of 4,000 fairs. The rule
   does help: in a scratch copy without it, that was 97.
2. **Should `hint` ever say to pass on day 12, when a ware can be bought without moving the coin?** It
   did in 30 of 2,000 fairs. In 6 of those, buying would have ended better for Pip and no better for
   any rival, though it never cost him an outright win. In fair 504, follow every hint. The last is
   `pass`, and he ends on 15. `buy kettle 5 5 5` ends on 19, with the rivals' scores the same. The hint
   is what a sharp trader would do, as `help` says, but a player may take it for the best move.
