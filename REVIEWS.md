# Reviews

## 2027-01-08, at d0e5903, after `keep`
**No bug found.**

### What I tried
- test/audit.py's books on 2,000 new fairs with random moves and `keep`s, and on 3,000 watched fairs.
  All passed, and the slowest watched fair took 0.2 s.
- 7,000 more audited fairs, in which Pip always passes, follows the hints, moves at random or hoards
  coins. Purses reached 15 coins, and no answer took 0.1 s. The 4,000 of them without `keep` printed
  exactly what the build from before `keep` prints.
- The moves of the ticket's seven cases, keeping every value, and changing or clearing the list at a
  menu before a `hint` or a pick.
- Odd text: CRLF, tabs, capitals, commas, NUL, bad UTF-8, a byte order mark, no last newline, missing
  and spare words, menu numbers from -2^63 to 2^63, lines of 5 million coins, and 100,000 `keep`s.
- Seeds at and past their limits, bad options, input that's closed or is a folder, and a full output.

### For the owner to decide
Neither is a bug. The first is what the ticket asks for, and it leaves the second open.

1. **Should `keep` hide a way to be rid of the cursed coin?** In fair 55, type `keep 2`, and `pass`
   three times. On day 3's last turn Mab swaps 11 11 with Pip. He gives 5 5 5 7 unasked, still holds
   the 13*, and loses 2 points that night. Without `keep` he's also offered `2 7 13*`, which the hint
   names, and loses nothing. Nothing tells him that he missed it. With `keep 2 3`, this chance was
   hidden in 24 of 1,000 fairs where Pip always passed, and 2 of 1,000 where he moved as hinted.
   The reverse is commoner (87 and 30 of those fairs): in fair 50, `keep 2 3` and `pass` give the 13*
   away unasked, where the hint is to hold it. Should he be asked whenever the ways differ on that?
2. **What if every way hands over a kept coin?** This is NOTES.md's open question. In fair 51,
   `keep 2 7` and `pass` show all three ways, and the first gives up both the 2 and a 7, though the
   others spare the 2. Nothing says that the list was set aside, so a player who trusts the menu can
   lose a coin that they could have kept. With random lists, such menus were about ten times as common
   as shortened ones.

### A gap in the claims
The claims about the player's moves start from what the prompt (`player.ask`) hands on. None says that
it hands on every move, or that only `quit` or the end of the input leaves the fair. In a scratch copy
where `pass` was ignored and `keep 2 3` ended the game, the claims of src/player.stet were still proved.
The committed program gets both right, and tests cover them.
