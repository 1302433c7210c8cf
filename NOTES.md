# Notes

## Open questions about the spec
- **May a seller hand part of the payment back as change?** We say no. The payment lies on the
  counter while the seller makes change from their own purse, so "no combination works" means no
  combination of the seller's coins. Otherwise an overpayment could seldom strip a purse. So in fair
  1, `buy figs 7 3` is refused though the figs cost 7. Leaving out the spare coin always works.
- **Who chooses, when the change can be made in several ways?** We let the seller choose.
- **How far back does the coin jump?** We say two owners, every third night, or to its first owner
  if the record is shorter than that.
- **May the coin "return" to the trader who holds it?** We say yes, and it still bites. A trader can
  be in the record many times, so about three returns in ten don't move it. It could instead go
  back to the nearest earlier owner who isn't its holder.
- **Should the computer traders play to win, or for the widest lead?** We say the lead, over all
  their rivals. So in about one fair in 160, the last to move misses a sure win or share of one, as
  Osric does in `--watch --seed 2755`. They could instead put winning first on the last day.
- **Should a trader with no money get any help?** We give none but the rivals' custom. A player who
  follows the hints has nothing to buy on about one turn in ten, and can sit out most of a fair.
- **Should a seller be able to name the coins of their change?** We take only the menu's number,
  though the hint there names coins, as in "give 2 3".

## Rules that must always hold
1. I pay exactly the price: my payment minus my change is what the ware costs.
2. I only ever hand over coins that I hold, and no coin is made or lost.
3. My purchase is refused for lack of change only if no combination of the seller's coins makes it.
4. There is exactly one cursed coin, and the public record ends with whoever holds it.
5. The coin goes back to the owner that the public record points to, and only on a return night.
6. I gain points only by buying, and lose them only to the coin.
7. A refused or mistyped move costs me nothing, not even my turn.

## Other rules that a player would notice
- Each day opens one seat further round the square, so each trader has the last turn before one return.
- The opening purses differ, but each has three or four coins worth 21. The cursed coin is extra, and
  its first owner is drawn at random.
- A stall gets one each of three wares, worth 2, 3 and 4 points, and priced 2–6, 5–9 and 8–12. A
  delivery replaces what was left.
- Nobody may buy from their own stall. Anyone may pass, and a player with no possible purchase passes
  without being asked.
- The player is asked about change only when there's more than one way to make it.
- The last night has its toll and its return. Scores can go below zero, and a tie is shared.
- The computer traders see only what the player sees. They favor the stall of anyone with less than
  10 in their purse and a turn left to spend it in, so that a poor player is less often left with
  nothing to do. On the fair's last turn, only the final scores sway them.
- `quit`, or the end of the input, leaves the fair with exit code 0. Nothing is saved.
