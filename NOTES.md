# Notes

## Open questions about the spec
None.

## Rules that must always hold
1. I pay exactly the price: my payment minus my change is what the ware costs.
2. I only ever hand over coins that I hold, and no coin is made or lost.
3. My purchase is refused for lack of change only if no combination of the seller's coins makes it.
4. There is exactly one cursed coin, and the public record ends with whoever holds it.
5. The coin goes back to the owner that the public record points to, and only on a return night.
6. I gain points only by buying, and lose them only to the coin.
7. A refused or mistyped move costs me nothing, not even my turn.
8. A swap leaves every purse's worth, every score and every stall as it was. Only the coins handed
   over and given back move, their givers really held them, and no value appears on both sides.
9. A swap of coins that I hold, with a rival, is refused only when no combination of their other
   coins makes the sum.
10. `ways` shows every possible swap and no other, and the home that it names is where the record
    then points.
11. Typing `keep` costs me no turn, coin or point.
12. The change that I pick by its number is the change that I give.
13. No computer trader makes a plain purchase from a rival who isn't poor, when a poor rival has a
    plain one of at least as many points at no higher a price. README.md says what's plain and poor.
14. Whatever I keep, if my change could either hand over the cursed coin or not, I'm offered both.
15. A way on the menu names exactly the kept coins that it hands over.

## Other rules that a player would notice
- Each day opens one seat further round the square, so each trader has the last turn before one return.
- The opening purses differ, but each has three or four coins worth 21. The cursed coin is extra, and
  its first owner is drawn at random.
- A stall gets one each of three wares, worth 2, 3 and 4 points, and priced 2–6, 5–9 and 8–12. A
  delivery replaces what was left.
- Nobody may buy from their own stall, or swap with themselves. Anyone may pass, and a player who can
  neither buy nor swap passes without being asked. Only then is a trader told of as "can't buy or swap".
- A payment can't be handed back as change, so in fair 1 `buy figs 7 3` is refused though the figs
  cost 7.
- A swap is refused for the first of these that applies: it's with yourself, you don't hold the coins,
  or the rival can't make the sum. A missing or unknown name gets one line on how to type a swap.
- The player is asked about change, for a sale or a swap, only when more than one way is left on the
  menu. They answer with its number, though the hint there names the coins of the best way shown.
- A way counts as handing over a kept coin even if the payment brings in another of that value.
- A way that's given unasked has no menu, so nothing says that it gave up a kept coin.
- `keep` works at either prompt, but a menu that's already shown stays as it is. It takes coins that
  the player doesn't hold yet, counts a repeat once, and answers with the list, smallest first.
- A `keep` is refused for a word that's no coin, as `none` is beside others, and only then for the
  cursed coin. The old list stands.
- While the player keeps anything, the board has the `Keeping:` line under the record.
- After a sale or a swap, a purse is told of as stripped if it gave all its coins, and got fewer.
- `ways` lists the swaps after the purchases, by rival (Mab, Osric, Wren) and then by the worth handed
  over. `ways pip`, or `swap pip` with no coins, says that you have no way to swap with Pip.
- The coin may "return" to the trader who holds it, and still bites. The penniless get no handouts.
- The last night has its toll and its return. Scores can go below zero, and a tie is shared.
- The computer traders, easy or sharp, swap with anyone when they judge that best, but not if passing
  is as good. They give back what suits them, and those who look ahead reckon with others' swaps.
- A watched fair takes under a second. A seed fixes the opening purses and the prices.
- The computer traders play for the widest lead over all their rivals, even where that misses a win.
- The computer traders see only what the player sees. Beyond rule 13, they lean a little toward any
  poor stall. On the fair's last turn nobody else is poor, and only the final scores sway them.
- A computer trader first judges all its moves, and rule 13 only replaces the purchase that came out
  best. The replacement is made even if a swap, a pass or another purchase is judged better than it.
  The turns that a sharp trader imagines, when it looks ahead, are played without rule 13.
- `quit`, or the end of the input, leaves the fair with exit code 0. Nothing is saved.
