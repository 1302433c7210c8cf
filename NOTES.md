# Notes

## Rules that must always hold
1. I pay exactly the price: my payment minus my change is what the ware costs.
2. In a sale or a swap, only the coins handed over and given back move, and their givers really held
   them. No coin is ever made or lost.
3. A purchase that I can pay for, or a swap of coins that I hold with a rival, is refused for lack of
   change only if no combination of the rival's coins makes it. In a swap, that's their other coins.
4. A swap leaves every purse's worth, every score and every stall as it was, and no value appears on
   both sides.
5. There is exactly one cursed coin, and the public record ends with whoever holds it. The coin goes
   back to the owner that the record points to, and only on a return night.
6. I gain points only by buying, and lose them only to the coin.
7. A refused or mistyped move, or a `keep`, costs me no turn, coin or point.
8. `ways` shows every possible swap and no other, and the home that it names is where the record
   then points.
9. The change that I pick by its number is the change that I give.
10. Whatever I keep, if my change could either hand over the cursed coin or not, I'm offered both.
11. A way on the menu names exactly the kept coins that it hands over.
12. No computer trader makes a plain purchase from a rival who isn't poor, when a poor rival has a
    plain one of at least as many points at no higher a price. README.md says what's plain and poor.

## Other rules that a player would notice
### The fair
- A seed fixes the opening purses and the prices.
- Each trader has the last turn before one of the coin's returns.
- A delivery replaces what was left on a stall.
- A payment can't be handed back as change, so in fair 1 `buy figs 7 3` is refused though the figs
  cost 7.
- The coin may "return" to the trader who holds it, and still bites. The penniless get no handouts.
- The last night has its toll and its return. Scores can go below zero.
- `quit`, or the end of the input, leaves the fair with exit code 0. Nothing is saved.

### What's printed
- A swap is refused for the first of these that applies: it's with yourself, you don't hold the coins,
  or the rival can't make the sum. A missing or unknown name gets one line on how to type a swap.
- After a sale or a swap, a purse is told of as stripped if it gave all its coins, and got fewer.
- `ways` lists the swaps after the purchases, by rival (Mab, Osric, Wren) and then by the worth handed
  over. `ways pip`, or `swap pip` with no coins, says that you have no way to swap with Pip.
- At the menu of change, a hint names the coins of the best way shown, and not its number.

### Keeping coins
- `keep` takes coins that the player doesn't hold yet, counts a repeat once, and answers with the
  list, smallest first. The board shows that line under the record, unless the list is empty.
- A `keep` is refused for a word that's no coin, as `none` is beside others, and only then for the
  cursed coin. The old list stands.
- The ways that are left on a menu keep their order, and name their kept coins smallest first.
- A way counts as handing over a kept coin even if the payment brings in another of that value.
- A way that's given unasked has no menu, so nothing says that it gave up a kept coin.

### The computer traders
- They see only what the player sees, and play for the widest lead over all their rivals, even where
  that misses a win.
- Easy or sharp, they swap with anyone when they judge that best, but not if passing is as good. They
  give back what suits them, and those who look ahead reckon with others' swaps.
- Beyond rule 12, they lean a little toward any poor stall. On the fair's last turn nobody else is
  poor, and only the final scores sway them.
- A trader first judges all its moves, and rule 12 only replaces the purchase that came out best. The
  replacement is made even if a swap, a pass or another purchase is judged better than it. The turns
  that a sharp trader imagines, when it looks ahead, are played without rule 12.
