# Notes

## Open questions about the spec
- **May a seller hand part of the payment back as change?** We say no. The payment lies on the
  counter while the seller makes change from their own purse, so "no combination works" means no
  combination of the seller's coins. Otherwise an overpayment could seldom strip a purse.
- **Who chooses, when the change can be made in several ways?** We let the seller choose.
- **How far back does the coin jump?** We say two owners, every third night, or to its first owner
  if the record is shorter than that.

## Rules that must always hold
1. I pay exactly the price: my payment minus my change is what the ware costs.
2. I only ever hand over coins that I hold, and no coin is made or lost.
3. My purchase is refused for lack of change only if no combination of the seller's coins makes it.
4. There is exactly one cursed coin, and the public record ends with whoever holds it.
5. The coin goes back to the owner that the public record points to, and only on a return night.
6. I gain points only by buying, and lose them only to the coin.
7. A refused or mistyped move costs me nothing, not even my turn.
