// All that's left to chance: the opening purses, the coin's first owner and the deliveries.
import random { Rng }
import ./coins { Coins }
import ./fair { Fair, Night }
import ./ledger { Ledger }
import ./market { Market }
import ./traders { Trader }

const opening_value = 21

// Every purse of three or four ordinary coins that's worth the opening value.
fn opening_purses() -> List<Coins> {
  var mint = Coins.empty()
  for _ in 0..3 {
    mint = mint.plus(Coins.of([:two, :three, :five, :seven, :eleven]))
  }

  mint.ways_to_make(opening_value).filter(purse => 3 <= purse.size() <= 4)
}

pub fn open_fair(edit rng: Rng) -> Fair {
  var purses = opening_purses()
  rng.shuffle(edit purses)
  first_owner = Trader.all[rng.below(Trader.all.size)]
  ledger = Ledger.new([purses[0], purses[1], purses[2], purses[3]], first_owner)
  Fair.new(ledger, Market.deliver(edit rng))
}

// Spends the night. The carts fill the stalls on the morning after each of the coin's returns.
pub fn next_morning(edit fair: Fair, edit rng: Rng) -> Night {
  night = fair.spend_night()
  if night.home is not none and not fair.is_over { fair.restock(Market.deliver(edit rng)) }
  night
}
