// All that's left to chance: the opening purses, the coin's first owner and the deliveries.
import random { Rng }
import ./coins { Coins }
import ./fair { Fair, Night, Tally }
import ./ledger { Ledger }
import ./market { Market }
import ./traders { Trader }

const opening_value = 21

// Every purse of three or four ordinary coins that's worth the opening value.
fn opening_purses() -> List<Coins> {
  claim every purse in result {
    purse.value() == 21 and not purse.has_curse() and 3 <= purse.size() <= 4
  }

  var mint = Coins.empty()
  for _ in 0..3 {
    invariant not mint.has_curse()

    mint = mint.plus(Coins.of([:two, :three, :five, :seven, :eleven]))
  }

  mint.ways_to_make(opening_value).filter(purse => 3 <= purse.size() <= 4)
}

pub fn open_fair(edit rng: Rng) -> Fair {
  claim result.day == 1 and result.turns_taken == 0 and result.market.is_full()
  claim result.ledger.record.size == 1

  // Everyone starts level, but for the cursed coin.
  claim every trader: Trader {
    purse = result.ledger.purse(trader)
    result.tally(trader) == Tally {}
      and purse.value() - 13 * purse.count(:cursed) == 21
      and 3 <= purse.size() - purse.count(:cursed) <= 4
  }

  var purses = opening_purses()
  rng.shuffle(edit purses)
  first_owner = Trader.all[rng.below(Trader.all.size)]
  ledger = Ledger.new([purses[0], purses[1], purses[2], purses[3]], first_owner)
  Fair.new(ledger, Market.deliver(edit rng))
}

// Spends the night. The carts fill the stalls on the morning after each of the coin's returns.
pub fn next_morning(edit fair: Fair, edit rng: Rng) -> Night {
  require fair.is_dusk() and not fair.is_over
  claim if old fair.day is 3 | 6 | 9 {
    fair.market.is_full()
  } else {
    fair.market == old fair.market
  }

  // The stalls apart, one night has passed, and nothing else has happened.
  claim fair.is_after_night(old fair, result)

  night = fair.spend_night()
  if night.home is not none and not fair.is_over { fair.restock(Market.deliver(edit rng)) }
  night
}
