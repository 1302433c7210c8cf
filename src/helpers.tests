// Helpers for tests that set up a fair by hand.
import random
import ./coins { Coin, Coins }
import ./fair { Fair, Night, Offer }
import ./ledger { Ledger, Tender }
import ./market { Market, Ware }
import ./setup
import ./traders { Trader }

// Returns a fair at Pip's turn on the first day. The purses are Pip's, Mab's, Osric's and Wren's,
// and `cursed` has the cursed coin as well.
pub fn fair_with(purses: [List<Coin>; 4], cursed: Trader, lots: [(Ware, Size)]) -> Fair {
  held = [Coins.of(purses[0]), Coins.of(purses[1]), Coins.of(purses[2]), Coins.of(purses[3])]
  Fair.new(Ledger.new(held, cursed), Market.of(lots))
}

// Returns the fair with this number, as it opens.
pub fn opening(seed: Int) -> Fair {
  var rng = random.new(seed)
  setup.open_fair(edit rng)
}

// Purses for a test to generate. Small ones suit a test that plays out every possible trade.
pub type LargePurse = List<Coin> where it.size <= 10
pub type SmallPurse = List<Coin> where it.size <= 4

// Returns a fair with full stalls and generated purses, from which any cursed coins are left out.
pub fn generated_fair(purses: [LargePurse; 4], cursed: Trader, edit rng: random.Rng) -> Fair {
  ordinary = purses.map(purse => purse.filter(coin => coin != :cursed))
  var fair = fair_with([ordinary[0], ordinary[1], ordinary[2], ordinary[3]], cursed, [])
  fair.restock(Market.deliver(edit rng))
  fair
}

// Everyone who hasn't had today's turn passes.
pub fn pass_until_dusk(edit fair: Fair) {
  while not fair.is_dusk() { fair.pass() }
}

pub fn pass_until_morning(edit fair: Fair) -> Night {
  pass_until_dusk(edit fair)
  fair.spend_night()
}

// Everyone passes, and the nights go by, until it's the buyer's turn on that day or a later one.
pub fn pass_until(edit fair: Fair, day: Int, buyer: Trader) {
  while fair.is_dusk() or fair.day < day or fair.buyer() != buyer {
    if fair.is_dusk() { _ = fair.spend_night() } else { fair.pass() }
  }
}

pub fn buy_offer(ware: Ware, payment: [Coin]) -> Offer {
  Offer { aim: :buy(ware), payment: Coins.of(payment) }
}

pub fn swap_offer(rival: Trader, payment: [Coin]) -> Offer {
  Offer { aim: :swap(rival), payment: Coins.of(payment) }
}

// It's Pip's turn, and he has the cursed coin. Only he and Mab have any coins or wares.
pub fn with_two_stalls() -> Fair {
  lots: List<(Ware, Size)> = [(:twine, 4), (:eggs, 6), (:figs, 11)]
  fair_with([[:two, :five], [:two, :two, :three], [], []], :pip, lots)
}

// Returns the ledger after the cursed coin has been spent with each of these traders in turn.
pub fn with_curse_handed_to(take ledger: Ledger, owners: [Trader]) -> Ledger {
  for seller in owners {
    payment = Coins.of([:cursed])
    ledger.trade(
      Tender { buyer: ledger.holder(), seller, terms: :sale(13), payment },
      Coins.empty(),
    )
  }

  ledger
}
