// How a computer trader chooses. It sees only what the player sees, and its choices go through the
// same rules.
import ./coins { Coins }
import ./fair { Deal, Fair, Offer }
import ./poor { must_give_way, shuts_out_poor }
import ./weighing { lead }

// How many turns of the others a trader plays out in their head before they choose.
pub table Skill | foresight: Size {
  easy          | 0
  sharp         | 4
}

// Returns the buyer's best deal, or none if they do best to pass. If a poor rival has deals that
// are as good on their face, it's the best of those, even if passing would be better.
pub fn choose_deal(fair: Fair, skill: Skill) -> Deal? {
  require not fair.is_dusk()
  claim if result is some(deal) { fair.is_deal(deal) and not shuts_out_poor(fair, deal.offer) }

  // Their first choice stands, unless it has to give way to a purchase from a poor rival.
  claim match best_trade(fair, skill.foresight) {
    none => result is none
    some(first) => result is some(deal)
      and if shuts_out_poor(fair, first.offer) {
        must_give_way(fair, first.offer, deal.offer)
      } else {
        deal.offer == first.offer
      }
  }

  // Of the purchases that it gives way to, they make the one that they expect the most of.
  claim if result is some(deal) and best_trade(fair, skill.foresight) is some(first) {
    every other in fair.deals() {
      if must_give_way(fair, first.offer, other.offer) {
        settle(fair, other, skill.foresight).buyers_lead
          <= settle(fair, deal, skill.foresight).buyers_lead
      }
    }
  }

  trade = try best_trade(fair, skill.foresight)
  deals = fair.deals()
  best =
    deals.first_where(deal => deal.offer == trade.offer) else panic("a trade comes from a deal")

  kinder = deals.filter(deal => poor.gives_way(fair, best, deal))
  prove every deal in kinder {
    fair.is_deal(deal) and must_give_way(fair, best.offer, deal.offer)
  }

  prove if kinder.size > 0 { fair.can_trade(kinder[0].offer, kinder[0].changes[0]) }
  prove kinder.is_empty() == not shuts_out_poor(fair, best.offer)
  kinder.max_by(deal => settle(fair, deal, skill.foresight).rank()) else best
}

// Returns the change that the seller does best to give.
pub fn choose_change(fair: Fair, deal: Deal, skill: Skill) -> Coins {
  claim deal.changes.has(result)

  settle(fair, deal, skill.foresight).change
}

// A deal with its change chosen, and what the buyer expects to come of it.
type Trade { offer: Offer, change: Coins, buyers_lead: Int }

// Between trades that are as good, a purchase wins, and then the payment of fewer coins.
fn Trade.rank(self) -> (Int, Bool, Int) {
  (@buyers_lead, @offer.is_purchase(), -@offer.payment.size())
}

fn best_trade(fair: Fair, foresight: Size) -> Trade? {
  var passed = fair
  passed.pass()
  trades = fair.deals().map(deal => settle(fair, deal, foresight))
  best = try trades.max_by(trade => trade.rank())

  // A swap is only worth making if it does better than a pass.
  gain = best.buyers_lead - lead(play_on(passed, foresight), fair.buyer())
  if gain < 0 or (gain == 0 and not best.offer.is_purchase()) { return none }
  best
}

// Works out which change the seller would give, since they choose it for their own good.
fn settle(fair: Fair, deal: Deal, foresight: Size) -> Trade {
  claim deal.changes.has(result.change)

  futures =
    deal.changes.map(change => (change, play_on(after_trade(fair, deal.offer, change), foresight)))

  // A seller who could as well be rid of the coin later doesn't wait.
  seller = deal.offer.seller()
  chosen = futures.find_max_by(((change, future)) => (lead(future, seller), change.has_curse()))
    else panic("a deal has some change, if only none")

  Trade {
    offer: deal.offer,
    change: deal.changes[chosen],
    buyers_lead: lead(futures[chosen].1, fair.buyer()),
  }
}

fn after_trade(take fair: Fair, offer: Offer, change: Coins) -> Fair {
  fair.trade(offer, change) catch _ { panic("a listed deal can't be refused") }
  fair
}

// Plays some turns in which everyone takes what looks best at once. This is how traps are found: a
// rival whose purse was stripped turns out to have no good move. It stops when the coin returns,
// since nobody knows what the carts will bring.
fn play_on(take fair: Fair, turns: Size) -> Fair {
  for _ in 0..turns {
    if fair.is_dusk() {
      if fair.day == fair.return_night() { break }
      _ = fair.spend_night()
    }

    if best_trade(fair, 0) is some(trade) {
      fair = after_trade(fair, trade.offer, trade.change)
    } else {
      fair.pass()
    }
  }

  fair
}
