// What a computer trader chooses. It sees only what the player sees, and its choices go through the
// same rules. lookahead.stet judges its moves, and poor.stet may overrule that judgement.
import ./coins { Coins }
import ./fair { Deal, Fair, Offer }
import ./lookahead { Judgement, forecast, judge }
import ./poor { must_give_way, shuts_out_poor }

// How many turns of the others a trader plays out in their head before they choose.
pub table Skill | foresight: Size {
  easy          | 0
  sharp         | 4
}

// Returns the buyer's best deal, or none if they do best to pass. If that deal gives way to some
// from a poor rival, it's the best of those, even if passing would be better.
pub fn choose_deal(fair: Fair, skill: Skill) -> Deal? {
  require not fair.is_dusk()
  claim if result is some(deal) { fair.is_deal(deal) and not shuts_out_poor(fair, deal.offer) }

  // Their first choice stands, unless it has to give way to a purchase from a poor rival.
  spec first_choice = judge(fair, skill.foresight)?.best
  claim match first_choice {
    none => result is none
    some(first) => result is some(deal)
      and if shuts_out_poor(fair, first.offer) {
        must_give_way(fair, first.offer, deal.offer)
      } else {
        deal.offer == first.offer
      }
  }

  // Of the purchases that it gives way to, they make the one that they expect the most of.
  claim if result is some(deal) and first_choice is some(first) {
    every other in fair.deals() {
      if must_give_way(fair, first.offer, other.offer) {
        forecast(fair, other.offer, other.changes, skill.foresight).buyers_lead
          <= forecast(fair, deal.offer, deal.changes, skill.foresight).buyers_lead
      }
    }
  }

  Judgement { deals, best, .. } = try judge(fair, skill.foresight)
  instead = deals.filter(deal => poor.gives_way(fair, best, deal))
  instead.max_by(deal => forecast(fair, deal.offer, deal.changes, skill.foresight).rank()) else best
}

// Returns the way to make change that the seller does best to give.
pub fn choose_change(fair: Fair, offer: Offer, ways: [Coins], skill: Skill) -> Coins {
  claim ways.has(result)

  forecast(fair, offer, ways, skill.foresight).change
}
