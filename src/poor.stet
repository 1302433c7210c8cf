// Who is poor, and the rule that makes a computer trader buy from a poor rival's stall.
import ./coins { Coins }
import ./fair { Deal, Fair, Offer }
import ./traders { Trader }

const poverty_line = 10

// A trader is poor if their purse is below the poverty line, and they have a turn left in which to
// spend more. This returns how far below it they are, or 0 if they aren't poor.
pub fn shortfall(fair: Fair, trader: Trader) -> Int {
  money = fair.ledger.purse(trader).value()
  if money < poverty_line and fair.turns_left(trader) > 0 { poverty_line - money } else { 0 }
}

fn is_poor(fair: Fair, trader: Trader) -> Bool {
  claim result == counts_as_poor(fair, trader)

  shortfall(fair, trader) > 0
}

// A purchase is plain if the cursed coin is neither in the payment nor in any way to make change.
fn is_plain_purchase(deal: Deal) -> Bool {
  deal.offer.is_purchase() and deal.curse_fate() == :stays
}

// A plain purchase from a rival who isn't poor gives way to a plain one from a poor rival, for at
// least as many points, at no higher a price.
pub fn gives_way(fair: Fair, deal: Deal, other: Deal) -> Bool {
  claim if fair.is_deal(deal) and fair.is_deal(other) {
    result == must_give_way(fair, deal.offer, other.offer)
  }

  is_plain_purchase(deal)
    and not is_poor(fair, deal.offer.seller())
    and is_plain_purchase(other)
    and is_poor(fair, other.offer.seller())
    and other.offer.points() >= deal.offer.points()
    and other.price() <= deal.price()
}

// Says whether making this offer would pass over a poor rival who has as good a one. This and the
// next three are for the claims. They're worded from the rules, and must not call the code above,
// or one slip would change both.
pub spec fn shuts_out_poor(fair: Fair, offer: Offer) -> Bool {
  any other: Offer, change: Coins {
    fair.can_trade(other, change) and must_give_way(fair, offer, other)
  }
}

pub spec fn must_give_way(fair: Fair, offer: Offer, other: Offer) -> Bool {
  offer.aim is :buy(ware)
    and other.aim is :buy(theirs)
    and leaves_curse_alone(fair, offer)
    and leaves_curse_alone(fair, other)
    and not counts_as_poor(fair, ware.seller)
    and counts_as_poor(fair, theirs.seller)
    and theirs.points >= ware.points
    and fair.market.price(ware) is some(price)
    and fair.market.price(theirs) is some(their_price)
    and their_price <= price
}

spec fn leaves_curse_alone(fair: Fair, offer: Offer) -> Bool {
  not offer.payment.has_curse() and every change: Coins {
    if fair.can_trade(offer, change) { not change.has_curse() }
  }
}

spec fn counts_as_poor(fair: Fair, trader: Trader) -> Bool {
  fair.ledger.purse(trader).value() < 10
    and (fair.day < 12 or any turn in fair.turns_taken..4 { fair.order()[turn] == trader })
}
