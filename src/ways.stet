// Which moves the ways command lists, and in what order.
import ./fair { Aim, Deal, Fair, Offer }
import ./market { Ware }

// Returns the deals for one ware or one rival, or for all if none is named. For each, the payments
// of least worth come first.
pub fn list(fair: Fair, only: Aim?) -> List<Deal> {
  require not fair.is_dusk()

  // Every possible move of the kind that was asked for is shown, and no other.
  claim every deal in result {
    fair.is_deal(deal) and (only is none or deal.offer.aim == only)
  }

  claim every offer: Offer {
    if only is none or offer.aim == only { fair.is_listed(offer, result) }
  }

  deals = fair.deals().filter(deal => only is none or deal.offer.aim == only)
  deals.sorted_by(deal => (place(deal.offer.aim), deal.offer.payment.value()))
}

// The wares come first, and then the rivals to swap with.
fn place(aim: Aim) -> Int {
  match aim {
    :buy(ware) => Int(ware)
    :swap(rival) => Ware.all.size + Int(rival)
  }
}
