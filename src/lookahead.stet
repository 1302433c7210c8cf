// How a computer trader judges its moves: it plays each one out in its head, for `foresight` turns,
// and weighs the position that it comes to.
import ./coins { Coins }
import ./fair { Deal, Fair, Offer }
import ./weighing { lead }

// An offer, the change that its seller would give, and what the buyer expects to come of it.
pub data Forecast { offer: Offer, change: Coins, buyers_lead: Int }

// Between offers that are as good, a purchase wins, and then the payment of fewer coins.
pub fn Forecast.rank(self) -> (Int, Bool, Int) {
  (@buyers_lead, @offer.is_purchase(), -@offer.payment.size())
}

// Every deal that the buyer could make, the one that they like best, and the change that they
// expect for it.
pub data Judgement { deals: List<Deal>, best: Deal, change: Coins }

// Judges all the buyer's deals, and returns none if they do best to pass.
pub fn judge(fair: Fair, foresight: Size) -> Judgement? {
  claim if result is some(judged) {
    judged.deals == fair.deals() and judged.deals.has(judged.best)
  }

  deals = fair.deals()
  forecasts = deals.map(deal => forecast(fair, deal.offer, deal.changes, foresight))
  at = try forecasts.find_max_by(each => each.rank())
  best = forecasts[at]

  // A swap is only worth making if it does better than a pass.
  var passed = fair
  passed.pass()
  gain = best.buyers_lead - lead(play_on(passed, foresight), fair.buyer())
  if gain < 0 or (gain == 0 and not best.offer.is_purchase()) { return none }
  Judgement { best: deals[at], change: best.change, deals }
}

// Works out which of the ways to make change the seller would pick, since they choose it for their
// own good.
pub fn forecast(fair: Fair, offer: Offer, ways: [Coins], foresight: Size) -> Forecast {
  claim ways.has(result.change)

  futures = ways.map(change => (change, play_on(after_trade(fair, offer, change), foresight)))

  // A seller who could as well be rid of the coin later doesn't wait.
  seller = offer.seller()
  chosen = futures.find_max_by(((change, future)) => (lead(future, seller), change.has_curse()))
    else panic("a deal has some change, if only none")

  Forecast { offer, change: ways[chosen], buyers_lead: lead(futures[chosen].1, fair.buyer()) }
}

fn after_trade(take fair: Fair, offer: Offer, change: Coins) -> Fair {
  fair.trade(offer, change) catch _ { panic("a listed deal can't be refused") }
  fair
}

// Plays some turns in which everyone takes what looks best at once. This is how traps are found: a
// rival whose purse was stripped turns out to have no good move. It stops when the coin returns,
// since nobody knows what the carts will bring.
fn play_on(take fair: Fair, turns: Size) -> Fair {
  for _ in 0..turns {
    if fair.is_dusk() {
      if fair.day == fair.return_night() { break }
      _ = fair.spend_night()
    }

    if judge(fair, 0) is some(judged) {
      fair = after_trade(fair, judged.best.offer, judged.change)
    } else {
      fair.pass()
    }
  }

  fair
}
