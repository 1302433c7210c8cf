// How a computer trader chooses. It sees only what the player sees, and its choices go through the
// same rules.
import ./coins { Coins }
import ./fair { Deal, Fair, Offer, bite, last_day, toll }
import ./traders { Trader, trader_count }

// How many turns of the others a trader plays out in their head before they choose.
pub table Skill | foresight: Size {
  easy          | 0
  sharp         | 4
}

// Prospects are in hundredths of a point.
const point = 100

// A purse that's worth less than this is hard up.
const poverty_line = 10

// Says whether making this offer would pass over a poor rival who has as good a one. This and the
// next three are worded from the rules, and not from the code that chooses.
pub spec fn shuts_out_poor(fair: Fair, offer: Offer) -> Bool {
  any other: Offer, change: Coins {
    fair.can_trade(other, change) and must_give_way(fair, offer, other)
  }
}

spec fn must_give_way(fair: Fair, offer: Offer, other: Offer) -> Bool {
  offer.aim is :buy(ware)
    and other.aim is :buy(theirs)
    and leaves_curse_alone(fair, offer)
    and leaves_curse_alone(fair, other)
    and not counts_as_poor(fair, ware.seller)
    and counts_as_poor(fair, theirs.seller)
    and theirs.points >= ware.points
    and fair.market.price(ware) is some(price)
    and fair.market.price(theirs) is some(their_price)
    and their_price <= price
}

spec fn leaves_curse_alone(fair: Fair, offer: Offer) -> Bool {
  not offer.payment.has_curse() and every change: Coins {
    if fair.can_trade(offer, change) { not change.has_curse() }
  }
}

spec fn counts_as_poor(fair: Fair, trader: Trader) -> Bool {
  fair.ledger.purse(trader).value() < 10
    and (fair.day < 12 or any turn in fair.turns_taken..4 { fair.order()[turn] == trader })
}

// Returns the buyer's best deal, or none if they do best to pass. If a poor rival has deals that
// are as good on their face, it's the best of those, even if passing would be better.
pub fn choose_deal(fair: Fair, skill: Skill) -> Deal? {
  require not fair.is_dusk()
  claim if result is some(deal) { fair.is_deal(deal) and not shuts_out_poor(fair, deal.offer) }

  // Their first choice stands, unless it has to give way to a purchase from a poor rival.
  claim match best_trade(fair, skill.foresight) {
    none => result is none
    some(first) => result is some(deal)
      and if shuts_out_poor(fair, first.offer) {
        must_give_way(fair, first.offer, deal.offer)
      } else {
        deal.offer == first.offer
      }
  }

  // Of the purchases that it gives way to, they make the one that they expect the most of.
  claim if result is some(deal) and best_trade(fair, skill.foresight) is some(first) {
    every other in fair.deals() {
      if must_give_way(fair, first.offer, other.offer) {
        settle(fair, other, skill.foresight).buyers_lead
          <= settle(fair, deal, skill.foresight).buyers_lead
      }
    }
  }

  trade = try best_trade(fair, skill.foresight)
  deals = fair.deals()
  best =
    deals.first_where(deal => deal.offer == trade.offer) else panic("a trade comes from a deal")

  kinder = deals.filter(deal => is_kinder(fair, deal, best))
  prove every deal in kinder {
    fair.is_deal(deal) and must_give_way(fair, best.offer, deal.offer)
  }

  prove if kinder.size > 0 { fair.can_trade(kinder[0].offer, kinder[0].changes[0]) }
  prove kinder.is_empty() == not shuts_out_poor(fair, best.offer)
  kinder.max_by(deal => settle(fair, deal, skill.foresight).rank()) else best
}

// Says whether `deal` gets as many points from a poor rival as `other` does from one who isn't, for
// no more, and both are plain.
fn is_kinder(fair: Fair, deal: Deal, other: Deal) -> Bool {
  claim if fair.is_deal(deal) and fair.is_deal(other) {
    result == must_give_way(fair, other.offer, deal.offer)
  }

  price = plain_price(fair, deal) else return false
  other_price = plain_price(fair, other) else return false
  is_poor(fair, deal.offer.seller())
    and not is_poor(fair, other.offer.seller())
    and deal.offer.points() >= other.offer.points()
    and price <= other_price
}

// Returns the deal's price if it's a plain purchase: one that can't move the cursed coin.
fn plain_price(fair: Fair, deal: Deal) -> Size? {
  :buy(ware) = deal.offer.aim else return none
  if deal.offer.payment.has_curse() or deal.changes.any(way => way.has_curse()) { return none }
  fair.market.price(ware)
}

fn is_poor(fair: Fair, trader: Trader) -> Bool {
  claim result == counts_as_poor(fair, trader)

  fair.ledger.purse(trader).value() < poverty_line and turns_left(fair, trader) > 0
}

// Returns the change that the seller does best to give.
pub fn choose_change(fair: Fair, deal: Deal, skill: Skill) -> Coins {
  claim deal.changes.has(result)

  settle(fair, deal, skill.foresight).change
}

// A deal with its change chosen, and what the buyer expects to come of it.
type Trade { offer: Offer, change: Coins, buyers_lead: Int }

// Between trades that are as good, a purchase wins, and then the payment of fewer coins.
fn Trade.rank(self) -> (Int, Bool, Int) {
  (@buyers_lead, @offer.is_purchase(), -@offer.payment.size())
}

fn best_trade(fair: Fair, foresight: Size) -> Trade? {
  var passed = fair
  passed.pass()
  trades = fair.deals().map(deal => settle(fair, deal, foresight))
  best = try trades.max_by(trade => trade.rank())

  // A swap is only worth making if it does better than a pass.
  gain = best.buyers_lead - lead(play_on(passed, foresight), fair.buyer())
  if gain < 0 or (gain == 0 and not best.offer.is_purchase()) { return none }
  best
}

// Works out which change the seller would give, since they choose it for their own good.
fn settle(fair: Fair, deal: Deal, foresight: Size) -> Trade {
  claim deal.changes.has(result.change)

  futures =
    deal.changes.map(change => (change, play_on(after_trade(fair, deal.offer, change), foresight)))

  // A seller who could as well be rid of the coin later doesn't wait.
  seller = deal.offer.seller()
  chosen = futures.find_max_by(((change, future)) => (lead(future, seller), change.has_curse()))
    else panic("a deal has some change, if only none")

  Trade {
    offer: deal.offer,
    change: deal.changes[chosen],
    buyers_lead: lead(futures[chosen].1, fair.buyer()),
  }
}

fn after_trade(take fair: Fair, offer: Offer, change: Coins) -> Fair {
  fair.trade(offer, change) catch _ { panic("a listed deal can't be refused") }
  fair
}

// Plays some turns in which everyone takes what looks best at once. This is how traps are found: a
// rival whose purse was stripped turns out to have no good move. It stops when the coin returns,
// since nobody knows what the carts will bring.
fn play_on(take fair: Fair, turns: Size) -> Fair {
  for _ in 0..turns {
    if fair.is_dusk() {
      if fair.day == fair.return_night() { break }
      _ = fair.spend_night()
    }

    if best_trade(fair, 0) is some(trade) {
      fair = after_trade(fair, trade.offer, trade.change)
    } else {
      fair.pass()
    }
  }

  fair
}

// Returns how much a trader likes their position: mostly how far they're ahead of the others,
// counting the strongest of them twice.
fn lead(fair: Fair, trader: Trader) -> Int {
  var liking = trader_count * (prospects(fair, trader) + purse_worth(fair, trader))
  var strongest = Int.min_value()
  for other in Trader.all {
    if other == trader { continue }
    theirs = prospects(fair, other)
    liking -= theirs + pity(fair, other)
    strongest = max(strongest, theirs)
  }

  liking - strongest
}

fn prospects(fair: Fair, trader: Trader) -> Int {
  point * fair.score(trader) - curse_risk(fair, trader)
}

// Traders like to shop with someone who's hard up, and has a turn left to spend the money in.
// Without this they starve the leader of custom, and a player who does well sits out for days with
// an empty purse.
fn pity(fair: Fair, trader: Trader) -> Int {
  if turns_left(fair, trader) == 0 { return 0 }
  60 * max(poverty_line - fair.ledger.purse(trader).value(), 0)
}

// Money scores nothing, so it matters less to the rich, and less as the fair runs out.
fn purse_worth(fair: Fair, trader: Trader) -> Int {
  purse = fair.ledger.purse(trader)
  money = purse.value()
  worth = 5 * money + 10 * min(money, 24) + 10 * min(money, 12) + 10 * min(purse.size(), 5)
  worth * min(turns_left(fair, trader), 3) / 3
}

// Guesses what the coin will cost tonight, and at its next return.
fn curse_risk(fair: Fair, trader: Trader) -> Int {
  var risk = 0
  if trader == fair.ledger.holder() {
    risk += if has_turn_today(fair, trader) { point * toll / 3 } else { point * toll }
  }

  if trader == fair.ledger.home() {
    turns_to_return = trader_count * (fair.return_night() - fair.day + 1) - fair.turns_taken
    risk += point * bite * 2 / (2 + turns_to_return)
  }

  risk
}

fn turns_left(fair: Fair, trader: Trader) -> Int {
  last_day - fair.day + if has_turn_today(fair, trader) { 1 } else { 0 }
}

fn has_turn_today(fair: Fair, trader: Trader) -> Bool {
  fair.order()[fair.turns_taken..].has(trader)
}
