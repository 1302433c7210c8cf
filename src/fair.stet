// The rules of the fair: whose turn it is, what a purchase or a swap does, and what happens at
// night. Everything here is public knowledge, and nothing is left to chance.
import ./coins { Coin, Coins, Till }
import ./ledger { Ledger, Tender, Terms }
import ./market { Market, Ware }
import ./traders { Trader, trader_count }

// With these, each trader has the last turn before one of the coin's returns.
pub const last_day = 12
pub const nights_per_return = 3

// The points that the coin takes from its holder each night, and from the owner that it returns to.
pub const toll = 2
pub const bite = 5

pub type Day = Int where 1 <= it <= last_day
type Turns = Int where 0 <= it <= trader_count

pub type Fair {
  pub readonly ledger: Ledger,
  pub readonly market: Market,
  pub readonly day: Day = 1,
  pub readonly turns_taken: Turns = 0,  // today
  pub readonly is_over: Bool = false,
  tallies: [Tally; trader_count] = [Tally {}; trader_count],
}
  claim if @is_over { @day == last_day and @turns_taken == trader_count }

// A trader's points, won by wares and lost to the coin.
pub data Tally { won: Size = 0, lost: Size = 0 }

// What the trader whose turn it is wants for their coins. They're called the buyer, and the other
// trader the seller, even in a swap.
pub type Aim = buy(Ware) | swap(Trader)

// A move as a trader says it, such as "buy figs 5 3". It has no buyer or price, since those depend
// on when it's made. The ledger knows nothing of wares or turns, so it takes a Tender and its Terms
// in place of an Offer and its Aim. `Fair.tender` makes the one from the other.
pub data Offer { aim: Aim, payment: Coins }

// Returns every aim: the wares, and then the traders to swap with.
fn all_aims() -> List<Aim> {
  claim every aim: Aim { result.has(aim) }

  Ware.all.map(ware => Aim.buy(ware)) + Trader.all.map(rival => Aim.swap(rival))
}

pub fn Aim.seller(self) -> Trader {
  match self {
    :buy(ware) => ware.seller
    :swap(rival) => rival
  }
}

pub fn Offer.seller(self) -> Trader { @aim.seller() }

pub fn Offer.is_purchase(self) -> Bool { @aim is :buy(_) }

pub fn Offer.points(self) -> Int {
  if @aim is :buy(ware) { ware.points } else { 0 }
}

// An offer that the seller can't refuse, with each way in which they could make change.
pub data Deal { offer: Offer, changes: List<Coins> }

// Returns what the buyer would be out of pocket, which is the same whichever change they get.
pub fn Deal.price(self) -> Int { @offer.payment.value() - @changes[0].value() }

// What a deal would do with the cursed coin.
pub type CurseFate =
  | stays
  | forced   // it's in the payment
  | dragged  // it's in every way to make change
  | risked   // it's in some of them, and the seller chooses

pub fn Deal.curse_fate(self) -> CurseFate {
  if @offer.payment.has_curse() { return :forced }
  if not @changes.any(way => way.has_curse()) { return :stays }
  if @changes.all(way => way.has_curse()) { :dragged } else { :risked }
}

pub type SoldOut { pub ware: Ware }

// Who paid the toll, and who was bitten, if the coin returned.
pub data Night { day: Day, holder: Trader, home: Trader? }

pub fn Fair.new(take ledger: Ledger, market: Market) -> Fair { Fair { ledger, market } }

pub fn Fair.tally(self, trader: Trader) -> Tally { @tallies[Int(trader)] }

pub fn Fair.score(self, trader: Trader) -> Int { @tally(trader).won - @tally(trader).lost }

// Returns today's order of play. Each day opens one seat further round the square.
pub fn Fair.order(self) -> List<Trader> {
  claim result.size == 4 and every turn in 0..4 { Int(result[turn]) == (@day - 1 + turn) % 4 }

  // Nobody misses a day, or has two turns in one.
  claim every trader: Trader { result.count(each => each == trader) == 1 }

  List.filled_by(trader_count, turn => seat(@day, turn))
}

fn seat(day: Day, turn: Size) -> Trader { Trader.all[(day - 1 + turn) % trader_count] }

pub fn Fair.is_dusk(self) -> Bool {
  claim result == (@turns_taken == @order().size)

  @turns_taken == trader_count
}

// Returns the trader whose turn it is.
pub fn Fair.buyer(self) -> Trader {
  require not @is_dusk()
  claim result == @order()[@turns_taken]

  seat(@day, @turns_taken)
}

pub fn Fair.has_turn_today(self, trader: Trader) -> Bool { @order()[@turns_taken..].has(trader) }

// Returns how many turns the trader has yet to take in the fair.
pub fn Fair.turns_left(self, trader: Trader) -> Int {
  last_day - @day + if @has_turn_today(trader) { 1 } else { 0 }
}

// Returns the number of the night on which the coin next returns. Night n follows day n.
pub fn Fair.return_night(self) -> Int {
  claim result is 3 | 6 | 9 | 12 and @day <= result < @day + 3

  @day.round_up(nights_per_return)
}

// Puts an offer in the ledger's words, by filling in whose turn it is and today's price.
pub fn Fair.tender(self, offer: Offer) -> Tender {
  require not @is_dusk()
  claim fails == (offer.aim is :buy(ware) and @market.price(ware) is none)
  claim if succeeds {
    result.buyer == @buyer()
      and result.seller == offer.seller()
      and result.payment == offer.payment
      and match offer.aim {
        :buy(ware) => result.terms is :sale(price) and @market.price(ware) == price
        :swap(_) => result.terms == :swap
      }
  }

  terms: Terms = match offer.aim {
    :buy(ware) => :sale(@market.price(ware) else fail SoldOut { ware })
    :swap(_) => :swap
  }

  Tender { buyer: @buyer(), seller: offer.seller(), terms, payment: offer.payment }
}

// Says whether the buyer could make this offer now, and get this change. It's worded from the spec,
// and not from the code that sells or lists.
pub spec fn Fair.can_trade(self, offer: Offer, change: Coins) -> Bool {
  not @is_dusk()
    and offer.seller() != @buyer()
    and @ledger.purse(@buyer()).covers(offer.payment)
    and @ledger.purse(offer.seller()).covers(change)
    and match offer.aim {
      :buy(ware) =>
        @market.price(ware) is some(price) and offer.payment.value() - change.value() == price
      :swap(_) => offer.payment.size() > 0
        and offer.payment.value() == change.value()
        and every coin: Coin { offer.payment.count(coin) == 0 or change.count(coin) == 0 }
    }
}

// Says whether there's nothing at all that the buyer could buy or swap.
pub spec fn Fair.is_stuck(self) -> Bool {
  every offer: Offer, change: Coins { not @can_trade(offer, change) }
}

// Says whether the offer would be accepted, and the deal has just the right ways to make change.
pub spec fn Fair.is_deal(self, deal: Deal) -> Bool {
  deal.changes.size > 0
    and every change: Coins { deal.changes.has(change) == @can_trade(deal.offer, change) }
}

// Says whether the offer is among the deals, if there's any change that would let it through.
pub spec fn Fair.is_listed(self, offer: Offer, deals: [Deal]) -> Bool {
  every change: Coins {
    if @can_trade(offer, change) {
      any deal in deals { deal.offer == offer }
    }
  }
}

// Returns every purchase that the buyer could make, and then every swap. The computer traders call
// this thousands of times a turn, so it sorts each purse into a till just once.
pub fn Fair.deals(self) -> List<Deal> {
  require not @is_dusk()
  claim every deal in result { @is_deal(deal) }
  claim every offer: Offer { @is_listed(offer, result) }
  claim result.is_empty() == @is_stuck()

  payments = @ledger.purse(@buyer()).handfuls()
  tills = Trader.all.map(trader => Till.of(@ledger.purse(trader)))
  aims = all_aims()
  var deals = List<Deal>()
  for tried, aim in aims {
    invariant every offer: Offer {
      if aims[..tried].has(offer.aim) { @is_listed(offer, deals) }
    }

    deals.append(@deals_for(aim, payments, tills[Int(aim.seller())]))
  }

  // Any listed deal shows that the buyer isn't stuck.
  prove if deals.size > 0 { @can_trade(deals[0].offer, deals[0].changes[0]) }
  deals
}

// Tries each of the buyer's possible payments for one ware, or for a swap with one rival.
fn Fair.deals_for(self, aim: Aim, payments: [Coins], till: Till) -> List<Deal> {
  require not @is_dusk()
  proved require till.is_of(@ledger.purse(aim.seller()))
  proved require every payment: Coins {
    payments.has(payment) == @ledger.purse(@buyer()).covers(payment)
  }

  claim every deal in result { @is_deal(deal) }
  claim every offer: Offer {
    if offer.aim == aim { @is_listed(offer, result) }
  }

  if aim.seller() == @buyer() { return [] }
  var deals = List<Deal>()
  for tried, payment in payments {
    invariant every earlier in payments[..tried] {
      @is_listed(Offer { aim, payment: earlier }, deals)
    }

    offer = Offer { aim, payment }
    changes = @changes_for(offer, till)
    if not changes.is_empty() { deals.push(Deal { offer, changes }) }
  }

  deals
}

// Returns the ways in which the seller could make change from their till, if there are any.
fn Fair.changes_for(self, offer: Offer, till: Till) -> List<Coins> {
  proved require not @is_dusk() and offer.seller() != @buyer()
  proved require till.is_of(@ledger.purse(offer.seller()))
    and @ledger.purse(@buyer()).covers(offer.payment)
  claim every change: Coins { result.has(change) == @can_trade(offer, change) }

  paid = offer.payment.value()
  match offer.aim {
    :buy(ware) => till.ways_to_make(paid - (@market.price(ware) else return []))
    :swap(_) if paid == 0 => []
    :swap(_) => till.ways_to_make(paid).into_filtered(change => not change.overlaps(offer.payment))
  }
}

// Takes the buyer's turn by buying a ware or swapping, with the change that the seller chose.
pub fn Fair.trade(edit self, offer: Offer, change: Coins) {
  require not @is_dusk()
  spec before = old self
  claim if fails { self == before }

  // When a trade is allowed is written down twice: in the ledger's rules, which judge what the
  // player types, and in `can_trade`, which the list of deals answers to. Claiming both shows that
  // they agree, and that the fair adds no refusal to the ledger's but a ware that has sold out.
  claim succeeds
    == (not (offer.aim is :buy(ware) and before.market.price(ware) is none)
      and before.ledger.can_pay(before.tender(offer))
      and before.ledger.is_right_change(before.tender(offer), change))

  claim succeeds == before.can_trade(offer, change)

  // The coins move as the ledger says, and the turn ends.
  claim if succeeds {
    @ledger.is_after_trade(before.ledger, before.tender(offer), change)
      and @turns_taken == before.turns_taken + 1
  }

  claim if succeeds and offer.aim is :buy(ware) {
    before.market.price(ware) == offer.payment.value() - change.value()
      and @market.price(ware) is none
      and every trader: Trader {
        @score(trader)
          == before.score(trader) + if trader == before.buyer() { ware.points } else { 0 }
      }
  }

  // A swap leaves nobody richer or poorer, in money, points or wares.
  claim if offer.aim is :swap(_) {
    @market == before.market and every trader: Trader {
      @ledger.purse(trader).value() == before.ledger.purse(trader).value()
        and @tally(trader) == before.tally(trader)
    }
  }

  // The other wares keep their prices, the day is the same, and nobody's losses change.
  claim every ware: Ware {
    offer.aim == :buy(ware) or @market.price(ware) == before.market.price(ware)
  }

  claim @day == before.day and not @is_over
  claim every trader: Trader { @tally(trader).lost == before.tally(trader).lost }

  tender = @tender(offer)
  @ledger.trade(tender, change)
  if offer.aim is :buy(ware) { @market.sell_out(ware) }
  @tallies[Int(tender.buyer)].won += offer.points()
  @turns_taken += 1
}

// Says whether a trade that's about to be made would take all the seller's coins, and give them
// fewer.
pub fn Fair.strips_seller(self, offer: Offer, change: Coins) -> Bool {
  change == @ledger.purse(offer.seller()) and offer.payment.size() < change.size()
}

pub fn Fair.pass(edit self) {
  require not @is_dusk()
  claim self == Fair { ..old self, turns_taken: old @turns_taken + 1 }

  @turns_taken += 1
}

// Takes the toll, makes the coin jump if it's due to, and then begins the next day or ends the
// fair.
pub fn Fair.spend_night(edit self) -> Night {
  require @is_dusk() and not @is_over
  claim @is_after_night(old self, result)
  claim @market == old @market

  var night = Night { day: @day, holder: @ledger.holder(), home: none }
  @tallies[Int(night.holder)].lost += toll
  if @day == @return_night() {
    @ledger.send_home()
    night.home = @ledger.holder()
    @tallies[Int(@ledger.holder())].lost += bite
  }

  if @day == last_day {
    @is_over = true
  } else {
    @day += 1
    @turns_taken = 0
  }

  night
}

// Says whether one night has passed since `before`, as `night` tells it. It leaves out the stalls.
pub spec fn Fair.is_after_night(self, before: Fair, night: Night) -> Bool {
  holder_is_named = night.day == before.day and before.ledger.purse(night.holder).has_curse()
  coin_jumps_when_due = if before.day is 3 | 6 | 9 | 12 {
    @ledger.is_after_jump(before.ledger) and night.home == @ledger.holder()
  } else {
    @ledger == before.ledger and night.home is none
  }

  only_the_coin_scores = every trader: Trader {
    @tally(trader).won == before.tally(trader).won
      and @score(trader)
        == before.score(trader)
          - (if night.holder == trader { 2 } else { 0 })
          - (if night.home == trader { 5 } else { 0 })
  }

  holder_is_named
    and coin_jumps_when_due
    and only_the_coin_scores
    and if before.day == 12 { @is_over } else { @day == before.day + 1 and @turns_taken == 0 }
}

pub fn Fair.restock(edit self, market: Market) {
  claim self == Fair { ..old self, market }

  @market = market
}

// Returns the traders from the highest score to the lowest. Those who tie are in seat order.
pub fn Fair.standings(self) -> List<Trader> { Trader.all.sorted_by(trader => -@score(trader)) }

// Returns the traders with the highest score. A tie is shared.
pub fn Fair.leaders(self) -> List<Trader> {
  claim every trader: Trader {
    result.has(trader) == every other: Trader { @score(other) <= @score(trader) }
  }

  Trader.all.filter(trader => Trader.all.all(other => @score(other) <= @score(trader)))
}
