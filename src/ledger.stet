// Who holds which coins, and the public record of the cursed coin's owners. Coins move only here.
import ./coins { Coin, Coins }
import ./traders { Trader, trader_count }

// How many owners back the cursed coin jumps.
pub const jump_length = 2

pub type Ledger {
  purses: [Coins; trader_count],
  pub readonly record: List<Trader>,  // the cursed coin's owners, oldest first
}
  // There is exactly one cursed coin, and the record ends with whoever holds it.
  claim @record.size > 0
  claim every trader: Trader {
    @purses[Int(trader)].count(:cursed) == if trader == @record[@record.size - 1] { 1 } else { 0 }
  }

// What a buyer puts on the counter. In a swap, the buyer is the one who asks for it, the seller is
// their rival, and the change is what's given back. This is the fair's Offer with its buyer and
// price filled in and its ware left out, since only money matters here.
pub data Tender { buyer: Trader, seller: Trader, terms: Terms, payment: Coins }

pub type Terms = sale(price: Size) | swap

// Returns how much of the payment's worth the seller keeps.
pub fn Tender.price(self) -> Size {
  if @terms is :sale(price) { price } else { 0 }
}

// Says whether the change may have these values of coin. A swap can't give back any that it got.
pub fn Tender.allows(self, change: Coins) -> Bool {
  @terms != :swap or not change.overlaps(@payment)
}

pub type Refusal = same_trader | coins_not_held | too_little | no_change | wrong_change

// Gives each trader their ordinary coins, and the cursed one to `first_owner` as well.
pub fn Ledger.new(take purses: [Coins; trader_count], first_owner: Trader) -> Ledger {
  require purses.all(purse => not purse.has_curse())
  claim result.record == [first_owner]
  claim every trader: Trader, coin: Coin {
    coin == :cursed or result.purse(trader).count(coin) == (old purses)[Int(trader)].count(coin)
  }

  purses[Int(first_owner)] = purses[Int(first_owner)].plus(Coins.of([:cursed]))
  Ledger { purses, record: [first_owner] }
}

pub fn Ledger.purse(self, trader: Trader) -> Coins { @purses[Int(trader)] }

pub fn Ledger.holder(self) -> Trader {
  claim every trader: Trader { @purse(trader).has_curse() == (trader == result) }

  @record[@record.size - 1]
}

// Returns the owner that the coin would go back to if it jumped now.
pub fn Ledger.home(self) -> Trader {
  claim result == @record.last_items(3)[0]

  @record[@home_link()]
}

// Returns that owner's place in the record.
pub fn Ledger.home_link(self) -> Size { max(@record.size - 1 - jump_length, 0) }

// Returns the owner that would be the coin's home once it had changed hands, to whomever.
pub fn Ledger.next_home(self) -> Trader { @record[max(@record.size - jump_length, 0)] }

spec fn Ledger.minted(self, coin: Coin) -> Int {
  @purse(:pip).count(coin)
    + @purse(:mab).count(coin)
    + @purse(:osric).count(coin)
    + @purse(:wren).count(coin)
}

// Says whether these are two traders, and the buyer holds the payment, and it's enough.
pub spec fn Ledger.can_pay(self, tender: Tender) -> Bool {
  tender.buyer != tender.seller
    and @purse(tender.buyer).covers(tender.payment)
    and match tender.terms {
      :sale(price) => tender.payment.value() >= price
      :swap => tender.payment.size() > 0
    }
}

pub spec fn Ledger.is_right_change(self, tender: Tender, change: Coins) -> Bool {
  @purse(tender.seller).covers(change) and match tender.terms {
    :sale(price) => tender.payment.value() - change.value() == price
    :swap => tender.payment.value() == change.value()
      and every coin: Coin { tender.payment.count(coin) == 0 or change.count(coin) == 0 }
  }
}

fn Ledger.check_payment(self, tender: Tender) {
  if tender.buyer == tender.seller { fail Refusal.same_trader }
  if not @purse(tender.buyer).covers(tender.payment) { fail Refusal.coins_not_held }
  if tender.payment.value() < tender.price() { fail Refusal.too_little }
  if tender.terms == :swap and tender.payment.size() == 0 { fail Refusal.too_little }
}

// Returns all the ways in which the seller can make change, or fails if there's to be no trade.
pub fn Ledger.change_choices(self, tender: Tender) -> List<Coins> {
  claim if fails Refusal.no_change {
    every change: Coins { not @is_right_change(tender, change) }
  }

  claim if @can_pay(tender) { succeeds or fails Refusal.no_change } else { fails }
  claim if succeeds {
    result.size > 0
      and every change: Coins { result.has(change) == @is_right_change(tender, change) }
  }

  @check_payment(tender)
  owed = tender.payment.value() - tender.price()
  choices = @purse(tender.seller).ways_to_make(owed).filter(change => tender.allows(change))
  if choices.is_empty() { fail Refusal.no_change }
  choices
}

// Exchanges the payment for the change.
pub fn Ledger.trade(edit self, tender: Tender, change: Coins) {
  claim succeeds == ((old self).can_pay(tender) and (old self).is_right_change(tender, change))
  claim if fails { self == old self }
  claim if succeeds { @is_after_trade(old self, tender, change) }

  // The buyer is out of pocket by the price, the seller gains it, and no coin is made or lost.
  claim if succeeds {
    @purse(tender.buyer).value() == (old self).purse(tender.buyer).value() - tender.price()
      and @purse(tender.seller).value() == (old self).purse(tender.seller).value() + tender.price()
  }

  claim every coin: Coin { @minted(coin) == (old self).minted(coin) }

  // If the cursed coin moves, the record then points to the home that was foretold.
  claim if succeeds and (tender.payment.has_curse() or change.has_curse()) {
    @home() == (old self).next_home()
  }

  @check_payment(tender)
  Tender { buyer, seller, payment, .. } = tender
  if not @purse(seller).covers(change)
      or payment.value() - change.value() != tender.price()
      or not tender.allows(change) {
    fail Refusal.wrong_change
  }

  @purses[Int(buyer)] = @purses[Int(buyer)].minus(payment).plus(change)
  @purses[Int(seller)] = @purses[Int(seller)].minus(change).plus(payment)
  if payment.has_curse() { @record.push(seller) }
  if change.has_curse() { @record.push(buyer) }
}

// Only the payment and the change have moved, and the record has gained the coin's new owner, if
// it has one.
pub spec fn Ledger.is_after_trade(self, before: Ledger, tender: Tender, change: Coins) -> Bool {
  coins_moved = every trader: Trader, coin: Coin {
    paid = tender.payment.count(coin) - change.count(coin)
    gain = if trader == tender.seller { paid } else if trader == tender.buyer { -paid } else { 0 }
    @purse(trader).count(coin) == before.purse(trader).count(coin) + gain
  }

  coins_moved
    and @record
      == if @holder() == before.holder() { before.record } else { before.record + [@holder()] }
}

// Makes the cursed coin jump back along the record, and strikes out the owners after that.
pub fn Ledger.send_home(edit self) {
  claim @is_after_jump(old self)
  claim @holder() == (old self).home()
  claim every coin: Coin { @minted(coin) == (old self).minted(coin) }

  from = Int(@holder())
  to = Int(@home())
  @record.truncate(@home_link() + 1)
  @purses[from] = @purses[from].minus(Coins.of([:cursed]))
  @purses[to] = @purses[to].plus(Coins.of([:cursed]))
}

// The record has lost its last two owners, but never its first, and no ordinary coin has moved.
pub spec fn Ledger.is_after_jump(self, before: Ledger) -> Bool {
  @record == before.record[..if before.record.size > 2 { before.record.size - 2 } else { 1 }]
    and every trader: Trader, coin: Coin {
      coin == :cursed or @purse(trader).count(coin) == before.purse(trader).count(coin)
    }
}
