import random
import ./coins { Coin }

// It's Pip's turn, and Pip has the cursed coin as well.
fn sample() -> Fair {
  purses = [Coins.of([:two, :five]); trader_count]
  Fair.new(Ledger.new(purses, :pip), Market.of([(:figs, 11), (:ink, 13), (:dice, 13)]))
}

fn Fair.idle_until_morning(edit self) -> Night {
  while not @is_dusk() { @pass() }
  @spend_night()
}

fn Fair.scores(self) -> List<Int> { Trader.all.map(trader => @score(trader)) }

fn with_curse(ware: Ware) -> Offer { Offer { aim: :buy(ware), payment: Coins.of([:cursed]) } }

test "a purchase scores, sells the ware out and ends the turn" {
  var fair = sample()
  fair.trade(with_curse(:ink), Coins.empty())
  expect fair.scores() == [3, 0, 0, 0] and fair.buyer() == :mab
  expect fair.trade(with_curse(:ink), Coins.empty()) fails SoldOut { ware: :ink }
}

test "a purchase and a night leave the other wares as they were" {
  var fair = sample()
  fair.trade(with_curse(:ink), Coins.empty())
  left = Market.of([(:figs, 11), (:dice, 13)])
  expect fair.market == left and fair.day == 1
  _ = fair.idle_until_morning()
  expect fair.market == left
}

test "a swap ends the turn, and changes no score or stall, though the rival has no wares" {
  purses = [Coins.of([:seven]), Coins.of([:two, :five]), Coins.empty(), Coins.empty()]
  var fair = Fair.new(Ledger.new(purses, :wren), Market.of([(:ink, 7)]))
  fair.trade(Offer { aim: :swap(:mab), payment: purses[0] }, purses[1])
  expect fair.scores() == [0, 0, 0, 0] and fair.buyer() == :mab
  expect fair.market == Market.of([(:ink, 7)])
}

test "a refusal doesn't use up the turn" {
  var fair = sample()
  expect fair.trade(with_curse(:figs), Coins.empty()) fails ledger.Refusal.wrong_change
  expect fair == sample()
}

test "the holder pays each night, and the third night bites the owner two back" {
  var fair = sample()
  fair.trade(with_curse(:figs), Coins.of([:two]))
  fair.trade(with_curse(:ink), Coins.empty())
  fair.trade(with_curse(:dice), Coins.empty())
  expect fair.idle_until_morning() == Night { day: 1, holder: :wren, home: none }
  expect fair.idle_until_morning() == Night { day: 2, holder: :wren, home: none }
  expect fair.idle_until_morning() == Night { day: 3, holder: :wren, home: :mab }
  expect fair.scores() == [3, -2, 3, -6]
  expect fair.leaders() == [Trader.pip, Trader.osric]
}

test "a coin that never moves costs its first owner every toll and every bite" {
  var fair = sample()
  while not fair.is_over { _ = fair.idle_until_morning() }
  expect fair.scores() == [-44, 0, 0, 0]
}

test "everyone has one turn a day, and the last turn before one return" {
  var fair = sample(), closers = List<Trader>()
  while not fair.is_over {
    order = fair.order()
    expect Set.of(order).size == 4
    for trader in order {
      expect fair.buyer() == trader
      fair.pass()
    }

    if fair.spend_night().home is not none { closers.push(order[3]) }
  }

  expect closers == [Trader.mab, Trader.pip, Trader.wren, Trader.osric]
}

test "the deals are all the payments that can be changed, and no others" {
  for_figs = sample().deals().filter(deal => deal.offer.aim == :buy(:figs))
  expect for_figs.map(deal => (deal.offer.payment, deal.changes)) == [
    (Coins.of([:cursed]), [Coins.of([:two])]),
    (Coins.of([:five, :cursed]), [Coins.of([:two, :five])]),
  ]

  expect sample().deals().all(deal => deal.offer.aim != :buy(:eggs))
}

test "a deal may take every coin of two large purses" {
  twos = Coins.of(List.filled(8, Coin.two))
  threes = Coins.of(List.filled(8, Coin.three))
  purses = [threes, twos, Coins.empty(), Coins.empty()]
  fair = Fair.new(Ledger.new(purses, :wren), Market.of([(:figs, 8)]))
  expect fair.deals()
    .has(Deal { offer: Offer { aim: :buy(:figs), payment: threes }, changes: [twos] })
}

type Purse = List<Coin> where it.size <= 10

fn ordinary(coins: [Coin]) -> Coins { Coins.of(coins.filter(coin => coin != :cursed)) }

test "the list of deals agrees with asking the ledger about each payment" (
  held: [Purse; 4],
  first_owner: Trader,
  seed: u32,
) {
  var rng = random.new(seed)
  purses = [ordinary(held[0]), ordinary(held[1]), ordinary(held[2]), ordinary(held[3])]
  fair = Fair.new(Ledger.new(purses, first_owner), Market.deliver(edit rng))
  var expected = List<Deal>()
  for aim in Ware.all.map(ware => Aim.buy(ware)) + Trader.all.map(rival => Aim.swap(rival)) {
    for payment in fair.ledger.purse(:pip).handfuls() {
      offer = Offer { aim, payment }
      changes = fair.ledger.change_choices(fair.tender(offer)) catch ledger.Refusal(_) { continue }
      expected.push(Deal { offer, changes })
    }
  }

  expect fair.deals() == expected
}
