import random
import ./coins { Coin }
import ./helpers {
  LargePurse, buy_offer, fair_with, generated_fair, pass_until_morning, swap_offer,
}

// It's Pip's turn. Everyone has a 2 and a 5, and Pip has the cursed coin as well.
fn with_like_purses() -> Fair {
  purse: List<Coin> = [:two, :five]
  fair_with([purse, purse, purse, purse], :pip, [(:figs, 11), (:ink, 13), (:dice, 13)])
}

fn Fair.scores(self) -> List<Int> { Trader.all.map(trader => @score(trader)) }

test "a purchase scores, sells the ware out and ends the turn" {
  var fair = with_like_purses()
  fair.trade(buy_offer(:ink, [:cursed]), Coins.empty())
  expect fair.scores() == [3, 0, 0, 0] and fair.buyer() == :mab
  expect fair.trade(buy_offer(:ink, [:cursed]), Coins.empty()) fails SoldOut { ware: :ink }
}

test "a purchase and a night leave the other wares as they were" {
  var fair = with_like_purses()
  fair.trade(buy_offer(:ink, [:cursed]), Coins.empty())
  left = Market.of([(:figs, 11), (:dice, 13)])
  expect fair.market == left and fair.day == 1
  _ = pass_until_morning(edit fair)
  expect fair.market == left
}

test "a refusal doesn't use up the turn" {
  var fair = with_like_purses()
  expect fair.trade(buy_offer(:figs, [:cursed]), Coins.empty()) fails ledger.Refusal.wrong_change
  expect fair == with_like_purses()
}

test "the holder pays each night, and the third night bites the owner two back" {
  var fair = with_like_purses()
  fair.trade(buy_offer(:figs, [:cursed]), Coins.of([:two]))
  fair.trade(buy_offer(:ink, [:cursed]), Coins.empty())
  fair.trade(buy_offer(:dice, [:cursed]), Coins.empty())
  expect pass_until_morning(edit fair) == Night { day: 1, holder: :wren, home: none }
  expect pass_until_morning(edit fair) == Night { day: 2, holder: :wren, home: none }
  expect pass_until_morning(edit fair) == Night { day: 3, holder: :wren, home: :mab }
  expect fair.scores() == [3, -2, 3, -6]
  expect fair.leaders() == [Trader.pip, Trader.osric]
}

test "a coin that never moves costs its first owner every toll and every bite" {
  var fair = with_like_purses()
  while not fair.is_over { _ = pass_until_morning(edit fair) }
  expect fair.scores() == [-44, 0, 0, 0]
}

test "everyone has one turn a day, and the last turn before one return" {
  var fair = with_like_purses(), closers = List<Trader>()
  while not fair.is_over {
    order = fair.order()
    expect Set.of(order).size == 4
    for trader in order {
      expect fair.buyer() == trader
      fair.pass()
    }

    if fair.spend_night().home is not none { closers.push(order[3]) }
  }

  expect closers == [Trader.mab, Trader.pip, Trader.wren, Trader.osric]
}

test "the deals are all the payments that can be changed, and no others" {
  for_figs = with_like_purses().deals().filter(deal => deal.offer.aim == :buy(:figs))
  expect for_figs.map(deal => (deal.offer.payment, deal.changes)) == [
    (Coins.of([:cursed]), [Coins.of([:two])]),
    (Coins.of([:five, :cursed]), [Coins.of([:two, :five])]),
  ]

  expect with_like_purses().deals().all(deal => deal.offer.aim != :buy(:eggs))
}

test "a deal may take every coin of two large purses" {
  twos = List.filled(8, Coin.two)
  threes = List.filled(8, Coin.three)
  fair = fair_with([threes, twos, [], []], :wren, [(:figs, 8)])
  expect fair.deals().has(Deal { offer: buy_offer(:figs, threes), changes: [Coins.of(twos)] })
}

test "the list of deals agrees with asking the ledger about each payment" (
  held: [LargePurse; 4],
  first_owner: Trader,
  seed: u32,
) {
  var rng = random.new(seed)
  fair = generated_fair(held, first_owner, edit rng)
  var expected = List<Deal>()
  for aim in Ware.all.map(ware => Aim.buy(ware)) + Trader.all.map(rival => Aim.swap(rival)) {
    for payment in fair.ledger.purse(:pip).handfuls() {
      offer = Offer { aim, payment }
      changes = fair.ledger.change_choices(fair.tender(offer)) catch ledger.Refusal(_) { continue }
      expected.push(Deal { offer, changes })
    }
  }

  expect fair.deals() == expected
}
