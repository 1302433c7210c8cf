import random
import ./coins { Coin }
import ./fair { last_day }
import ./helpers { SmallPurse, buy_offer, fair_with, generated_fair, pass_until, swap_offer }
import ./market { Market, Ware }
import ./setup
import ./traders { Trader }

pub fn choose_offer(fair: Fair, skill: Skill) -> Offer? { choose_deal(fair, skill)?.offer }

fn holder_beside_figs() -> Fair {
  fair_with([[:two, :five, :eleven], [:two], [], []], :pip, [(:figs, 11)])
}

test "a holder overpays to be rid of the coin" (skill: Skill) {
  var fair = holder_beside_figs()
  pass_until(edit fair, 2, :pip)  // Mab has had her turn.
  expect choose_offer(fair, skill)?.payment.has_curse() == true
}

test "only a sharp holder sees that the coin would be swapped straight back" {
  // Mab plays next, and would hand it over for Pip's 2 and 11.
  expect choose_offer(holder_beside_figs(), :easy) == buy_offer(:figs, [:cursed])
  expect choose_offer(holder_beside_figs(), :sharp) == buy_offer(:figs, [:eleven])
}

test "a seller slips the coin into the change" (skill: Skill) {
  fair = fair_with([[:eleven, :seven], [:two, :eleven], [], []], :mab, [(:figs, 5)])

  deal = fair.deals().first_where(each => each.offer == buy_offer(:figs, [:seven, :eleven]))
    else panic("Mab can change that")

  expect deal.changes.size == 2
  expect choose_change(fair, deal.offer, deal.changes, skill) == Coins.of([:cursed])
}

test "a trader with nothing to buy passes" (skill: Skill) {
  expect choose_offer(fair_with([[:two], [], [], []], :mab, [(:figs, 5)]), skill) is none
}

test "a trader finds the one payment that works, though it takes eight coins" (skill: Skill) {
  twos = List.filled(8, Coin.two)
  fair = fair_with([twos, [:eleven], [], []], :wren, [(:honey, 5)])
  expect choose_offer(fair, skill) == buy_offer(:honey, twos)
}

test "a trader takes the better ware at the same price" (skill: Skill) {
  var fair = fair_with([[:five], [], [], []], :wren, [(:eggs, 5), (:honey, 5)])
  pass_until(edit fair, 2, :pip)
  expect choose_offer(fair, skill) == buy_offer(:honey, [:five])
}

test "a trader drags the coin out, so that it comes home to someone else" (skill: Skill) {
  var fair = fair_with([[], [:five, :eleven], [], []], :mab, [(:nails, 13), (:ribbon, 13)])
  pass_until(edit fair, 2, :mab)
  fair.trade(buy_offer(:nails, [:cursed]), Coins.empty())
  fair.trade(buy_offer(:ribbon, [:cursed]), Coins.empty())
  fair.restock(Market.of([(:dice, 3), (:ink, 5)]))
  pass_until(edit fair, 3, :mab)
  expect fair.ledger.home() == :mab

  // Wren's only coin is the cursed one, so it has to be the change.
  expect choose_offer(fair, skill) == buy_offer(:dice, [:five, :eleven])
}

test "a sharp trader strips the purse that could have changed the coin" {
  // Mab has the coin and plays next. Her only way to spend it is to get 2 + 3 + 5 from Osric.
  lots: List<(Ware, Size)> = [(:nails, 3), (:ink, 7)]
  var fair = fair_with([[:three, :eleven], [], [:two, :three, :five], []], :mab, lots)
  trap = buy_offer(:ink, [:three, :eleven])
  expect choose_offer(fair, :sharp) == trap and choose_offer(fair, :easy) != trap
  fair.trade(trap, Coins.of([:two, :five]))
  expect fair.deals().is_empty()
}

test "a sharp trader swaps for the coin that tomorrow's purchase needs" {
  var fair = fair_with([[:five, :five], [:three, :seven], [], []], :wren, [(:kettle, 7)])
  pass_until(edit fair, 2, :pip)  // His next turn comes before Mab's.
  expect choose_offer(fair, :sharp) == swap_offer(:mab, [:five, :five])
}

test "a trader passes if a swap would gain nothing" (skill: Skill) {
  fair = fair_with([[:five, :five], [:three, :seven], [], []], :wren, [])
  expect fair.deals().size == 1 and choose_offer(fair, skill) is none
}

test "a rival slips the coin into what they give back" (skill: Skill) {
  fair = fair_with([[:five, :eleven], [:two, :three, :seven, :seven], [], []], :mab, [])
  deal = fair.deals().first_where(each => each.offer == swap_offer(:mab, [:five, :eleven]))
    else panic("Mab can match that")

  expect deal.changes.size == 2
  expect choose_change(fair, deal.offer, deal.changes, skill) == Coins.of([:three, :cursed])
}

test "the fair's last move swaps the coin to someone that it will come home to" (skill: Skill) {
  var fair = fair_with([[:seven], [], [:two, :eleven], [:seven]], :mab, [])
  coin = [Coin.cursed]
  change = Coins.of([:two, :eleven])
  pass_until(edit fair, 10, :mab)
  fair.trade(swap_offer(:osric, coin), change)
  fair.trade(swap_offer(:mab, coin), change)
  pass_until(edit fair, 11, :mab)
  fair.trade(swap_offer(:osric, coin), change)
  pass_until(edit fair, last_day, :osric)
  expect fair.ledger.record == [:mab, :osric, :mab, :osric]
  expect fair.ledger.purse(:osric) == Coins.of(coin) and fair.ledger.purse(:mab) == change

  deal = choose_deal(fair, skill) else panic("Osric passed")
  expect deal.offer == swap_offer(:mab, coin) and deal.changes == [change]
  ended = ending(fair, deal, skill)
  expect ended.score(:mab) == fair.score(:mab) - 7 and ended.score(:osric) == fair.score(:osric)
}

// Makes the last day's first three trades at random, so that the coin may have a record.
fn before_last_turn(held: [SmallPurse; 4], cursed: Trader, edit rng: random.Rng) -> Fair {
  var fair = generated_fair([held[0], held[1], held[2], held[3]], cursed, edit rng)
  pass_until(edit fair, last_day, :wren)
  while fair.buyer() != :osric {
    deals = fair.deals()
    if rng.choice(deals) is some(deal) {
      fair.trade(deal.offer, deal.changes[rng.below(deal.changes.size)])
    } else {
      fair.pass()
    }
  }

  fair
}

// Returns the fair as it ends, after one last trade or a pass.
fn ending(take fair: Fair, deal: Deal?, skill: Skill) -> Fair {
  if deal is some(made) {
    fair.trade(made.offer, choose_change(fair, made.offer, made.changes, skill))
  } else {
    fair.pass()
  }

  _ = fair.spend_night()
  fair
}

// Says whether some score is better for the trader here than in `other`, and none is worse.
fn Fair.is_better_for(self, trader: Trader, other: Fair) -> Bool {
  gains =
    Trader.all.map(each => (@score(each) - other.score(each)) * if each == trader { 1 } else { -1 })
  gains.all(gain => gain >= 0) and gains.any(gain => gain > 0)
}

test "on the last turn, neither buyer nor seller misses a plainly better ending" (
  held: [SmallPurse; 4],
  cursed: Trader,
  seed: u32,
  skill: Skill,
) {
  var rng = random.new(seed)
  fair = before_last_turn(held, cursed, edit rng)
  chosen = ending(fair, choose_deal(fair, skill), skill)
  expect not ending(fair, none, skill).is_better_for(fair.buyer(), chosen)
  for deal in fair.deals() {
    sold = ending(fair, deal, skill)
    expect not sold.is_better_for(fair.buyer(), chosen)
    for change in deal.changes {
      forced = ending(fair, Deal { ..deal, changes: [change] }, skill)
      expect not forced.is_better_for(deal.offer.seller(), sold)
    }
  }
}

// Plays a whole fair in which one trader is sharp and the rest are easy.
fn sharp_trader_wins(seed: Int, sharp: Trader) -> Bool {
  var rng = random.new(seed)
  var fair = setup.open_fair(edit rng)
  while not fair.is_over {
    if fair.is_dusk() {
      _ = setup.next_morning(edit fair, edit rng)
    } else if choose_deal(fair, if fair.buyer() == sharp { :sharp } else { :easy }) is some(deal) {
      fair.trade(deal.offer, choose_change(fair, deal.offer, deal.changes, :easy))
    } else {
      fair.pass()
    }
  }

  fair.leaders().has(sharp)
}

test "a sharp trader wins far more than a quarter of the time against easy ones" {
  var wins = 0
  for seed in 0..40 {
    if sharp_trader_wins(seed, Trader.all[seed % 4]) { wins += 1 }
  }

  expect wins >= 16
}
