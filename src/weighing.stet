// How a computer trader weighs a position, without looking ahead.
//
// The weights are guesses and not rules, so no claim depends on their values. But changing one
// changes how numbered fairs go, and so the tests that quote them. Whatever they are, only the
// scores may count once the last turn is taken, which a test in rivals.tests checks.
import ./fair { Fair, bite, toll }
import ./poor
import ./traders { Trader, trader_count }

// Every weight is in hundredths of a point.
const point = 100

// Returns how much a trader likes their position: mostly how far they're ahead of the others. The
// strongest rival counts twice, so the trader's own side counts four times, to balance.
pub fn lead(fair: Fair, trader: Trader) -> Int {
  var liking = trader_count * (prospects(fair, trader) + purse_worth(fair, trader))
  var strongest = Int.min_value()
  for other in Trader.all {
    if other == trader { continue }
    theirs = prospects(fair, other)
    liking -= theirs + pity(fair, other)
    strongest = max(strongest, theirs)
  }

  liking - strongest
}

fn prospects(fair: Fair, trader: Trader) -> Int {
  point * fair.score(trader) - curse_risk(fair, trader)
}

// This is for each unit of money that a poor rival is short. `lead` counts it once, against four
// times for the trader's own points, so filling an empty purse is worth a point and a half of
// those.
const pity_per_unit = 60

// Traders like to shop with someone who's poor. Without this they starve the leader of custom, and
// a player who does well sits out for days with an empty purse.
fn pity(fair: Fair, trader: Trader) -> Int { pity_per_unit * poor.shortfall(fair, trader) }

// Money scores nothing, so it's only worth the wares that it will buy. Each unit has a small worth,
// with a bonus if it's needed for the next two wares, and another if for the very next. Together
// they come to a quarter of a point, and no ware gives less than a third of a point for each unit
// of its price. So a trader would usually rather buy than hoard.
const worth_per_unit = 5
const bonus_per_needed_unit = 10
const dearest_price = 12

// More coins make more exact payments, though a few are enough.
const worth_per_coin = 10
const enough_coins = 5

// A purse's worth fades to nothing over a trader's last few turns, so that they spend it.
const fading_turns = 3

fn purse_worth(fair: Fair, trader: Trader) -> Int {
  purse = fair.ledger.purse(trader)
  money = purse.value()
  worth = worth_per_unit * money
    + bonus_per_needed_unit * min(money, 2 * dearest_price)
    + bonus_per_needed_unit * min(money, dearest_price)
    + worth_per_coin * min(purse.size(), enough_coins)

  worth * min(fair.turns_left(trader), fading_turns) / fading_turns
}

// A holder with a turn to come can usually pass the coin on, and is stuck one time in this many.
const stuck_one_time_in = 3

// Any turn may move the coin's home. The bite is certain when no turns are left before the return,
// an even chance when this many are, and less likely with more.
const turns_for_even_chance = 2

// Guesses what the coin will cost tonight, and at its next return.
fn curse_risk(fair: Fair, trader: Trader) -> Int {
  var risk = 0
  if trader == fair.ledger.holder() {
    risk += point * toll / if fair.has_turn_today(trader) { stuck_one_time_in } else { 1 }
  }

  if trader == fair.ledger.home() {
    turns_to_return = trader_count * (fair.return_night() - fair.day + 1) - fair.turns_taken
    risk += point * bite * turns_for_even_chance / (turns_for_even_chance + turns_to_return)
  }

  risk
}
