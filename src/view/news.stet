// Tells what happens, from each dawn to the fair's results.
import ../coins { Coins }
import ../fair { Fair, Night, Offer, bite, last_day, toll }
import ../traders { Trader }
import ./layout { columns, name, purse }

pub fn dawn(fair: Fair) -> Text {
  returns = match fair.return_night() - fair.day {
    0 => "TONIGHT"
    1 => "tomorrow night"
    else => "on night {fair.return_night()}"
  }

  "=== Day {fair.day} of {last_day}. The coin returns {returns}. ==="
}

// Tells of a sale or a swap that's about to be made.
pub fn trade(fair: Fair, offer: Offer, change: Coins) -> List<Text> {
  require not fair.is_dusk()

  buyer = fair.buyer().title
  seller = offer.seller().title
  price = offer.payment.value() - change.value()
  rest = if change.size() == 0 { "exactly" } else { "and gets {purse(change)} back" }
  deed = match offer.aim {
    :buy(ware) => "buys {seller}'s {ware} (+{ware.points}) for {price}"
    :swap(_) => "swaps with {seller}"
  }

  var lines: List<Text> = ["{buyer} {deed}: pays {purse(offer.payment)} {rest}."]
  if offer.payment.has_curse() {
    lines.push("  * {buyer} forces the cursed coin on {seller}!")
  }

  if change.has_curse() {
    lines.push("  * The cursed coin comes out in {buyer}'s change!")
  }

  if fair.strips_seller(offer, change) {
    lines.push("  * That takes every coin that {seller} had.")
  }

  lines
}

pub fn pass(fair: Fair) -> Text {
  require not fair.is_dusk()
  claim result
    == if fair.is_stuck() {
      "{fair.buyer().title} can't buy or swap."
    } else {
      "{fair.buyer().title} passes."
    }

  "{fair.buyer().title} {if fair.deals().is_empty() { "can't buy or swap" } else { "passes" }}."
}

pub fn night(spent: Night) -> List<Text> {
  holder = spent.holder.title
  var lines: List<Text> = ["Night {spent.day}: the coin whispers in {holder}'s purse (-{toll})."]
  if spent.home is some(home) {
    route = if home == spent.holder { "finds it's already home" } else { "rolls home in the dark" }
    lines.push("  * It {route}, and bites {home.title} (-{bite})!")
  }

  lines
}

pub fn results(fair: Fair, player: Trader?) -> List<Text> {
  var rows: List<List<Text>> = [["", "Wares", "Curse", "Score"]]
  for trader in fair.standings() {
    points = [fair.tally(trader).won, -fair.tally(trader).lost, fair.score(trader)]
    rows.push(["  {name(trader, player)}"] + points.map(number => "{number}"))
  }

  winners = fair.leaders().map(trader => name(trader, player))
  verdict = if winners.size == 1 { "wins the fair" } else { "share the win" }
  ["=== The fair is over. ==="]
    + columns(rows, [:left, :right, :right, :right])
    + ["{winners.join(" and ")} {verdict}!"]
}
