// The lines that the game prints.
import unicode
import ./coins { Coin, Coins }
import ./fair { Aim, Deal, Fair, Night, Offer, bite, last_day, toll }
import ./kept { Kept }
import ./ledger { Ledger, Refusal, Tender }
import ./menu { Menu }
import ./traders { Trader }
import ./ways

// The board shows this much of the record's end, which is more than a jump needs.
const links_on_board = 6

pub fn print(lines: [Text]) {
  for line in lines { Console.print(line) }
}

pub fn rules() -> List<Text> {
  text = """
    You are Pip. Each day you may buy one ware from a rival, and score its points.
    The best score after {last_day} days wins. Money scores nothing.

    Pay with any of your coins. The seller must make exact change from their own
    purse if they can, and chooses how. If they can't, you may try again.

    In place of buying, you may swap coins with a rival, as in: swap wren 7. They
    must give back the same worth in other coins if they can. It scores nothing.

    The {Coin.cursed.value}* is cursed. It spends like any coin, but costs its holder {toll} points each
    night. Every third night it then jumps two owners back along the record, to
    the name in [brackets], and bites them for {bite}. Next morning the stalls refill.
    """

  lines_of(text)
}

pub fn command_list() -> List<Text> {
  text = """
    buy figs 5 3   buy the figs, paying with a 5 and a 3
    swap wren 7    hand Wren a 7, for the same worth in other coins
    ways           list every purchase and swap (or: ways figs, ways wren)
    keep 2 3       hang on to 2s and 3s when you make change, if you can
    keep none      stop keeping coins (keep alone shows what you're keeping)
    hint           ask what a sharp trader would do
    pass           neither buy nor swap today
    look           show the purses and stalls again
    record         show the coin's whole chain of owners
    quit           leave the fair
    """

  lines_of(text)
}

// Shows coins by their values, with a star on the cursed one.
pub fn purse(coins: Coins) -> Text {
  var faces = List<Text>()
  for coin in Coin.all {
    faces.grow_by(coins.count(coin), if coin == :cursed { "{coin.value}*" } else { "{coin.value}" })
  }

  if faces.is_empty() { "nothing" } else { faces.join(" ") }
}

pub fn dawn(fair: Fair) -> Text {
  returns = match fair.return_night() - fair.day {
    0 => "TONIGHT"
    1 => "tomorrow night"
    else => "on night {fair.return_night()}"
  }

  "=== Day {fair.day} of {last_day}. The coin returns {returns}. ==="
}

// Shows the traders in today's order of play, with an arrow at the one whose turn it is.
pub fn board(fair: Fair, player: Trader?, kept: Kept) -> List<Text> {
  var rows: List<List<Text>> = [["", "Score", "Purse", "Stall: price (+points)"]]
  for turn, trader in fair.order() {
    arrow = if turn == fair.turns_taken { ">" } else { " " }
    stall = fair.market.stall(trader).map(((ware, price)) => "{ware} {price} (+{ware.points})")
    rows.push([
      "{arrow} {name(trader, player)}",
      "{fair.score(trader)}",
      purse(fair.ledger.purse(trader)),
      if stall.is_empty() { "sold out" } else { stall.join(", ") },
    ])
  }

  var lines = columns(rows, [:left, :right]) + [record(fair.ledger, links_on_board)]
  if not kept.is_empty() { lines.push(keeping(kept)) }
  lines
}

pub fn keeping(kept: Kept) -> Text { "Keeping: {purse(kept.one_of_each)}" }

// Shows the last `links` owners, with brackets around the one that the coin would go back to.
pub fn record(ledger: Ledger, links: Size) -> Text {
  first = max(ledger.record.size - links, 0)
  var owners: List<Text> = if first > 0 { ["..."] } else { [] }
  for link in first..ledger.record.size {
    owner = ledger.record[link].title
    owners.push(if link == ledger.home_link() { "[{owner}]" } else { owner })
  }

  "Record: {owners.join(" > ")}*   (home: {ledger.home().title})"
}

// Tells of a sale or a swap that's about to be made.
pub fn trade(fair: Fair, offer: Offer, change: Coins) -> List<Text> {
  require not fair.is_dusk()

  buyer = fair.buyer().title
  seller = offer.seller().title
  price = offer.payment.value() - change.value()
  rest = if change.size() == 0 { "exactly" } else { "and gets {purse(change)} back" }
  deed = match offer.aim {
    :buy(ware) => "buys {seller}'s {ware} (+{ware.points}) for {price}"
    :swap(_) => "swaps with {seller}"
  }

  var lines: List<Text> = ["{buyer} {deed}: pays {purse(offer.payment)} {rest}."]
  if offer.payment.has_curse() {
    lines.push("  * {buyer} forces the cursed coin on {seller}!")
  }

  if change.has_curse() {
    lines.push("  * The cursed coin comes out in {buyer}'s change!")
  }

  if fair.strips_seller(offer, change) {
    lines.push("  * That takes every coin that {seller} had.")
  }

  lines
}

// Lists the payments that would work for one ware or one rival, or for all if none is named.
pub fn list_of_ways(fair: Fair, only: Aim?) -> List<Text> {
  require not fair.is_dusk()

  deals = ways.list(fair, only)
  if deals.is_empty() {
    wish = if only is some(:swap(rival)) { "swap with {rival.title}" } else { "buy that" }
    return ["You have no way to {wish}."]
  }

  columns(deals.map(deal => way(deal, fair.ledger.next_home())), [])
}

// `home` is where the record would point if the deal moved the cursed coin.
fn way(deal: Deal, home: Trader) -> List<Text> {
  Deal { offer, changes } = deal
  back = changes.map(change => purse(change)).join(" or ")
  var row: List<Text> = [
    "  {command(offer)}",
    "+{offer.points()}",
    if changes[0].size() == 0 { "exact" } else { "get {back}" },
  ]

  match deal.curse_fate() {
    :stays => {}
    :forced => row.push("curses {offer.seller().title} (home: {home.title})")
    :dragged => row.push("drags the coin out (home: {home.title})")
    :risked => row.push("risks the coin (home: {home.title})")
  }

  row
}

pub fn hint(best: Deal?) -> Text {
  "Hint: {if best is some(deal) { command(deal.offer) } else { "pass" }}"
}

fn command(offer: Offer) -> Text {
  match offer.aim {
    :buy(ware) => "buy {ware} {purse(offer.payment)}"
    :swap(rival) => "swap {rival} {purse(offer.payment)}"
  }
}

pub fn refusal(ledger: Ledger, tender: Tender, reason: Refusal) -> Text {
  paid = tender.payment.value()
  is_swap = tender.terms == :swap
  match reason {
    :same_trader if is_swap => "You can't swap with yourself."
    :same_trader => "You can't buy from your own stall."
    :coins_not_held => "You don't have those coins. You have {purse(ledger.purse(tender.buyer))}."
    :too_little => "That comes to {paid}, and the price is {tender.price()}."
    :no_change => "{tender.seller.title} can't make {paid - tender.price()} "
      + "in {if is_swap { "other coins" } else { "change" }} "
      + "from {purse(ledger.purse(tender.seller))}."
    :wrong_change => "That isn't the right change."
  }
}

// Lists the ways in which the player can make change, what each would leave them, and any kept
// coins that it would take.
pub fn change_menu(fair: Fair, menu: Menu) -> List<Text> {
  require not fair.is_dusk()

  Offer { aim, payment } = menu.offer
  var rows = List<List<Text>>()
  for index, change in menu.ways {
    left = fair.ledger.purse(menu.offer.seller()).minus(change).plus(payment)
    var row: List<Text> = ["  {index + 1})", "give {purse(change)}", "leaving you {purse(left)}"]
    given_up = menu.kept.given_up_by(change)
    if given_up.size() > 0 { row.push("gives up kept {purse(given_up)}") }
    rows.push(row)
  }

  owed = menu.ways[0].value()
  demand = match aim {
    :buy(ware) => "pays {purse(payment)} for your {ware}, and you owe {owed} in change"
    :swap(_) => "hands you {purse(payment)}, and you owe {owed} in other coins"
  }

  ["{fair.buyer().title} {demand}:"] + columns(rows, [])
}

pub fn pass(fair: Fair) -> Text {
  require not fair.is_dusk()
  claim result
    == if fair.is_stuck() {
      "{fair.buyer().title} can't buy or swap."
    } else {
      "{fair.buyer().title} passes."
    }

  "{fair.buyer().title} {if fair.deals().is_empty() { "can't buy or swap" } else { "passes" }}."
}

pub fn night(spent: Night) -> List<Text> {
  holder = spent.holder.title
  var lines: List<Text> = ["Night {spent.day}: the coin whispers in {holder}'s purse (-{toll})."]
  if spent.home is some(home) {
    route = if home == spent.holder { "finds it's already home" } else { "rolls home in the dark" }
    lines.push("  * It {route}, and bites {home.title} (-{bite})!")
  }

  lines
}

pub fn results(fair: Fair, player: Trader?) -> List<Text> {
  var rows: List<List<Text>> = [["", "Wares", "Curse", "Score"]]
  for trader in fair.standings() {
    points = [fair.tally(trader).won, -fair.tally(trader).lost, fair.score(trader)]
    rows.push(["  {name(trader, player)}"] + points.map(number => "{number}"))
  }

  winners = fair.leaders().map(trader => name(trader, player))
  verdict = if winners.size == 1 { "wins the fair" } else { "share the win" }
  ["=== The fair is over. ==="]
    + columns(rows, [:left, :right, :right, :right])
    + ["{winners.join(" and ")} {verdict}!"]
}

fn name(trader: Trader, player: Trader?) -> Text {
  if trader == player { "{trader.title} (you)" } else { trader.title }
}

fn columns(rows: [List<Text>], alignments: [unicode.Align]) -> List<Text> {
  lines_of(unicode.format_table(rows, alignments))
}

fn lines_of(text: Str) -> List<Text> { text.lines().map(line => "{line}") }
