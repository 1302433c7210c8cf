// Shows the player what they could do, and why they can't do what they asked.
import ../fair { Aim, Deal, Fair, Offer }
import ../ledger { Ledger, Refusal, Tender }
import ../menu { Menu }
import ../traders { Trader }
import ../ways
import ./layout { columns, purse }

// Lists the payments that would work for one ware or one rival, or for all if none is named.
pub fn list_of_ways(fair: Fair, only: Aim?) -> List<Text> {
  require not fair.is_dusk()

  deals = ways.list(fair, only)
  if deals.is_empty() {
    wish = if only is some(:swap(rival)) { "swap with {rival.title}" } else { "buy that" }
    return ["You have no way to {wish}."]
  }

  columns(deals.map(deal => way(deal, fair.ledger.next_home())), [])
}

// `home` is where the record would point if the deal moved the cursed coin.
fn way(deal: Deal, home: Trader) -> List<Text> {
  Deal { offer, changes } = deal
  back = changes.map(change => purse(change)).join(" or ")
  var row: List<Text> = [
    "  {command(offer)}",
    "+{offer.points()}",
    if changes[0].size() == 0 { "exact" } else { "get {back}" },
  ]

  match deal.curse_fate() {
    :stays => {}
    :forced => row.push("curses {offer.seller().title} (home: {home.title})")
    :dragged => row.push("drags the coin out (home: {home.title})")
    :risked => row.push("risks the coin (home: {home.title})")
  }

  row
}

pub fn hint(best: Deal?) -> Text {
  "Hint: {if best is some(deal) { command(deal.offer) } else { "pass" }}"
}

fn command(offer: Offer) -> Text {
  match offer.aim {
    :buy(ware) => "buy {ware} {purse(offer.payment)}"
    :swap(rival) => "swap {rival} {purse(offer.payment)}"
  }
}

pub fn refusal(ledger: Ledger, tender: Tender, reason: Refusal) -> Text {
  paid = tender.payment.value()
  is_swap = tender.terms == :swap
  match reason {
    :same_trader if is_swap => "You can't swap with yourself."
    :same_trader => "You can't buy from your own stall."
    :coins_not_held => "You don't have those coins. You have {purse(ledger.purse(tender.buyer))}."
    :too_little => "That comes to {paid}, and the price is {tender.price()}."
    :no_change => "{tender.seller.title} can't make {paid - tender.price()} "
      + "in {if is_swap { "other coins" } else { "change" }} "
      + "from {purse(ledger.purse(tender.seller))}."
    :wrong_change => "That isn't the right change."
  }
}

// Lists the ways in which the player can make change, what each would leave them, and any kept
// coins that it would take.
pub fn change_menu(fair: Fair, menu: Menu) -> List<Text> {
  require not fair.is_dusk()

  Offer { aim, payment } = menu.offer
  var rows = List<List<Text>>()
  for index, change in menu.ways {
    left = fair.ledger.purse(menu.offer.seller()).minus(change).plus(payment)
    var row: List<Text> = ["  {index + 1})", "give {purse(change)}", "leaving you {purse(left)}"]
    given_up = menu.kept.given_up_by(change)
    if given_up.size() > 0 { row.push("gives up kept {purse(given_up)}") }
    rows.push(row)
  }

  owed = menu.ways[0].value()
  demand = match aim {
    :buy(ware) => "pays {purse(payment)} for your {ware}, and you owe {owed} in change"
    :swap(_) => "hands you {purse(payment)}, and you owe {owed} in other coins"
  }

  ["{fair.buyer().title} {demand}:"] + columns(rows, [])
}
