// Shows how the fair stands: the purses and stalls, the record and the kept list.
import ../fair { Fair }
import ../kept { Kept }
import ../ledger { Ledger }
import ../traders { Trader }
import ./layout { columns, name, purse }

// The board shows this much of the record's end, which is more than a jump needs.
const links_on_board = 6

// Shows the traders in today's order of play, with an arrow at the one whose turn it is.
pub fn show(fair: Fair, player: Trader?, kept: Kept) -> List<Text> {
  var rows: List<List<Text>> = [["", "Score", "Purse", "Stall: price (+points)"]]
  for turn, trader in fair.order() {
    arrow = if turn == fair.turns_taken { ">" } else { " " }
    stall = fair.market.stall(trader).map(((ware, price)) => "{ware} {price} (+{ware.points})")
    rows.push([
      "{arrow} {name(trader, player)}",
      "{fair.score(trader)}",
      purse(fair.ledger.purse(trader)),
      if stall.is_empty() { "sold out" } else { stall.join(", ") },
    ])
  }

  var lines = columns(rows, [:left, :right]) + [record(fair.ledger, links_on_board)]
  if not kept.is_empty() { lines.push(keeping(kept)) }
  lines
}

pub fn keeping(kept: Kept) -> Text { "Keeping: {purse(kept.one_of_each)}" }

// Shows the last `links` owners, with brackets around the one that the coin would go back to.
pub fn record(ledger: Ledger, links: Size) -> Text {
  first = max(ledger.record.size - links, 0)
  var owners: List<Text> = if first > 0 { ["..."] } else { [] }
  for link in first..ledger.record.size {
    owner = ledger.record[link].title
    owners.push(if link == ledger.home_link() { "[{owner}]" } else { owner })
  }

  "Record: {owners.join(" > ")}*   (home: {ledger.home().title})"
}
