// Writes coins, names and tables. The modules in this folder word what the game prints, and decide
// nothing.
import unicode
import ../coins { Coin, Coins }
import ../traders { Trader }

pub fn print(lines: [Text]) {
  for line in lines { Console.print(line) }
}

// Shows coins by their values, with a star on the cursed one.
pub fn purse(coins: Coins) -> Text {
  var faces = List<Text>()
  for coin in Coin.all {
    faces.grow_by(coins.count(coin), if coin == :cursed { "{coin.value}*" } else { "{coin.value}" })
  }

  if faces.is_empty() { "nothing" } else { faces.join(" ") }
}

internal fn name(trader: Trader, player: Trader?) -> Text {
  if trader == player { "{trader.title} (you)" } else { trader.title }
}

internal fn columns(rows: [List<Text>], alignments: [unicode.Align]) -> List<Text> {
  lines_of(unicode.format_table(rows, alignments))
}

internal fn lines_of(text: Str) -> List<Text> { text.lines().map(line => "{line}") }
