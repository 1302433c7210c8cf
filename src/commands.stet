// Reads what the player types.
import ./coins { Coin, Coins }
import ./fair { Aim, Offer }
import ./kept { Kept }
import ./market { Ware }
import ./traders { Trader }

pub type Command =
  | offer(Offer)
  | pass
  | pick(Int)  // one of the numbered ways to make change
  | ways(Aim?)
  | keep(Kept)  // replaces the list
  | show_kept
  | hint
  | look
  | record
  | help
  | quit

pub table Mistake | message: Str {
  unknown_command | "That isn't a command. Type help to list them."
  unknown_ware    | "No stall sells that. Name a ware and your coins, as in: buy figs 5 3"
  unknown_rival   | "Name a rival and the coins that you hand over, as in: swap wren 7"
  unknown_coin    | "The coins are 2, 3, 5, 7, 11 and the cursed 13. Put spaces between them."
  no_payment      | "Name the coins that you pay with, as in: buy figs 5 3"
  keeps_curse     | "Nobody keeps the cursed coin."
}

pub fn parse(line: Str) -> Command {
  lower = line.lower_ascii()
  words = lower.words().list()
  match words {
    ["ways"] => :ways(none)
    ["ways", name] if Trader.from_name(name) is some(rival) => :ways(Aim.swap(rival))
    ["ways", ware] | ["buy", ware] => :ways(Aim.buy(parse_ware(ware)))
    ["buy", ware, ..] => :offer(parse_offer(:buy(parse_ware(ware)), words[2..]))
    ["buy"] => fail Mistake.no_payment
    ["swap", rival] => :ways(Aim.swap(parse_rival(rival)))
    ["swap", rival, ..] => :offer(parse_offer(:swap(parse_rival(rival)), words[2..]))
    ["swap"] => fail Mistake.unknown_rival
    ["keep"] => :show_kept
    ["keep", "none"] => :keep(Kept.nothing())
    ["keep", ..] => :keep(parse_kept(words[1..]))
    ["pass"] => :pass
    ["hint"] => :hint
    ["look"] => :look
    ["record"] => :record
    ["help"] | ["rules"] | ["?"] => :help
    ["quit"] => :quit
    [word] => :pick(word.to_int() else fail Mistake.unknown_command)
    else => fail Mistake.unknown_command
  }
}

fn parse_offer(aim: Aim, faces: [Str]) -> Offer {
  Offer { aim, payment: Coins.of(faces.map(face => parse_coin(face))) }
}

fn parse_kept(faces: [Str]) -> Kept {
  named = faces.map(face => parse_coin(face))
  if named.has(:cursed) { fail Mistake.keeps_curse }
  Kept.of(named)
}

fn parse_ware(name: Str) -> Ware { Ware.from_name(name) else fail Mistake.unknown_ware }

fn parse_rival(name: Str) -> Trader { Trader.from_name(name) else fail Mistake.unknown_rival }

// The cursed coin is shown with a star, which the player needn't type.
fn parse_coin(face: Str) -> Coin {
  if face == "{Coin.cursed.value}*" { return :cursed }
  Coin.all.first_where(coin => face == "{coin.value}") else fail Mistake.unknown_coin
}
