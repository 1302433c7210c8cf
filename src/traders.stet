// The four traders, in the order that they sit around the square.

pub table Trader | title: Str {
  pip            | "Pip"
  mab            | "Mab"
  osric          | "Osric"
  wren           | "Wren"
}

pub const trader_count = 4

// The trader whose moves the player makes, unless they only watch.
pub const player: Trader = :pip
