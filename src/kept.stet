// The values of coin that the player wants to hang on to when they make change.
import ./coins { Coin, Coins }

// A set of ordinary coins' values.
pub type Kept { pub readonly one_of_each: Coins }
  claim every coin: Coin { @one_of_each.count(coin) <= 1 }
  claim not @one_of_each.has_curse()

pub fn Kept.nothing() -> Kept { Kept { one_of_each: Coins.empty() } }

// A value that's named twice counts once.
pub fn Kept.of(named: [Coin]) -> Kept {
  require not named.has(:cursed)
  claim every coin: Coin { result.has(coin) == named.has(coin) }

  Kept { one_of_each: Coins.of(Coin.all.filter(coin => named.has(coin))) }
}

pub fn Kept.has(self, coin: Coin) -> Bool { @one_of_each.count(coin) > 0 }

pub fn Kept.is_empty(self) -> Bool { @one_of_each.size() == 0 }

// Says whether this way to make change hands over no kept coin.
pub fn Kept.is_spared_by(self, way: Coins) -> Bool {
  claim result == every coin: Coin { not @has(coin) or way.count(coin) == 0 }

  not way.overlaps(@one_of_each)
}

// Returns the kept coins that this way to make change hands over.
pub fn Kept.given_up_by(self, way: Coins) -> Coins {
  claim every coin: Coin {
    result.count(coin) == if @has(coin) { way.count(coin) } else { 0 }
  }

  way.matching(@one_of_each)
}
