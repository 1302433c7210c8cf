// Coins, handfuls of them, and the ways to make an amount.

pub table Coin | value: Int {
  two          | 2
  three        | 3
  five         | 5
  seven        | 7
  eleven       | 11
  cursed       | 13
}

const kinds = 6

// A purse, a payment or some change. Coins of one kind are interchangeable, so it only counts them.
pub type Coins { counts: [Size; kinds] }

pub fn Coins.empty() -> Coins { Coins { counts: [0; kinds] } }

pub fn Coins.of(coins: [Coin]) -> Coins {
  claim every coin: Coin { result.count(coin) == coins.count(each => each == coin) }

  var handful = Coins.empty()
  for coin in coins { handful.counts[Int(coin)] += 1 }
  handful
}

pub fn Coins.count(self, coin: Coin) -> Size { @counts[Int(coin)] }

pub fn Coins.has_curse(self) -> Bool { @count(:cursed) > 0 }

pub fn Coins.size(self) -> Int {
  claim result
    == @count(:two)
      + @count(:three)
      + @count(:five)
      + @count(:seven)
      + @count(:eleven)
      + @count(:cursed)

  @counts.sum()
}

pub fn Coins.value(self) -> Int {
  claim result
    == 2 * @count(:two)
      + 3 * @count(:three)
      + 5 * @count(:five)
      + 7 * @count(:seven)
      + 11 * @count(:eleven)
      + 13 * @count(:cursed)

  Coin.all.sum(coin => coin.value * @count(coin))
}

// Says whether all of `part` could be taken out of these coins.
pub fn Coins.covers(self, part: Coins) -> Bool {
  claim result == every coin: Coin { part.count(coin) <= @count(coin) }

  Coin.all.all(coin => part.count(coin) <= @count(coin))
}

// Says whether some value of coin is found both here and in `other`.
pub fn Coins.overlaps(self, other: Coins) -> Bool {
  claim result == any coin: Coin { @count(coin) > 0 and other.count(coin) > 0 }

  Coin.all.any(coin => @count(coin) > 0 and other.count(coin) > 0)
}

// Returns all of these coins whose value is also found in `other`.
pub fn Coins.matching(self, other: Coins) -> Coins {
  claim every coin: Coin {
    result.count(coin) == if other.count(coin) > 0 { @count(coin) } else { 0 }
  }

  var found = self
  for kind in 0..kinds {
    if other.counts[kind] == 0 { found.counts[kind] = 0 }
  }

  found
}

pub fn Coins.plus(self, more: Coins) -> Coins {
  claim every coin: Coin { result.count(coin) == @count(coin) + more.count(coin) }

  var total = self
  for kind in 0..kinds { total.counts[kind] += more.counts[kind] }
  total
}

pub fn Coins.minus(self, part: Coins) -> Coins {
  require @covers(part)
  claim every coin: Coin { result.count(coin) == @count(coin) - part.count(coin) }

  var rest = self
  for kind in 0..kinds { rest.counts[kind] -= part.counts[kind] }
  rest
}

// Returns every handful that could be taken out of these coins, including the empty one.
pub fn Coins.handfuls(self) -> List<Coins> {
  claim every part: Coins { result.has(part) == @covers(part) }

  var found: List<Coins> = [Coins.empty()]
  for kind in 0..kinds {
    invariant every part: Coins {
      found.has(part) == every k in 0..kinds {
        part.counts[k] <= if k < kind { @counts[k] } else { 0 }
      }
    }

    found = with_each_count(found, kind, @counts[kind])
  }

  found
}

// Returns each of the handfuls with each number of one more kind of coin, from none up to `most`.
fn with_each_count(handfuls: [Coins], kind: Int, most: Size) -> List<Coins> {
  require 0 <= kind < kinds
  proved require every handful in handfuls { handful.counts[kind] == 0 }
  claim every part: Coins {
    result.has(part) == (part.counts[kind] <= most and handfuls.has(part.with_count(kind, 0)))
  }

  var found = List<Coins>()
  for count in 0..most + 1 {
    for at, handful in handfuls {
      invariant every part: Coins {
        found.has(part)
          == ((part.counts[kind] < count and handfuls.has(part.with_count(kind, 0)))
            or (part.counts[kind] == count and handfuls[..at].has(part.with_count(kind, 0))))
      }

      found.push(handful.with_count(kind, count))
    }
  }

  found
}

fn Coins.with_count(self, kind: Int, count: Size) -> Coins {
  require 0 <= kind < kinds

  var changed = self
  changed.counts[kind] = count
  changed
}

// Returns every handful of these coins that's worth exactly `amount`.
pub fn Coins.ways_to_make(self, amount: Int) -> List<Coins> {
  claim every part: Coins {
    result.has(part) == (@covers(part) and part.value() == amount)
  }

  @handfuls().filter(part => part.value() == amount)
}

// A purse's handfuls, grouped by their worth, for making change from it many times over.
pub type Till { by_worth: Map<Int, List<Coins>> }

pub fn Till.of(purse: Coins) -> Till {
  claim result.is_of(purse)

  Till { by_worth: purse.handfuls().group_by(part => part.value()) }
}

// Says whether the till has every handful of the purse under its worth, and nothing else.
pub spec fn Till.is_of(self, purse: Coins) -> Bool {
  every amount: Int, part: Coins {
    (@by_worth.get(amount) is some(ways) and ways.has(part))
      == (purse.covers(part) and part.value() == amount)
  }
}

// Returns every handful of the purse that's worth exactly `amount`, without searching it again.
pub fn Till.ways_to_make(self, amount: Int) -> List<Coins> { @by_worth.get(amount) else [] }
