test "change is found where taking the largest coin first would miss it" {
  purse = Coins.of([:five, :three, :three])
  expect purse.ways_to_make(6) == [Coins.of([:three, :three])]
}

test "a coin can't be used twice" { expect Coins.of([:two, :seven]).ways_to_make(4).is_empty() }

test "an empty purse makes nothing but zero" {
  expect Coins.empty().ways_to_make(0) == [Coins.empty()]
  expect Coins.empty().ways_to_make(2).is_empty()
  expect Coins.empty().ways_to_make(-2).is_empty()
}

test "the cursed coin spends like any other" {
  ways = Coins.of([:two, :eleven, :cursed]).ways_to_make(13)
  expect ways == [Coins.of([:two, :eleven]), Coins.of([:cursed])]
}

type FewCoins = List<Coin> where it.size <= 8
type Amount = Int where 0 <= it <= 40

test "each way is listed once, as trying every subset shows" (coins: FewCoins, amount: Amount) {
  var expected = List<Coins>()
  for subset in 0..(1 << coins.size) {
    var chosen = List<Coin>()
    for at, coin in coins {
      if (subset >> at) & 1 == 1 { chosen.push(coin) }
    }

    if chosen.sum(coin => coin.value) == amount { expected.push_unique(Coins.of(chosen)) }
  }

  ways = Coins.of(coins).ways_to_make(amount)
  expect ways.size == expected.size and expected.all(way => ways.has(way))
}
