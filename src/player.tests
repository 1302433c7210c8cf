import ./coins { Coin }

test "each group of ways is cut by itself, and what's left keeps its order" {
  ways = [
    Coins.of([:two, :five, :eleven]),
    Coins.of([:two, :three, :cursed]),
    Coins.of([:five, :cursed]),
    Coins.of([:seven, :eleven]),
  ]

  offer = Offer { aim: :buy(:twine), payment: Coins.of([:seven, :seven, :seven]) }
  deal = Deal { offer, changes: copy ways[..] }
  expect menu_of(deal, Coins.of([:two])).changes == [ways[2], ways[3]]
  expect menu_of(deal, Coins.of([:five])).changes == [ways[1], ways[3]]
  expect menu_of(deal, Coins.of([:two, :five])).changes == [ways[1], ways[2], ways[3]]
  expect menu_of(deal, Coins.of([:three, :eleven])).changes == [ways[0], ways[2], ways[3]]
  expect menu_of(deal, Coins.of([:three, :five, :seven])) == deal
}
