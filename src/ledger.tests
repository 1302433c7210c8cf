// Pip has the cursed coin as well.
fn sample() -> Ledger {
  purses = [
    Coins.of([:three, :five, :eleven]),
    Coins.of([:two, :three, :five]),
    Coins.of([:seven, :eleven]),
    Coins.of([:three]),
  ]

  Ledger.new(purses, :pip)
}

fn tender(buyer: Trader, seller: Trader, price: Size, payment: [Coin]) -> Tender {
  Tender { buyer, seller, terms: :sale(price), payment: Coins.of(payment) }
}

fn swap_tender(buyer: Trader, seller: Trader, payment: [Coin]) -> Tender {
  Tender { buyer, seller, terms: :swap, payment: Coins.of(payment) }
}

test "each bad payment is refused for its own reason" {
  ledger = sample()
  expect ledger.change_choices(tender(:pip, :pip, 5, [:five])) fails :same_trader
  expect ledger.change_choices(tender(:pip, :mab, 4, [:three, :three])) fails :coins_not_held
  expect ledger.change_choices(tender(:pip, :mab, 6, [:five])) fails :too_little
  expect ledger.change_choices(tender(:pip, :mab, 4, [:five])) fails :no_change
}

test "the payment can't be handed back as change" {
  expect sample().change_choices(tender(:pip, :osric, 5, [:five, :cursed])) fails :no_change
}

test "the seller may choose among the ways to make change" {
  choices = sample().change_choices(tender(:pip, :mab, 6, [:eleven]))
  expect choices == [Coins.of([:two, :three]), Coins.of([:five])]
}

test "change that's short, or isn't the seller's, is refused" {
  var ledger = sample()
  expect ledger.trade(tender(:pip, :mab, 4, [:eleven]), Coins.of([:five])) fails :wrong_change
  expect ledger.trade(tender(:pip, :mab, 4, [:eleven]), Coins.of([:seven])) fails :wrong_change
  expect ledger == sample()
}

test "an overpayment strips a purse" {
  var ledger = sample()
  ledger.trade(tender(:pip, :mab, 1, [:eleven]), Coins.of([:two, :three, :five]))
  expect ledger.purse(:mab) == Coins.of([:eleven]) and ledger.record == [:pip]
}

test "an overpayment drags the cursed coin out" {
  var ledger = sample()
  offer = tender(:osric, :pip, 5, [:seven, :eleven])
  expect ledger.change_choices(offer) == [Coins.of([:cursed])]
  ledger.trade(offer, Coins.of([:cursed]))
  expect ledger.record == [:pip, :osric]
}

test "the coin jumps back two owners, and never past the first" {
  var ledger = sample()
  ledger.trade(tender(:pip, :mab, 13, [:cursed]), Coins.empty())
  ledger.trade(tender(:mab, :osric, 13, [:cursed]), Coins.empty())
  ledger.trade(tender(:osric, :wren, 13, [:cursed]), Coins.empty())
  expect ledger.record == [:pip, :mab, :osric, :wren]

  ledger.send_home()
  expect ledger.record == [:pip, :mab] and ledger.purse(:mab).has_curse()
  for _ in 0..2 {
    ledger.send_home()
    expect ledger.record == [:pip] and ledger == sample()
  }
}

test "a bad swap is refused for the first reason that applies" {
  ledger = sample()
  expect ledger.change_choices(swap_tender(:pip, :pip, [:seven])) fails :same_trader
  expect ledger.change_choices(swap_tender(:pip, :wren, [:seven])) fails :coins_not_held
  expect ledger.change_choices(swap_tender(:pip, :mab, [])) fails :too_little
  expect ledger.change_choices(swap_tender(:pip, :mab, [:eleven])) fails :no_change
}

test "a swap gives back the same worth, and no value that was handed over" {
  var ledger = sample()
  five = swap_tender(:pip, :mab, [:five])
  expect ledger.change_choices(five) == [Coins.of([:two, :three])]
  expect ledger.change_choices(swap_tender(:pip, :wren, [:three])) fails :no_change
  expect ledger.trade(five, Coins.of(each([Coin.five], [Coin.three]))) fails :wrong_change
  expect ledger == sample()

  ledger.trade(five, Coins.of([:two, :three]))
  expect ledger.purse(:pip) == Coins.of([:two, :three, :three, :eleven, :cursed])
  expect ledger.purse(:mab) == Coins.of([:five, :five]) and ledger.record == [:pip]
}

test "a swap moves the cursed coin either way" {
  var ledger = sample()
  ledger.trade(swap_tender(:pip, :osric, [:five, :cursed]), Coins.of([:seven, :eleven]))
  ledger.trade(swap_tender(:pip, :osric, [:seven, :eleven]), Coins.of([:five, :cursed]))
  expect ledger.record == [:pip, :osric, :pip] and ledger.purse(:pip) == sample().purse(:pip)
}
