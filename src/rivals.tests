import ./coins { Coin }
import ./ledger { Ledger }
import ./market { Market, Ware }

// It's Pip's turn on the first day. The purses are Pip's, Mab's, Osric's and Wren's.
fn fair_with(purses: [List<Coin>; 4], cursed: Trader, lots: [(Ware, Size)]) -> Fair {
  held = [Coins.of(purses[0]), Coins.of(purses[1]), Coins.of(purses[2]), Coins.of(purses[3])]
  Fair.new(Ledger.new(held, cursed), Market.of(lots))
}

fn Fair.wait_for(edit self, day: Int, buyer: Trader) {
  while @is_dusk() or @day < day or @buyer() != buyer {
    if @is_dusk() { _ = @spend_night() } else { @pass() }
  }
}

fn offer(ware: Ware, payment: [Coin]) -> Offer { Offer { ware, payment: Coins.of(payment) } }

test "a holder overpays to be rid of the coin" (skill: Skill) {
  price = Coin.cursed.value - 2
  fair = fair_with([[:two, :five, :eleven], [:two], [], []], :pip, [(:figs, price)])
  expect choose_offer(fair, skill)?.payment.has_curse() == true
}

test "a seller slips the coin into the change" (skill: Skill) {
  fair = fair_with([[:eleven, :seven], [:two, :seven, :eleven], [], []], :mab, [
    (:figs, 18 - Coin.cursed.value),
  ])

  deal = fair.deals().first_where(each => each.offer == offer(:figs, [:seven, :eleven]))
    else panic("Mab can change that")

  expect deal.changes.size == 2
  expect choose_change(fair, deal, skill) == Coins.of([:cursed])
}

test "a trader with nothing to buy passes" (skill: Skill) {
  expect choose_offer(fair_with([[:two], [], [], []], :mab, [(:figs, 5)]), skill) is none
}

test "a trader takes the better ware at the same price" (skill: Skill) {
  var fair = fair_with([[:five], [], [], []], :wren, [(:eggs, 5), (:honey, 5)])
  fair.wait_for(2, :pip)
  expect choose_offer(fair, skill) == offer(:honey, [:five])
}
