// Tests of swapping coins with a rival, from what's typed to what moves.
import server/scenarios { run_command }
import ./coins { Coin, Coins }
import ./fair { Fair }
import ./game { turn }
import ./helpers { fair_with, opening, swap_offer }
import ./main { with_game }
import ./market { Market }
import ./traders { Trader }
import ./transcript { farewell, replies }

test "in fair 1, a swap moves its coins and nothing else" {
  var fair = opening(1)
  fair.trade(swap_offer(:wren, [:seven]), Coins.of([:two, :five]))
  expect fair.ledger.purse(:pip) == Coins.of([:two, :three, :five, :eleven])
  expect fair.ledger.purse(:wren) == Coins.of([:three, :seven, :eleven])
  expect Trader.all.all(trader => fair.score(trader) == 0) and fair.buyer() == :mab
  expect fair.market == opening(1).market
}

test "in fairs 2 and 6, a swap that moves the cursed coin is recorded" {
  var dragged = opening(2), forced = opening(6)
  dragged.trade(swap_offer(:osric, [:five, :eleven]), Coins.of([:three, :cursed]))
  forced.trade(swap_offer(:osric, [:cursed]), Coins.of([:two, :eleven]))
  expect dragged.ledger.record == [:osric, :pip] and dragged.ledger.home() == :osric
  expect forced.ledger.record == [:pip, :osric] and forced.ledger.home() == :pip
}

test "a swap ends the turn, and changes no score or stall, though the rival has no wares" {
  var fair = fair_with([[:seven], [:two, :five], [], []], :wren, [(:ink, 7)])
  fair.trade(swap_offer(:mab, [:seven]), Coins.of([:two, :five]))
  expect Trader.all.all(trader => fair.score(trader) == 0) and fair.buyer() == :mab
  expect fair.market == Market.of([(:ink, 7)])
}

test "a swap is told, and takes the turn" with scenarios {
  with_game(() => {
    lines = replies("swap Wren 7\n")
    expect lines[0] == "Pip swaps with Wren: pays 7 and gets 2 5 back."
    expect lines[1].starts_with("Mab ")
  })
}

test "a refused or mistyped swap says why, and costs nothing" with scenarios {
  with_game(() => {
    refused =
      "swap pip 5\nswap mab 5\nswap mab 3\nswap osric 7\nswap mab 3 7 11\nswap\nswap bob 7\n"
    lines = replies(refused + "look\nbuy figs 7\n")
    expect lines[..7] == [
      "You can't swap with yourself.",
      "You don't have those coins. You have 3 7 11.",
      "Mab can't make 3 in other coins from 2 5 7 7.",
      "Osric can't make 7 in other coins from 7 7 7 13*.",
      "Mab can't make 21 in other coins from 2 5 7 7.",
      "Name a rival and the coins that you hand over, as in: swap wren 7",
      "Name a rival and the coins that you hand over, as in: swap wren 7",
    ]

    expect lines[7..] == replies("look\nbuy figs 7\n")
  })
}

test "a swap can drag the coin out, force it on a rival or strip a purse" with scenarios {
  with_game(() => {
    expect replies("swap osric 5 11\n", seed: 2)[..2] == [
      "Pip swaps with Osric: pays 5 11 and gets 3 13* back.",
      "  * The cursed coin comes out in Pip's change!",
    ]

    expect replies("swap osric 13\n", seed: 6)[..2] == [
      "Pip swaps with Osric: pays 13* and gets 2 11 back.",
      "  * Pip forces the cursed coin on Osric!",
    ]

    expect replies("swap osric 7 7 7\n", seed: 6)[..2] == [
      "Pip swaps with Osric: pays 7 7 7 and gets 2 3 5 11 back.",
      "  * That takes every coin that Osric had.",
    ]
  })
}

test "the ways list the swaps after the purchases, or those with one rival" with scenarios {
  with_game(() => {
    lines = replies("ways\n")
    expect lines[..19].all(line => line.starts_with("  buy "))
    expect lines[19..] == [
      "  swap mab 7        +0  get 2 5",
      "  swap mab 3 11     +0  get 2 5 7 or 7 7",
      "  swap osric 3 11   +0  get 7 7",
      "  swap wren 7       +0  get 2 5",
      farewell,
    ]

    expect replies("ways osric\n", seed: 2) == [
      "  swap osric 5 5   +0  get 3 7",
      "  swap osric 5 11  +0  get 3 13*  drags the coin out (home: Osric)",
      farewell,
    ]

    expect replies("ways osric\n", seed: 6)
      .has("  swap osric 13*    +0  get 2 11      curses Osric (home: Pip)")
    expect replies("swap pip\n") == ["You have no way to swap with Pip.", farewell]
  })
}

test "the opening rules and the help explain swapping" with scenarios {
  with_game(() => {
    expect run_command("--seed 1").stdout.contains("you may swap coins with a rival")
    expect replies("help\n").any(line => line.starts_with("swap wren 7 "))
  })
}

// It's Mab's turn, and she needs Pip's coins to pay for Osric's kettle tomorrow.
pub fn with_mab_to_swap(mabs: List<Coin>, price: Size) -> Fair {
  var fair = fair_with([[:two, :five, :seven, :seven], mabs, [], []], :osric, [(:kettle, price)])
  fair.pass()
  fair
}

test "the player chooses what to give back in a swap" with scenarios {
  question = "Which change? (a number from 1 to 2)"
  expect turn(with_mab_to_swap([:three, :eleven], 7), "swap mab 7\nhint\n1\n") == [
    "Mab hands you 3 11, and you owe 14 in other coins:",
    "  1)  give 2 5 7  leaving you 3 7 11",
    "  2)  give 7 7    leaving you 2 3 5 11",
    question,
    "A seller must make change when they can.",
    question,
    "Hint: give 2 5 7",  // If he kept the 2, Osric would swap the cursed coin for it and the 11.
    question,
    "Mab swaps with Pip: pays 3 11 and gets 2 5 7 back.",
  ]
}

test "the player isn't asked if there's one way to give it back" with scenarios {
  expect turn(with_mab_to_swap([:seven], 5), "")
    == ["Mab swaps with Pip: pays 7 and gets 2 5 back."]
}
