// Asks the player for their moves. Nothing here can change the fair.
import io
import system
import ./coins { Coins }
import ./commands { Command }
import ./fair { Deal, Fair, Offer, SoldOut }
import ./kept { Kept }
import ./ledger { Refusal }
import ./menu { Menu }
import ./rivals
import ./traders { player }
import ./view/board
import ./view/choices
import ./view/help
import ./view/layout

// The player typed quit, or their input ended.
pub type Left {}

// Returns the deal that the player makes, or none if they pass.
pub fn choose_deal(fair: Fair, edit kept: Kept) -> Deal? {
  require not fair.is_dusk()

  // Nothing is bought or swapped but what the player last asked for.
  claim if succeeds and result is some(deal) {
    fair.is_deal(deal) and last ask returned command and command == :offer(deal.offer)
  }

  // The turn is never given up for them, unless there's nothing that they could buy or swap.
  claim if succeeds and result is none { fair.is_stuck() or last ask returned :pass }
  claim if fair.is_stuck() { succeeds and ask never called }

  // They're only asked again if they haven't passed, and no offer so far could have been accepted.
  claim before ask(_, _, _) {
    every ask returned command {
      if command is :offer(offer) {
        every change: Coins { not fair.can_trade(offer, change) }
      } else {
        command != :pass
      }
    }
  }

  // No move of theirs ends the game. Only leaving at the prompt does.
  claim if fails { ask failed _ }

  if fair.deals().is_empty() { return none }
  prompt = "Your move? (buy WARE COINS, swap NAME COINS, ways, hint, pass, help)"
  loop {
    match ask(fair, edit kept, prompt) {
      :offer(offer) => if propose(fair, offer) is some(deal) { return deal }
      :pass => return none
      :ways(only) => layout.print(choices.list_of_ways(fair, only))
      :hint => Console.print(choices.hint(rivals.choose_deal(fair, :sharp)))
      else => Console.print("Nobody is waiting for change.")
    }
  }
}

// Returns the deal, or says why the offer is refused.
fn propose(fair: Fair, offer: Offer) -> Deal? {
  require not fair.is_dusk()
  claim match result {
    some(deal) => deal.offer == offer and fair.is_deal(deal)
    none => every change: Coins { not fair.can_trade(offer, change) }
  }

  tender = fair.tender(offer) catch SoldOut { ware } {
    Console.print("{ware.seller.title} has sold out of {ware}.")
    return none
  }

  changes = fair.ledger.change_choices(tender) catch Refusal(reason) {
    Console.print(choices.refusal(fair.ledger, tender, reason))
    return none
  }

  Deal { offer, changes }
}

// Returns the change that the player gives as a seller. They're only asked if there's a choice.
pub fn choose_change(fair: Fair, deal: Deal, edit kept: Kept) -> Coins {
  require not fair.is_dusk()
  claim if succeeds { deal.changes.has(result) }

  // A kept coin is only handed over if no way that does the same with the cursed coin spares them.
  claim if succeeds and not (old kept).is_spared_by(result) {
    every change in deal.changes {
      if change.has_curse() == result.has_curse() { not (old kept).is_spared_by(change) }
    }
  }

  // The menu goes by what was kept when the change fell due, whatever is typed at its prompt.
  spec ways = Menu.of(deal, old kept).ways
  claim before choices.change_menu(_, shown) {
    shown.offer == deal.offer and shown.ways == ways and shown.kept == old kept
  }

  claim if succeeds {
    choices.change_menu.calls.size == if ways.size == 1 { 0 } else { 1 }
  }

  claim if succeeds and ways.size > 1 {
    last ask returned :pick(number) and ways.get(number - 1) == result
  }

  // If the change could either hand over the cursed coin or not, they're offered both.
  claim if is_curse_optional(deal.changes) {
    choices.change_menu called
      and every choices.change_menu(_, shown) returned _ { is_curse_optional(shown.ways) }
  }

  // A hint picks among the ways that are shown.
  claim before rivals.choose_change(_, _, shown, _) { shown == ways }

  // Every way on the menu can be picked, at the first try.
  claim before ask(_, _, _) {
    ways.size != 1 and every ask returned command {
      if command is :pick(number) { ways.get(number - 1) is none }
    }
  }

  claim if fails { ask failed _ }

  menu = Menu.of(deal, kept)
  if menu.ways is [only] { return only }
  layout.print(choices.change_menu(fair, menu))
  loop {
    match ask(fair, edit kept, "Which change? (a number from 1 to {menu.ways.size})") {
      :pick(number) if 1 <= number <= menu.ways.size => return menu.ways[number - 1]
      :hint => {
        best = rivals.choose_change(fair, menu.offer, menu.ways, :sharp)
        Console.print("Hint: give {layout.purse(best)}")
      }
      else => Console.print("A seller must make change when they can.")
    }
  }
}

spec fn is_curse_optional(ways: [Coins]) -> Bool {
  ways.any(way => way.has_curse()) and ways.any(way => not way.has_curse())
}

// Answers the commands that mean the same at every prompt, until another is typed, and returns
// that.
fn ask(fair: Fair, edit kept: Kept, prompt: Str) -> Command {
  // A keep is never taken for a move or a choice of change.
  claim if succeeds {
    result is not :keep(_) | :show_kept
      and last commands.parse returned command
      and command == result
  }

  loop {
    Console.print(prompt)
    line = (io.read_stdin_line(system.no_limit) else fail Left {}).utf8_lossy()
    if line.is_blank() { continue }
    command = commands.parse(line) catch mistake {
      Console.print(mistake.message)
      continue
    }

    match command {
      :keep(list) => {
        kept = list
        Console.print(board.keeping(kept))
      }
      :show_kept => Console.print(board.keeping(kept))
      :look => layout.print(board.show(fair, player, kept))
      :record => Console.print(board.record(fair.ledger, fair.ledger.record.size))
      :help => layout.print(help.rules() + [""] + help.command_list())
      :quit => fail Left {}
      :offer(_) | :pass | :pick(_) | :ways(_) | :hint => return command
    }
  }
}
