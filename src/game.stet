// Runs a fair from its first morning to its last night, and tells what happens.
import random { Rng }
import ./fair { Fair }
import ./kept { Kept }
import ./player
import ./poor
import ./rivals { Skill }
import ./setup
import ./traders { Trader }
import ./view/board
import ./view/help
import ./view/layout
import ./view/news

pub type Game {
  fair: Fair,
  rng: Rng,
  skill: Skill,
  player: Trader?,  // none if the player only watches
  kept: Kept = Kept.nothing(),
}

pub fn Game.new(seed: Int, skill: Skill, player: Trader?) -> Game {
  var rng = random.new(seed)
  fair = setup.open_fair(edit rng)
  Game { fair, rng, skill, player }
}

pub fn Game.play(edit self) {
  if @player is not none { layout.print([""] + help.rules()) }
  while not @fair.is_over { @play_day() }
  layout.print([""] + news.results(@fair, @player))
}

fn Game.play_day(edit self) {
  layout.print(["", news.dawn(@fair)])
  while not @fair.is_dusk() {
    // The board is shown once a day, when it's of most use.
    if @fair.buyer() == (@player else @fair.order()[0]) {
      layout.print([""] + board.show(@fair, @player, @kept) + [""])
    }

    @play_turn()
  }

  layout.print(news.night(setup.next_morning(edit @fair, edit @rng)))
}

fn Game.play_turn(edit self) {
  require not @fair.is_dusk()

  // Whoever chose it, the trade that's told of is one that the rules allow, and is the one that's
  // made.
  claim before news.trade(fair, offer, change) {
    fair == old @fair and fair.can_trade(offer, change)
  }

  claim every news.trade(fair, offer, change) returned _ {
    @fair.ledger.is_after_trade(fair.ledger, fair.tender(offer), change)
  }

  claim if news.trade never called { @fair.ledger == old @fair.ledger }

  // The player's own moves are left to them.
  claim player.choose_deal called == (old @fair.buyer() == old @player)
  claim if succeeds {
    after player.choose_deal(_, _) returned some(_) { news.trade called }
  }

  claim before news.trade(fair, offer, _) {
    if fair.buyer() == old @player {
      last player.choose_deal returned some(deal) and deal.offer == offer
    }
  }

  claim before news.trade(_, offer, change) {
    if offer.seller() == old @player {
      last player.choose_change returned given and given == change
    }
  }

  // They only make change when they're the seller, and their menu is drawn from every way.
  claim before player.choose_change(fair, deal, _) {
    fair == old @fair and fair.is_deal(deal) and deal.offer.seller() == old @player
  }

  claim before player.choose_change(_, _, kept) { kept == old @kept }

  claim if fails { player.choose_deal failed _ or player.choose_change failed _ }

  // The computer's moves are its own too, and are chosen with the skill that the game was given.
  claim before news.trade(fair, offer, _) {
    if fair.buyer() != old @player {
      last rivals.choose_deal(_, skill) returned some(deal)
        and skill == old @skill
        and deal.offer == offer
    }
  }

  claim before news.trade(_, offer, change) {
    if offer.seller() != old @player {
      last rivals.choose_change(_, _, _, skill) returned given
        and skill == old @skill
        and given == change
    }
  }

  // No computer trader passes over a poor rival's stall for one that's no better.
  claim before news.trade(fair, offer, _) {
    fair.buyer() == old @player or not poor.shuts_out_poor(fair, offer)
  }

  // Just one turn is taken, and a player who leaves has changed nothing.
  claim if succeeds {
    @fair.day == old @fair.day and @fair.turns_taken == old @fair.turns_taken + 1
  } else {
    @fair == old @fair
  }

  chosen = if @fair.buyer() == @player {
    player.choose_deal(@fair, edit @kept)
  } else {
    rivals.choose_deal(@fair, @skill)
  }

  deal = chosen else {
    Console.print(news.pass(@fair))
    @fair.pass()
    return
  }

  change = if deal.offer.seller() == @player {
    player.choose_change(@fair, deal, edit @kept)
  } else {
    rivals.choose_change(@fair, deal.offer, deal.changes, @skill)
  }

  story = news.trade(@fair, deal.offer, change)
  @fair.trade(deal.offer, change) catch _ { panic("a deal can't be refused") }
  layout.print(story)
}
