// Runs a fair from its first morning to its last night, and tells what happens.
import random { Rng }
import ./fair { Deal, Fair }
import ./rivals { Skill }
import ./setup
import ./view

pub type Game { fair: Fair, rng: Rng, skill: Skill }

pub fn Game.new(seed: Int, skill: Skill) -> Game {
  var rng = random.new(seed)
  fair = setup.open_fair(edit rng)
  Game { fair, rng, skill }
}

pub fn Game.play(edit self) {
  while not @fair.is_over { @play_day() }
  print([""] + view.results(@fair, none))
}

fn Game.play_day(edit self) {
  print(["", view.dawn(@fair)] + view.board(@fair, none))
  while not @fair.is_dusk() { @play_turn() }
  print(view.night(setup.next_morning(edit @fair, edit @rng)))
}

fn Game.play_turn(edit self) {
  deal = rivals.choose_deal(@fair, @skill) else {
    Console.print(view.pass(@fair))
    @fair.pass()
    return
  }

  change = rivals.choose_change(@fair, deal, @skill)
  story = view.sale(@fair, deal.offer, change)
  @fair.buy(deal.offer, change) catch _ { panic("a deal can't be refused") }
  print(story)
}

fn print(lines: [Text]) {
  for line in lines { Console.print(line) }
}
