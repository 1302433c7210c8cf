import cli
import io
import ./game { Game }
import ./player
import ./rivals { Skill }
import ./traders

// The Coin That Comes Back: a shopping game of exact change and one cursed coin.
data Options {
  seed: u32?,   // play the fair with this number, instead of a new one
  easy: Bool,   // the computer traders don't look ahead
  watch: Bool,  // let the computer play your seat too
}

Options is cli.Cli { seed as "--seed N" }

fn main() -> u8 {
  options = cli.read<Options>("coin") catch e { return cli.report(e) }
  seed: Int = options.seed else Random.below(1_000_000)
  Console.print("THE COIN THAT COMES BACK (fair {seed})")
  skill: Skill = if options.easy { :easy } else { :sharp }
  var game = Game(seed, skill, if options.watch { none } else { traders.player })
  game.play() catch e {
    match e {
      player.Left(_) => Console.print("You slip away from the fair. The coin will wait.")
      io.Error(reason) => return io.report(2, "coin: {reason}")
    }
  }

  0
}
