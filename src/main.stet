import cli
import ./game { Game }

// The Coin That Comes Back: a shopping game of exact change and one cursed coin.
data Options {
  seed: u32?,  // play the fair with this number, instead of a new one
  easy: Bool,  // the computer traders don't look ahead
}

Options is cli.Cli { seed as "--seed N" }

fn main() -> u8 {
  options = cli.read<Options>("coin") catch e { return cli.report(e) }
  seed: Int = options.seed else Random.below(1_000_000)
  Console.print("THE COIN THAT COMES BACK (fair {seed})")
  var game = Game(seed, if options.easy { :easy } else { :sharp })
  game.play()
  0
}
