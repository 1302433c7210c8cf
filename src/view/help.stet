// The rules and the list of commands, as the player is told them.
import ../coins { Coin }
import ../fair { bite, last_day, toll }
import ./layout { lines_of }

pub fn rules() -> List<Text> {
  text = """
    You are Pip. Each day you may buy one ware from a rival, and score its points.
    The best score after {last_day} days wins. Money scores nothing.

    Pay with any of your coins. The seller must make exact change from their own
    purse if they can, and chooses how. If they can't, you may try again.

    In place of buying, you may swap coins with a rival, as in: swap wren 7. They
    must give back the same worth in other coins if they can. It scores nothing.

    The {Coin.cursed.value}* is cursed. It spends like any coin, but costs its holder {toll} points each
    night. Every third night it then jumps two owners back along the record, to
    the name in [brackets], and bites them for {bite}. Next morning the stalls refill.
    """

  lines_of(text)
}

pub fn command_list() -> List<Text> {
  text = """
    buy figs 5 3   buy the figs, paying with a 5 and a 3
    swap wren 7    hand Wren a 7, for the same worth in other coins
    ways           list every purchase and swap (or: ways figs, ways wren)
    keep 2 3       hang on to 2s and 3s when you make change, if you can
    keep none      stop keeping coins (keep alone shows what you're keeping)
    hint           ask what a sharp trader would do
    pass           neither buy nor swap today
    look           show the purses and stalls again
    record         show the coin's whole chain of owners
    quit           leave the fair
    """

  lines_of(text)
}
