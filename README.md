# The Coin That Comes Back

This is a shopping game of exact change, for the terminal. You and three computer traders buy from
each other with small purses of awkward coins. One coin is cursed, and you want it in someone else's.

## Build it and play

    stet build            # writes tmp/main
    tmp/main              # play a new fair
    tmp/main --seed 1     # play fair 1, which always opens the same way
    tmp/main --easy       # play against traders who don't look ahead
    tmp/main --watch      # watch four computer traders

You are Pip. On each of 12 days, each trader may buy one ware from a rival, swap coins with a rival,
or pass. Wares score points, and money scores nothing. The best score wins, and a tie is shared.

- **To buy,** pay with any of your coins, which are 2s, 3s, 5s, 7s and 11s. The seller must make exact
  change from their own purse if they can, and chooses how. If they can't, you may try something else.
- **To swap,** hand a rival some coins, as in `swap wren 7`. They must give back the same worth if they
  can, using no value that you handed over, and they choose how. They needn't have any wares left.
- **The cursed coin,** `13*`, spends and swaps like any other, but costs its holder 2 points each night.
  Every third night it then jumps two owners back along the public record, to its *home*, and bites
  that owner for 5 points. The later owners are struck off, and in the morning the stalls are refilled.

`ways` lists every purchase and swap that would work, and `ways figs` or `ways wren` just some. A way
that may move the cursed coin ends with the home that it would then have. `hint` says what a sharp
trader would do, which is a good guess but not always best. There are also `pass`, `look`, `record`,
`keep`, `help` and `quit`.

### An example
Run `tmp/main --seed 1`. It prints its title and the rules, and then the first day goes like this. You
type the three lines that are marked. The brackets in the record show the coin's home.

    === Day 1 of 12. The coin returns on night 3. ===

                 Score  Purse      Stall: price (+points)
    > Pip (you)      0  3 7 11     twine 2 (+2), candles 5 (+3), lantern 9 (+4)
      Mab            0  2 5 7 7    eggs 6 (+2), figs 7 (+3), honey 12 (+4)
      Osric          0  7 7 7 13*  nails 6 (+2), ink 9 (+3), kettle 11 (+4)
      Wren           0  2 3 5 11   ribbon 4 (+2), dice 9 (+3), mask 8 (+4)
    Record: [Osric]*   (home: Osric)

    Your move? (buy WARE COINS, swap NAME COINS, ways, hint, pass, help)
    ways mask                                                            <- you type this
      buy mask 3 7     +4  get 2
      buy mask 11      +4  get 3
      buy mask 7 11    +4  get 2 3 5
      buy mask 3 7 11  +4  get 2 11
    Your move? (buy WARE COINS, swap NAME COINS, ways, hint, pass, help)
    buy mask 7 11                                                        <- you type this
    Pip buys Wren's mask (+4) for 8: pays 7 11 and gets 2 3 5 back.
    Mab pays 7 for your twine, and you owe 5 in change:
      1)  give 2 3  leaving you 3 5 7
      2)  give 5    leaving you 2 3 3 7
    Which change? (a number from 1 to 2)
    1                                                                    <- you type this
    Mab buys Pip's twine (+2) for 2: pays 7 and gets 2 3 back.
    Osric buys Mab's honey (+4) for 12: pays 7 13* and gets 3 5 back.
      * Osric forces the cursed coin on Mab!
    Wren buys Mab's figs (+3) for 7: pays 7 exactly.
    Night 1: the coin whispers in Mab's purse (-2).

## Finer points
**Three tricks.** *Force* the coin on someone who has already had their turn. *Strip* a purse of the
coins that the holder needs as change. When the coin is about to come home to you, overpay its holder
to *drag* it out, which moves its home only if two names follow yours in the record. A swap can do
all three, but a rival with a turn to come may swap straight back.

**Keeping coins.** Small coins let you pay exactly, so you can hang on to some, as in `keep 2 3`. When
you owe change, the ways that hand over the cursed coin are one group, and the rest are another. In
each group, the ways that hand over a kept coin are left off the menu, unless they all do. A way
that's shown names any kept coins that it takes, as in `gives up kept 7 7`.

Each `keep` replaces the last, `keep none` clears the list, and `keep` alone shows it. It works at
either prompt, though a menu that's already shown stays as it is. You can't keep the cursed coin, and
on your own turn you may still spend or swap any coin. Your rivals don't know what you keep.

**Poor stalls.** A trader is *poor* if their purse is worth less than 10 and they have a turn left. A
purchase is *plain* if the cursed coin is neither in the payment nor in any way to make its change. No
computer trader makes a plain purchase from a rival who isn't poor, when it could make a plain one from
a poor rival for at least as many points, at no higher a price. You may buy where you like.

## What's proved
These hold for each turn and each night, with purses of any size. The proofs take the table of wares,
with their sellers and points, as given. They don't say that the program never crashes, or that a fair
ends.

### Buying and swapping
- In every sale, the payment minus the change is the ware's price. The buyer held the payment and the
  seller held the change, and no other coin moves.
- A purchase scores the ware's points for its buyer alone, sells that ware out and ends the turn. The
  other wares, their prices and the day stay as they were.
- A payment that the buyer holds, and that's enough, is refused at a rival's stall for lack of change
  exactly when no combination of the seller's coins makes it. A refused sale changes nothing.
- A swap ends the turn, and changes no purse's worth, no score and no stall. Only the coins handed over
  and given back move, their givers held them, and no value is on both sides.
- A swap of coins that you hold, with a rival, is refused exactly when no combination of their other
  coins makes the sum. A refused swap changes nothing.

### The cursed coin
- No sale, swap or jump makes or loses a coin. There is always exactly one cursed coin, and the record
  ends with its holder.
- When a trade moves it, the record gains its new holder, and its home is then the one that's worked
  out for `ways`.
- On nights 3, 6, 9 and 12, and no others, it goes two owners back, or to the first if there aren't two.

### The days and nights
- Everyone starts with no points, and three or four ordinary coins worth 21. A full stall's wares of
  2, 3 and 4 points cost 2–6, 5–9 and 8–12.
- Each trader has one turn a day, in the order of their seats. Pip opens day 1, and each day opens one
  seat further round.
- A trader who passes is said to be unable to buy or swap exactly when neither is possible.
- A night takes 2 points from the holder, 5 from any owner that the coin returns to, and nothing else.
  After nights 3, 6 and 9 the stalls are full again, and other nights leave them alone.
- The winners are exactly the traders with the best score.

### Your choices
- On your turn you're asked for a move, unless you can neither buy nor swap. You're asked until you pass
  or offer a trade that the rules allow, and that's the move that's made.
- `ways` and the computer traders work from a list of every possible purchase and swap, with every way
  to make its change, and nothing else. Asking for one ware or rival picks out just those.
- The menu of change has every way in each group that spares your kept coins, or the whole group if none
  does. So you give a kept coin as change only when every way in its group takes one.
- Whatever you keep, if your change could either hand over the cursed coin or not, you're offered both.
- If the menu would have just one way, it's given without asking. Otherwise you may pick any by its
  number, and that's the change you give, even if you type `keep` first. A hint picks among those shown.
- A `keep` is never taken for a move or a choice of change, so it uses no turn and moves no coin. Keeping
  can still cost you points later, since the best way in a group may be left off.

### The computer traders
- The trade that one makes is the one that it chose, with the other trader's choice of change. It never
  chooses a trade or change that the rules forbid.
- None breaks the rule on poor stalls. If the move that it likes best would, it makes whichever of those
  poor rivals' purchases it expects the most of. Otherwise its choice stands.

## What's checked as it runs
Nobody moves after the day's last turn, and no night comes before it or after the fair's end. Each trade
that a computer trader imagines is one that the rules allow. A slip there would stop the game.

## What's only tested
Reading your commands, printing what happened, the options, and the loop that strings the turns and
nights into a fair are only tested. That includes the lines of `ways` and their order, `hint`, why an
offer was refused, and the kept coins that a way names. Picking out those coins is proved, but putting
them on the line isn't. Nor is how a computer trader judges deals and change, or when it passes.

These are tested too, and not proved:
- The prompt ignores no move that you type, and no command but `quit` leaves the fair.
- Each `keep` replaces the list, a refused one doesn't, and the list lasts through the fair.
- No deal or way to make change is listed twice.
- The opening purses differ, and any trader may be dealt any of them. Each trader gets the cursed coin
  as well about a quarter of the time, and every price comes up.
- On the fair's last turn, no computer trader misses an ending that's better for it and no better for
  any rival.

test/audit.py plays 160 fairs through the built program, keeping coins in 60 of them, and watches 20
more. It checks the turns, trades, refusals, boards, nights, results, menus and answers against books of
its own. Of a `hint`, it checks only that the move is allowed. It also checks the rule on poor stalls,
and that each watched fair takes under a second.

Run `stet prove` for the proofs, and `stet test --scripts` for the tests and the audit. To read the code,
start with src/fair.stet, which has the rules, and src/game.stet, which plays them.
