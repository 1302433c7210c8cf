# The Coin That Comes Back

A shopping game of exact change, for the terminal. You and three computer traders buy from each
other with small purses of awkward coins. One coin is cursed, and you want it in someone else's.

    stet build            # writes tmp/main
    tmp/main              # play a new fair
    tmp/main --seed 1     # play the same fair again
    tmp/main --easy       # against traders who don't look ahead
    tmp/main --watch      # watch four computer traders

## How to play
You are Pip. On each of 12 days, each trader may buy one ware from a rival and score its points,
or else swap coins with one. The best score wins. Money scores nothing.

- Pay with any of your coins: 2s, 3s, 5s, 7s and 11s. The seller must make exact change from their
  own purse if they can, and chooses how. If they can't, you may try something else.
- In a swap, you hand a rival some coins. They must give back the same worth from their own purse if
  they can, using no value that you handed over, and they choose how. It takes your turn and scores
  nothing, and they needn't have any wares left. Rivals swap with you on the same terms.
- The cursed coin, `13*`, spends and swaps like any other, and costs its holder 2 points each night.
- Every third night it then jumps two owners back along the public record, and bites that owner for
  5 points. Those two owners are struck off the record, and in the morning the stalls are refilled.

Fair 1 opens like this. The brackets in the record mark where the coin would go home to.

                 Score  Purse      Stall: price (+points)
    > Pip (you)      0  3 7 11     twine 2 (+2), candles 5 (+3), lantern 9 (+4)
      Mab            0  2 5 7 7    eggs 6 (+2), figs 7 (+3), honey 12 (+4)
      Osric          0  7 7 7 13*  nails 6 (+2), ink 9 (+3), kettle 11 (+4)
      Wren           0  2 3 5 11   ribbon 4 (+2), dice 9 (+3), mask 8 (+4)
    Record: [Osric]*   (home: Osric)

Type `buy mask 7 11` to pay 18 for the mask, which strips Wren of her 2, 3 and 5. Or type
`swap wren 7` to change your 7 for her 2 and 5. `ways` lists every purchase and swap that would work,
and `ways figs` or `ways wren` just some of them. A line that may move the cursed coin ends with the
home that it would then have. `hint` says what a sharp trader would do, which is a good guess, and not
always the best move. There are also `pass`, `look`, `record`, `help` and `quit`.

Small coins are what let you pay exactly, so you can say which to hang on to, as in `keep 2 3`. When
you owe change, for a sale or a swap, the ways that hand over the cursed coin are one group, and the
other ways another. Within each group, the ways that hand over a kept coin are left off the menu,
unless they all do. So `keep` never decides who gets the cursed coin. What's left keeps its order and
is numbered from 1, and if it's just one way, that's given without asking. A way on the menu that
hands over kept coins ends by naming them, smallest first, as in `gives up kept 7 7`.

Each `keep` replaces the last, `keep none` clears the list, and `keep` alone shows it, as the board
does. It works at either prompt and costs no turn, though a menu that's already shown stays as it is.
You can't keep the cursed coin, and on your own turn you may still spend or swap any coin. Your rivals
don't know what you keep.

The computer traders favor a poor stall. A trader is *poor* if their purse is worth less than 10 and
they have a turn left in the fair. A purchase is *plain* if the cursed coin is neither in the payment
nor in any way to make its change. A computer trader, easy or sharp, never makes a plain purchase from
a rival who isn't poor, when it could make a plain one from a poor rival for at least as many points,
at no higher a price. It makes whichever of those it judges best instead. You may buy where you like.

Three tricks are worth knowing. *Force* the coin on someone who has already had their turn. *Strip*
a purse of the coins that the holder needs as change. And when the coin is about to come home to
you, overpay its holder to *drag* it out, so that it goes home to someone else. That only works if
two names follow yours in the record: with just one, its home is still you. A swap can do all
three, but a rival with a turn to come may swap straight back.

## What's proved
These hold for purses of any size. They're proved of each turn and each night. Reading what you type,
printing what happens, and stringing the turns and nights into a fair are only tested.

- In every sale, the payment minus the change is the ware's price. The buyer held the payment and
  the seller held the change, and no other coin moves.
- A payment that the buyer holds, and that's enough, is refused at a rival's stall for lack of change
  exactly when no combination of the seller's coins makes it. A refused sale changes nothing.
- A swap ends the turn, and leaves every purse's worth, every score and every stall as it was. Only
  the coins handed over and given back move, their givers held them, and no value is on both sides.
- A swap of coins that you hold, with a rival, is refused exactly when no combination of their other
  coins makes the sum. A refused swap changes nothing.
- `ways` and the computer traders work from a list of every possible purchase and swap, with every
  way to make its change, and nothing else. Asking for one ware or rival picks out just those.
- A trader who passes is said to be unable to buy or swap exactly when neither is possible.
- On your turn you're asked for a move, unless you can neither buy nor swap. You're then asked until
  you pass or offer a trade that the rules allow, and that's the move that's made.
- When you owe change, the menu has every way in each group that spares your kept coins, or the whole
  group if none does. So you give a kept coin as change only when every way in its group takes one.
- Whatever you keep, if your change could either hand over the cursed coin or not, you're offered both.
- If the menu would have just one way, it's given without asking. Otherwise you may pick any by its
  number, and that's the change you give, even if you type `keep` first. A hint picks among the ways
  on the menu.
- A `keep` is never taken for a move or a choice of change, so typing it uses no turn and moves no
  coin. Keeping can still cost you points later, since the best way in a group may be left off.
- The sale or swap that a computer trader makes is the one that it chose, with the other trader's
  choice of change. It never chooses a trade or change that the rules forbid.
- No computer trader makes a plain purchase from a rival who isn't poor, when a poor rival has a plain
  one of at least as many points at no higher a price. If that's what it liked best, it makes the one
  of those that it expects the most of. Otherwise its choice stands.
- No sale, swap or jump makes or loses a coin. There is always exactly one cursed coin, and the record
  ends with its holder.
- When a sale or a swap moves the cursed coin, the record gains its new holder, and its home is then
  the one that's worked out for `ways`.
- On nights 3, 6, 9 and 12, and no others, the coin goes two owners back, or to the first if there
  aren't two.
- A purchase scores the ware's points for its buyer alone, sells that ware out and ends the turn.
  The other wares, their prices and the day stay as they were.
- A night takes 2 points from the holder, 5 from the owner that the coin returns to, if it does, and
  nothing else. After nights 3, 6 and 9 the stalls are full again, and any other night leaves the
  wares and their prices alone.
- Each trader has one turn a day, in the order of their seats. Pip opens day 1, and each day opens
  one seat further round.
- Everyone starts with no points, and three or four ordinary coins worth 21. A full stall's wares of
  2, 3 and 4 points cost 2–6, 5–9 and 8–12.
- The winners are exactly the traders with the best score.

The proofs take the table of wares, with their sellers and points, as given. They don't say that the
program never crashes, or that a fair ends.

## What's checked as it runs
Nobody moves after the day's last turn, and no night comes before it or after the fair's end. Each
trade that a computer trader imagines is one that the rules allow. A slip there would stop the game.

## What's only tested
- Reading your commands, and printing what happened, including the lines of `ways` and their order,
  `hint` and why an offer was refused.
- That the prompt ignores no move that you type, and that no command but `quit` leaves the fair.
- That each `keep` replaces the list, that a refused one doesn't, and that it lasts through the fair.
- That a way on the menu names exactly the kept coins that it hands over. Picking out those coins is
  proved, but not putting them on the line.
- That no deal or way to make change is listed twice.
- The draws: that the opening purses differ, that any trader may get any of them, that each is the
  coin's first owner about a quarter of the time, and that every price comes up.
- How a computer trader judges deals and change, and when it chooses to pass. On the fair's last
  turn, it's tested never to miss an ending that's better for it and no better for any rival.
- The loop that strings the turns and nights into a fair, and the options.

test/audit.py plays 160 fairs through the built program, keeping coins in 60 of them, and watches 20
more. It keeps books of its own, and checks against them the order of turns, every trader's sales,
swaps and passes, the refusals, the starred news, the boards, the nights and the results, and what
`ways`, `record`, `keep` and the menu of change print. Of a `hint`, it checks only that the move is
allowed. It also checks that no computer trader passes over a poor stall as above, and that each
watched fair takes under a second.
