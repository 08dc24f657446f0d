# Steering the Sleepwalker

This is a game of odds for the terminal, which you play against the computer or another person. Two
innkeepers, at the Swan and the Bear, each hope that a wealthy sleepwalker will end the night in
their bed. They take turns to place gates and one-way signs in the streets, and after each turn he
wanders a block at random. The game works out his chance of reaching your inn from every corner, and
your job is to shift it your way.

## An example

Build the game with `stet build`, and start a night in town 7:

```sh
tmp/main --town 7
```

You keep the Swan, and the computer keeps the Bear. Type one of these lines at each prompt:

```text
hint
plan sign F2 E2
quit
```

The game prints this, with the answer to each line after its prompt:

```text
STEERING THE SLEEPWALKER, town 7

A wealthy sleepwalker is out in the streets, and the Swan and the Bear each have
a bed for him. Take turns to place a gate or a one-way sign. After each turn he
wanders a block, picking evenly among the open exits, until he comes to an inn.

gate C2 D2       close the street between C2 and D2
sign C2 D2       make that street one-way, from C2 to D2
pass             place nothing this turn
rest             pass for the rest of the night
try gate C2 D2   see the odds after a gate or a sign, without placing it
hint             list the strongest moves, as the computer rates them
plan             list the strongest moves once your rival's reply is counted
plan gate C2 D2  see your rival's best replies to a gate, a sign or a pass
map              show the map again (so does an empty line)
help             show this list
quit             leave the game

A street holds one piece, for good, and a street to an inn's door holds none.
Every corner has to keep a way to each inn.
On the map:   @ sleepwalker   # gate   > < ^ v one-way signs

The Swan's chance from each corner, in percent, if nothing more is placed:
      A          B          C          D          E          F          G
1   64.7 ----- 53.5 ----- 46.1 ----- 38.9 ----- 28.4 ----- 18.0 -----  9.0
      |          |          |          |                     |          |
2   75.9       49.8 ----- 46.0 ----- 42.1 ----- 33.5 ----- 16.6 -----[BEAR]
      |                                |          |          |          |
3   87.0 ----- 85.2       58.3 -----@50.0@----- 41.7       14.8 ----- 13.0
      |          |          |          |                                |
4  [SWAN]----- 83.4 ----- 66.5 ----- 57.9 ----- 54.0 ----- 50.2       24.1
      |          |                     |          |          |          |
5   91.0 ----- 82.0 ----- 71.6 ----- 61.1 ----- 53.9 ----- 46.5 ----- 35.3

Swan 50.0% [=========================.........................] 50.0% Bear

Swan, your move (2 gates and 3 signs left):
sign F2 E2                                Swan 50.0% -> 68.7%
gate E2 F2                                Swan 50.0% -> 64.6%
sign E2 E3                                Swan 50.0% -> 62.0%
Swan, your move (2 gates and 3 signs left):
At D2, the Bear's best is sign B4 C4      Swan 63.9% -> 48.8%
At C3, the Bear's best is sign B4 C4      Swan 73.1% -> 50.4%
At E3, the Bear's best is sign B4 C4      Swan 67.1% -> 49.6%
At D4, the Bear's best is sign B4 C4      Swan 70.7% -> 51.2%
sign F2 E2                                Swan 50.0% -> 68.7%, outlook 50.0%
Swan, your move (2 gates and 3 signs left):
You turn in for the night, and leave him wandering.
```

## Playing a night

A *corner* is a junction without an inn, and each shows your chance of winning from there, if
nothing more is placed. It's rounded to a tenth of a percent, but never to 0% or 100% while there's
doubt. The sleepwalker is between the `@` marks. He starts at D3, and the Swan moves first.

You have two gates and three signs. On your turn, place one of them or pass, with the commands that
the example lists. There, `hint` says that `sign F2 E2` would raise your chance from 50.0% to 68.7%,
and you would type just that to place it. He then wanders a block, and it's your rival's turn. His
steps differ from night to night, even in the same town.

A street holds one piece, for good, and a street to an inn's door holds none. Every corner has to
keep a way to each inn. A move that breaks these rules is refused, and you're asked again.

The first inn that he reaches wins, even if pieces are still unplayed. When nobody has anything more
to place, he walks on until he finds a bed. You're then shown his whole route, and a last map of how
often he passed each corner. Its counts are exact up to 99,999, as in `61x`. From 100,000 they're
whole thousands, rounded down, so `344k` means 344,000 to 344,999. From 100,000,000 they're all
`100M+`. The route and the number of blocks are always exact.

## Planning

The odds after a move flatter it, since your rival moves next. `plan` gives a move's *outlook*,
which is your chance after their best reply, averaged over the exits that he may take. In the
example, the Bear would answer `sign F2 E2` with `sign B4 C4` wherever he went, so its outlook is
only 50.0%. A rival who rests always passes.

## Choosing a town and the innkeepers

`--town` names a map by its number, and without it you get one at random. `--swan` and `--bear` each
take `human`, `computer` or `shrewd`. A `computer` takes the move that gives it the best odds right
now, and doesn't plan for your reply. A `shrewd` innkeeper is a computer that does: it always plays
the move that `plan` would list first in its place. When two computers play, each reported turn
appears as it's played.

    tmp/main --bear human       # Two people share one keyboard.
    tmp/main --bear shrewd      # You face a stronger opponent.
    tmp/main --swan computer    # You watch the computer play itself.

## A head start

To give one side better odds, begin the night with a few pieces already standing. These help the
Bear:

    tmp/main --town 7 --head-start "sign B4 C4, gate C2 D2"

List one to four gates and signs, in any mix, as you'd type them in play and with commas between
them. They belong to neither inn, cost nobody a piece or a turn, and stand for good.

A head start needs `--town`, before or after it, since streets differ from town to town. Each piece
needs a street of its own that doesn't lead to an inn's door, and every corner has to keep a way to
each inn. If no town is named, or the list has a mistake, no night begins: the program says what's
wrong on standard error, and exits with code 2.

The first map shows the pieces, but its figures hold only if nothing more is placed. Both innkeepers
still have all of their own to place, so **a piece can hurt the side that it seems to favor.** In
town 7, `sign D4 C4` starts the Swan at 56.3%. Yet between two `computer` innkeepers the Swan won
24% of 3,000 nights with it, against 68% with no head start. Here's how each example turned out in
that town, between those two:

| Head start | The Swan on the first map | The Swan won | It helps |
|-|-|-|-|
| none | 50.0% | 68% | |
| `sign F2 E2` | 68.7% | 79% | the Swan |
| `sign B4 C4` | 31.3% | 23% | the Bear |
| `sign B4 C4, gate C2 D2` | 29.1% | 4% | the Bear |
| `sign D4 C4` | 56.3% | 24% | the Bear |

So before you settle on a head start, watch two computers play it several times, and then without
it. Other innkeepers, such as shrewd ones, may fare differently.

    tmp/main --town 7 --swan computer --head-start "sign D4 C4"

## What's proved, and what's tested

The proofs begin once a command or an option has been read, and stop where an answer is turned into
text, except for the width of a map's figures. Chances are compared as they're shown, to a tenth of
a percent. These things are proved, and `stet prove --list-claims` gives them in full:

- **He can always find a bed.** On every map that's played, each corner has a way to both inns.
- **The rules are kept.** A move is accepted exactly when they allow it, and is refused only for a
  true reason. It uses just the piece that it places, and hands over the turn.
- **Your moves are your own.** No piece is placed for you, and only your `rest` makes you rest. A
  line that's neither an allowed move nor `rest` leaves the duel and the die as they were, and of
  those only `quit` ends the game.
- **A head start is free, and luck has no part in it.** It's accepted exactly when its rules allow
  it. The night then begins with just its pieces added, and nobody has lost a piece or a turn.
- **He walks fairly.** After each turn he goes one block, never through a gate or against a sign.
  One roll of a die picks his exit, and each exit has as many faces. The inn where he stops wins.
- **The odds are true.** A *true chance* is 100% or 0% at an inn, and at a corner it's the average
  of those at its open exits. The map, the bar, the advice and the reports all use true chances.
- **Plans are right.** `plan` names a reply that your rival may make, and none would hurt you more.
  Each outlook is the rounded average of what those replies leave you, and the best is listed first.
- **The computers play their best.** Each makes an allowed move. No other has better odds than a
  `computer` innkeeper's, or a better outlook than a shrewd one's.
- **Every chance and every count fits its junction** on the map, however long he walks.

The compiler keeps the die's seed inside `src/dice.stet`, and lets nothing copy the die to look
ahead. That seed is proved to come from the system's random bytes. We take it on trust that nobody
can predict the rolls, which come from SipHash-2-4, without it.

The odds are checked on every call, and the game would stop if they weren't true. That they always
pass this check is only tested, and so is the absence of other crashes. So are these things:

- Commands and options are read correctly, and a bad head start gets the right message and exit
  code.
- What's printed is right, in straight columns, and appears when it should. A referee follows whole
  nights, and reads back every map, chance, prompt and route, and the counts on the last map.
- You're asked for moves until you rest or run out of pieces.
- `hint` and `plan` list the three best moves, and ties are broken in the right order.
- True chances describe his walk, as a slow model and ten thousand simulated nights show. Without a
  head start, every town starts at exactly even odds.
- The die is fair, and nothing that's shown before he moves depends on it.
- A `plan` or a shrewd turn takes under two seconds, and so does a night in the longest maze yet
  found. The wait grows with his walk: 7 million blocks took 0.8 seconds, so a far longer one would
  pass two.
- The table of head starts matches real nights. `slow/advice.sh` checks it, and is run by hand.
