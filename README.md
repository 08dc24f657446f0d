# Steering the Sleepwalker

This is a game of odds for the terminal, which you play against the computer or another person. Two
innkeepers, at the Swan and the Bear, each hope that a wealthy sleepwalker will end the night in
their bed. They take turns to place gates and one-way signs in the streets, and after each turn he
wanders a block at random. The game works out his chance of reaching your inn from every corner, and
your job is to shift it your way.

## An example

Build the game with `stet build`, and start a night in town 7:

```sh
tmp/main --town 7
```

You keep the Swan, and the computer keeps the Bear. Type one of these lines at each prompt:

```text
hint
plan sign F2 E2
quit
```

The game prints this, with the answer to each line after its prompt:

```text
STEERING THE SLEEPWALKER, town 7

A wealthy sleepwalker is out in the streets, and the Swan and the Bear each have
a bed for him. Take turns to place a gate or a one-way sign. After each turn he
wanders a block, picking evenly among the open exits, until he comes to an inn.

gate C2 D2       close the street between C2 and D2
sign C2 D2       make that street one-way, from C2 to D2
pass             place nothing this turn
rest             pass for the rest of the night
try gate C2 D2   see the odds after a gate or a sign, without placing it
hint             list the strongest moves, as the computer rates them
plan             list the strongest moves once your rival's reply is counted
plan gate C2 D2  see your rival's best replies to a gate, a sign or a pass
map              show the map again (so does an empty line)
help             show this list
quit             leave the game

A street holds one piece, for good, and a street to an inn's door holds none.
Every corner has to keep a way to each inn.
On the map:   @ sleepwalker   # gate   > < ^ v one-way signs

The Swan's chance from each corner, in percent, if nothing more is placed:
      A          B          C          D          E          F          G
1   64.7 ----- 53.5 ----- 46.1 ----- 38.9 ----- 28.4 ----- 18.0 -----  9.0
      |          |          |          |                     |          |
2   75.9       49.8 ----- 46.0 ----- 42.1 ----- 33.5 ----- 16.6 -----[BEAR]
      |                                |          |          |          |
3   87.0 ----- 85.2       58.3 -----@50.0@----- 41.7       14.8 ----- 13.0
      |          |          |          |                                |
4  [SWAN]----- 83.4 ----- 66.5 ----- 57.9 ----- 54.0 ----- 50.2       24.1
      |          |                     |          |          |          |
5   91.0 ----- 82.0 ----- 71.6 ----- 61.1 ----- 53.9 ----- 46.5 ----- 35.3

Swan 50.0% [=========================.........................] 50.0% Bear

Swan, your move (2 gates and 3 signs left):
sign F2 E2                                Swan 50.0% -> 68.7%
gate E2 F2                                Swan 50.0% -> 64.6%
sign E2 E3                                Swan 50.0% -> 62.0%
Swan, your move (2 gates and 3 signs left):
At D2, the Bear's best is sign B4 C4      Swan 63.9% -> 48.8%
At C3, the Bear's best is sign B4 C4      Swan 73.1% -> 50.4%
At E3, the Bear's best is sign B4 C4      Swan 67.1% -> 49.6%
At D4, the Bear's best is sign B4 C4      Swan 70.7% -> 51.2%
sign F2 E2                                Swan 50.0% -> 68.7%, outlook 50.0%
Swan, your move (2 gates and 3 signs left):
You turn in for the night, and leave him wandering.
```

## Playing a night

A *corner* is a junction without an inn, and each shows your chance of winning from there. The
sleepwalker is between the `@` marks. He starts at D3, and the Swan moves first.

You have two gates and three signs. On your turn, place one of them or pass, with the commands that
the example lists. There, `hint` says that `sign F2 E2` would raise your chance from 50.0% to 68.7%,
and you would type just that to place it. He then wanders a block, and it's your rival's turn. His
steps differ from night to night, even in the same town.

A street holds one piece, for good, and a street to an inn's door holds none. Every corner has to
keep a way to each inn. A move that breaks these rules is refused, and you're asked again.

The first inn that he reaches wins, even if pieces are still unplayed. When nobody has anything more
to place, he walks on until he finds a bed. You're then shown his whole route, and a last map of how
often he passed each corner. Its counts are exact up to 99,999, as in `61x`. From 100,000 they're
whole thousands, rounded down, so `344k` means 344,000 to 344,999. From 100,000,000 they're all
`100M+`. The route and the number of blocks are always exact.

## Planning

The odds after a move flatter it, since your rival moves next. `plan` gives a move's *outlook*, which
is your chance after their best reply, averaged over the exits that he may take. In the example, the
Bear would answer `sign F2 E2` with `sign B4 C4` wherever he went, so its outlook is only 50.0%. A
rival who rests always passes.

## Choosing a town and the innkeepers

`--town` names a map by its number, and without it you get one at random. `--swan` and `--bear` each
take `human`, `computer` or `shrewd`. A `computer` takes the move that gives it the best odds right
now, and doesn't plan for your reply. A `shrewd` innkeeper is a computer that does: it always plays
the move that `plan` would list first in its place.

    tmp/main --bear human       # Two people share one keyboard.
    tmp/main --bear shrewd      # You face a stronger opponent.
    tmp/main --swan computer    # You watch the computer play itself.

## A head start

To give one side better odds, begin the night with a few pieces already standing. These help the
Bear:

    tmp/main --town 7 --head-start "sign B4 C4, gate C2 D2"

List one to four gates and signs, in any mix, as you'd type them in play and with commas between
them. They belong to neither inn, cost nobody a piece or a turn, and stand for good.

A head start needs `--town`, before or after it, since streets differ from town to town. Each piece
needs a street of its own that doesn't lead to an inn's door, and every corner has to keep a way to
each inn. If no town is named, or the list has a mistake, no night begins: the program says what's
wrong on standard error, and exits with code 2.

The first map shows the pieces, but its figures hold only if nothing more is placed. Both innkeepers
still have all of their own to place, so **a piece can hurt the side that it seems to favor.** In
town 7, `sign D4 C4` starts the Swan at 56.3%. Yet between two `computer` innkeepers the Swan won
24% of 3,000 nights with it, against 68% with no head start. Here's how each example turned out in
that town, between those two:

| Head start | The Swan on the first map | The Swan won | It helps |
|-|-|-|-|
| none | 50.0% | 68% | |
| `sign F2 E2` | 68.7% | 79% | the Swan |
| `sign B4 C4` | 31.3% | 23% | the Bear |
| `sign B4 C4, gate C2 D2` | 29.1% | 4% | the Bear |
| `sign D4 C4` | 56.3% | 24% | the Bear |

So before you settle on a head start, watch two computers play it several times, and then without
it. Other innkeepers, such as shrewd ones, may fare differently.

    tmp/main --town 7 --swan computer --head-start "sign D4 C4"

## What's proved, and what's tested

The proofs begin once a command or an option has been read, and stop where an answer is turned into
text. Reading and printing are only tested, and that includes splitting a head start at its commas.
The one exception is the width of a map's figures.

A *corner* is a junction without an inn. A *true chance* is 100% or 0% at an inn, and at a corner
it's the average of those at its open exits. Wherever chances are compared or go into an outlook,
they're taken as they're shown, to a tenth of a percent.

Proved, of the rules:
- On every map that's played, both inns can be reached from every corner.
- Every night begins with two gates and three signs for each innkeeper, the Swan to move and the
  sleepwalker at D3, with or without a head start.
- A head start is accepted exactly when a town is named, the list has at most four entries, and each
  is a gate or a sign that the rules allow in that town after those before it. So luck has no part
  in it. The night then begins with every entry's piece added to the town, and no other street
  changed.
- A move is accepted exactly when the rules above allow it. It changes one street, uses one of the
  mover's pieces and hands over the turn. A pass only hands over the turn.
- A move that's refused in play is refused for a true reason.
- A refused move, a mistyped line, `try`, `hint`, `plan`, `map` and `help` leave the duel as it was,
  and don't roll the die that picks his way.
- No command but `quit` ends the game before he's in bed. (The end of input counts as `quit`.)
- Only your own `rest` makes you rest. No piece is ever placed for you, and the game doesn't pass for
  you while you're still asked for moves. That you're asked until you rest or run out of pieces is
  only tested.

Proved, of his walk:
- After each turn he walks one block, never through a gate, against a sign or out of an inn. That
  step is added to his route.
- The winner is the inn where he lies down. The ending is told from that inn and his whole route.
- Each turn takes one roll of a twelve-sided die, once its move is settled, and nothing else rolls
  it. Each open exit is picked by the same number of its faces.
- The die's seed is made from sixteen of the system's random bytes.

Proved, of the odds:
- A map has only one set of true chances. Each is rounded to within a tenth of a percent, never to
  0% or 100% while there's doubt, and the two inns' chances add up to 100%.
- The map, the bar, `try`, `hint`, `plan` and the report of each turn use true chances, for the right
  inn, streets and place.
- A reply that `plan` names is one that your rival may make there, and none that they may make would
  leave you a lower chance.
- Each outlook in a `plan` is the rounded average, over his exits, of your chance after your rival's
  best reply. It's never 0% or 100%. No allowed move has a better one than the move that's listed
  first.

Proved, of the computers:
- A `computer` plays an allowed move, and no allowed move would give it a higher true chance from
  where he stands.
- A shrewd innkeeper plays an allowed move, and no allowed move has a better outlook.
- However long he walks between two prompts, a `computer` never thinks about a position twice, and a
  shrewd innkeeper never plans twice for the same map and pieces. When two computers play, that's
  proved between one reported turn and the next.

Proved, of the maps:
- Every chance and every count fits the six characters that a junction has, however long he walks.
  That the rows are then put together in straight columns is only tested.

Enforced by the compiler: only `src/dice.stet` can read the seed, the die can't be copied to look
ahead, and no other part of the game can make a die with a seed of its own choosing.

Checked on every call: the odds are worked out as exact fractions, and checked to be true chances
before they're used. If they weren't, the game would stop. That they always pass this check is only
tested, and so is the absence of other crashes.

Only tested:
- True chances describe his walk: they agree with a slow model of it, and with ten thousand
  simulated nights.
- What's printed, and when. A referee in the tests follows whole nights, and reads back the maps,
  bars, chances, prompts and the final route. It checks that `hint` lists the three best moves.
- `plan` lists three moves and every open exit, in order, as a slow model that plays each move out
  does.
- A `plan` or a shrewd turn takes under two seconds (about 0.4 when it was measured), and two
  computers' turns appear as they're played.
- The longest maze yet found, which averages 692,000 blocks, ends within two seconds. The wait grows
  with his walk: the slowest of 1,000 nights there took 0.8 seconds, for 7 million blocks.
- The counts on the last map agree with his route, and are shortened as described above.
- Which entry of a bad head start is quoted, the reason that's given, and the exit code. A missing
  `--town` is reported first.
- The die is fair, each roll is a fresh SipHash-2-4 of a count, and nothing that's shown before he
  moves depends on it. That nobody can predict SipHash without its seed is taken on trust.
- Without a head start, every town starts at exactly even odds.
- The table of head starts. `slow/advice.sh` plays each row 2,000 times, and is run by hand.
- Which move comes first among equals: for either kind of computer, in a list, and as a reply.
- Reading commands and options.
