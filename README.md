# Steering the Sleepwalker

A street-blocking duel for the terminal. Two innkeepers, at the Swan and the Bear, each hope that a
wealthy sleepwalker will end the night in their bed. They take turns to place gates and one-way
signs, and after each turn he wanders a block, picking evenly among the open exits.

Build it with `stet build`, and then:

    tmp/main                    # you keep the Swan, and the computer keeps the Bear
    tmp/main --town 7           # a particular map (his turns still differ each time)
    tmp/main --bear human       # two people at one keyboard
    tmp/main --bear shrewd      # a stronger opponent, who plans for your reply
    tmp/main --swan computer    # watch the computer play itself

## Playing

Each corner shows your chance of winning from there, if nothing more is placed. The sleepwalker is
between the `@` marks. This is town 7, after `try gate C3 C4`:

```text
      A          B          C          D          E          F          G
1   63.3 ----- 51.4 ----- 43.7 ----- 36.3 ----- 26.5 ----- 16.7 -----  8.4
      |          |          |          |                     |          |
2   75.2       47.3 ----- 43.2 ----- 38.7 ----- 30.6 ----- 15.3 -----[BEAR]
      |                                |          |          |          |
3   87.1 ----- 86.1       44.8 -----@44.8@----- 37.7       14.0 ----- 12.6
      |          |          #          |                                |
4  [SWAN]----- 85.1 ----- 71.5 ----- 57.9 ----- 54.0 ----- 50.2       23.9
      |          |                     |          |          |          |
5   91.4 ----- 82.9 ----- 72.1 ----- 61.3 ----- 53.9 ----- 46.4 ----- 35.2
```

| Type | To |
|-|-|
| `gate C2 D2` | close the street between two neighboring junctions |
| `sign C2 D2` | make that street one-way, from the first to the second |
| `pass` | place nothing this turn, and keep your pieces |
| `rest` | pass for the rest of the night |
| `try gate C2 D2` | see the odds after a gate or a sign, without placing it |
| `hint` | list the three strongest moves, as the computer rates them |
| `plan` | list the three strongest moves once your rival's reply is counted |
| `plan gate C2 D2` | see your rival's best replies to a gate, a sign or a pass |
| `map`, `help`, `quit` | show the map, list the commands, or leave |

You have two gates and three signs. A street holds one piece, for good, and a street to an inn's
door holds none. Every corner has to keep a way to each inn. When nobody has anything more to
place, he walks on until he finds a bed, and you're shown his whole route.

A last map shows how often he passed each corner. Counts up to 99,999 are exact, as in `61x`. From
100,000 they're whole thousands, rounded down, so `344k` means 344,000 to 344,999. From 100,000,000
they're all `100M+`. The route and the number of blocks are always exact.

## Planning

The odds after a move flatter it, since your rival moves next. Its *outlook* is your chance after
their best reply, averaged over the exits that he may take. A rival who rests always passes. This is
`plan sign F2 E2` in town 7:

```text
At D2, the Bear's best is sign B4 C4      Swan 63.9% -> 48.8%
At C3, the Bear's best is sign B4 C4      Swan 73.1% -> 50.4%
At E3, the Bear's best is sign B4 C4      Swan 67.1% -> 49.6%
At D4, the Bear's best is sign B4 C4      Swan 70.7% -> 51.2%
sign F2 E2                                Swan 50.0% -> 68.7%, outlook 50.0%
```

`--swan` and `--bear` each take `human`, `computer` or `shrewd`. A `computer` takes the move that
gives it the best odds right now, and doesn't plan for your reply. A `shrewd` innkeeper is a computer
that does: it always plays the move that `plan` would list first in its place.

## A head start

To give one side better odds, begin the night with a few pieces already standing. These help the
Bear:

    tmp/main --town 7 --head-start "sign B4 C4, gate C2 D2"

List one to four gates and signs, in any mix, as you'd type them in play and with commas between
them. They belong to neither inn, cost nobody a piece or a turn, and stand for good.

A head start needs `--town`, before or after it, since streets differ from town to town. Each piece
needs a street of its own that doesn't lead to an inn's door, and every corner has to keep a way to
each inn. If no town is named, or the list has a mistake, no night begins: the program says what's
wrong on standard error, and exits with code 2.

The first map shows the pieces, but its figures hold only if nothing more is placed. Both innkeepers
still have all of their own to place, so **a piece can hurt the side that it seems to favor.** In
town 7, `sign D4 C4` starts the Swan at 56.3%. Yet between two `computer` innkeepers the Swan won
24% of 3,000 nights with it, against 68% with no head start. Here's how each example turned out in
that town, between those two:

| Head start | The Swan on the first map | The Swan won | It helps |
|-|-|-|-|
| none | 50.0% | 68% | |
| `sign F2 E2` | 68.7% | 79% | the Swan |
| `sign B4 C4` | 31.3% | 23% | the Bear |
| `sign B4 C4, gate C2 D2` | 29.1% | 4% | the Bear |
| `sign D4 C4` | 56.3% | 24% | the Bear |

So before you settle on a head start, watch two computers play it several times, and then without
it. Other innkeepers, such as shrewd ones, may fare differently.

    tmp/main --town 7 --swan computer --head-start "sign D4 C4"

## What's proved, and what's tested

The proofs begin once a command or an option has been read, and stop where an answer is turned into
text. Reading and printing are only tested, and that includes splitting a head start at its commas.
The one exception is the width of a map's figures.

A *corner* is a junction without an inn. A *true chance* is 100% or 0% at an inn, and at a corner
it's the average of those at its open exits. Wherever chances are compared or go into an outlook,
they're taken as they're shown, to a tenth of a percent.

Proved, of the rules:
- On every map that's played, both inns can be reached from every corner.
- Every night begins with two gates and three signs for each innkeeper, the Swan to move and the
  sleepwalker at D3, with or without a head start.
- A head start is accepted exactly when a town is named, the list has at most four entries, and each
  is a gate or a sign that the rules allow in that town after those before it. So luck has no part
  in it. The night then begins with every entry's piece added to the town, and no other street
  changed.
- A move is accepted exactly when the rules above allow it. It changes one street, uses one of the
  mover's pieces and hands over the turn. A pass only hands over the turn.
- A move that's refused in play is refused for a true reason.
- A refused move, a mistyped line, `try`, `hint`, `plan`, `map` and `help` leave the duel as it was,
  and don't roll the die that picks his way.
- No command but `quit` ends the game before he's in bed. (The end of input counts as `quit`.)
- Only your own `rest` makes you rest. No piece is ever placed for you, and the game doesn't pass for
  you while you're still asked for moves. That you're asked until you rest or run out of pieces is
  only tested.

Proved, of his walk:
- After each turn he walks one block, never through a gate, against a sign or out of an inn. That
  step is added to his route.
- The winner is the inn where he lies down. The ending is told from that inn and his whole route.
- Each turn takes one roll of a twelve-sided die, once its move is settled, and nothing else rolls
  it. Each open exit is picked by the same number of its faces.
- The die's seed is made from sixteen of the system's random bytes.

Proved, of the odds:
- A map has only one set of true chances. Each is rounded to within a tenth of a percent, never to
  0% or 100% while there's doubt, and the two inns' chances add up to 100%.
- The map, the bar, `try`, `hint`, `plan` and the report of each turn use true chances, for the right
  inn, streets and place.
- A reply that `plan` names is one that your rival may make there, and none that they may make would
  leave you a lower chance.
- Each outlook in a `plan` is the rounded average, over his exits, of your chance after your rival's
  best reply. It's never 0% or 100%. No allowed move has a better one than the move that's listed
  first.

Proved, of the computers:
- A `computer` plays an allowed move, and no allowed move would give it a higher true chance from
  where he stands.
- A shrewd innkeeper plays an allowed move, and no allowed move has a better outlook.
- However long he walks between two prompts, a `computer` never thinks about a position twice, and a
  shrewd innkeeper never plans twice for the same map and pieces. When two computers play, that's
  proved between one reported turn and the next.

Proved, of the maps:
- Every chance and every count fits the six characters that a junction has, however long he walks.
  That the rows are then put together in straight columns is only tested.

Enforced by the compiler: only `src/dice.stet` can read the seed, the die can't be copied to look
ahead, and no other part of the game can make a die with a seed of its own choosing.

Checked on every call: the odds are worked out as exact fractions, and checked to be true chances
before they're used. If they weren't, the game would stop. That they always pass this check is only
tested, and so is the absence of other crashes.

Only tested:
- True chances describe his walk: they agree with a slow model of it, and with ten thousand
  simulated nights.
- What's printed, and when. A referee in the tests follows whole nights, and reads back the maps,
  bars, chances, prompts and the final route. It checks that `hint` lists the three best moves.
- `plan` lists three moves and every open exit, in order, as a slow model that plays each move out
  does.
- A `plan` or a shrewd turn takes under two seconds (about 0.4 when it was measured), and two
  computers' turns appear as they're played.
- The longest maze yet found, which averages 692,000 blocks, ends within two seconds. The wait grows
  with his walk: the slowest of 1,000 nights there took 0.8 seconds, for 7 million blocks.
- The counts on the last map agree with his route, and are shortened as described above.
- Which entry of a bad head start is quoted, the reason that's given, and the exit code. A missing
  `--town` is reported first.
- The die is fair, each roll is a fresh SipHash-2-4 of a count, and nothing that's shown before he
  moves depends on it. That nobody can predict SipHash without its seed is taken on trust.
- Without a head start, every town starts at exactly even odds.
- The table of head starts. `slow/advice.sh` plays each row 2,000 times, and is run by hand.
- Which move comes first among equals: for either kind of computer, in a list, and as a reply.
- Reading commands and options.
