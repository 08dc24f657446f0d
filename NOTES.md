# Notes

## Rules that must always hold
1. No move leaves the sleepwalker anywhere he can't reach a bed.
2. He walks one block at a time, and picks evenly among the open exits. He never goes through a gate
   or against a sign, and he stays in the first inn that he reaches.
3. We take turns, and a piece is used only once. A refused move or a plan costs me nothing, and
   neither side can learn where he'll turn next, by planning or in any other way.
4. The odds that I'm shown are his true odds on the map as it stands.
5. Both kinds of computer play by my rules, and by the very figures that I'd be shown. No allowed
   move has better odds than a `computer` innkeeper's, or a better outlook than a shrewd one's.
6. A reply that `plan` shows is one that my rival could really make there, and none that they could
   make would leave me a lower chance.
7. A night begins with my whole head start on the map and no other piece, or it doesn't begin, and
   luck never decides which. A head start costs nobody a piece or a turn, and doesn't move him.
8. On every map, each junction and street stays in its column, however long he walks.

## Other rules
- Before any head start, a town looks the same upside down, with the inns swapped.
- If `--head-start` is given more than once, its lists count as one, so that no piece is dropped.
- A head start that's refused prints nothing on standard output. Only the first of these mistakes is
  reported, and each but the first takes one line:
  1. The command line can't be read, as when `--head-start` has nothing after it.
  2. No town is named.
  3. There are more than four entries, counting empty ones.
  4. An entry isn't a gate or a sign, or its street can't hold it. `pass`, an empty entry and an
     empty list are all bad.
  5. An entry cuts a corner off from either inn.

  For the last two, the first such entry is quoted as it was typed, less the spaces around it.
- An innkeeper who has no pieces left passes without being asked.
- Among moves with equal chances, `hint` and the computer prefer a pass, and then a gate. Among
  equal outlooks, `plan` keeps the order of `hint`. Both list a gate once.
- An outlook averages the chances as they're shown. It's rounded to the nearest tenth of a percent,
  with halves going up, but never to 0.0% or 100.0%.
- The reply that `plan` expects is the first of the rival's hints, even if the rival is shrewd.
- For one move, `plan` lists his exits in the map's reading order, and refuses what `try` refuses,
  in the same words.
- Nobody waits more than two seconds for a `plan`, the next prompt or the ending, unless he walks
  many millions of blocks. The wait grows with his walk.
- The map shows the chances of the person who is to move, or on the computer's turn, of the person
  who waits. If nobody plays, it shows the Swan's. A shrewd innkeeper counts as a computer.
- `quit` and the end of input both leave the game with exit code 0.
- No option sets or shows the seed of his turns, so a night can't be replayed.
