# Notes

## Open questions
None.

## Rules that must always hold
1. No move leaves the sleepwalker anywhere he can't reach a bed.
2. He only walks one block at a time, never through a gate or against a sign, and he stays in the
   first inn that he reaches.
3. He picks evenly among the open exits.
4. Neither side can learn where he'll turn next.
5. The odds that I'm shown are his true odds on the map as it stands.
6. A `computer` innkeeper plays by my rules, and picks the move that's best by the odds that I'm
   shown.
7. We take turns, a piece is used only once, and a refused move costs me nothing.
8. A shrewd innkeeper plays by my rules, and no allowed move has a better outlook than its own, by
   the very figures that `plan` would show me.
9. A reply that `plan` shows is one that my rival could really make there, and none that they could
   make would leave me a lower chance.
10. Planning costs me nothing, and tells nobody where he'll turn next.
11. A head start costs nobody a piece or a turn: each innkeeper has two gates and three signs, the
    Swan moves first, and he's still at D3.
12. A night never begins with only part of my list on the map, or with a piece that I didn't list.
13. Whether my head start is accepted never depends on luck.
14. On every map, each junction and street stays in its column, however long he walks.

## Other rules
- The Swan moves first, and he starts at D3. Before any head start, a town looks the same upside
  down, with the inns swapped.
- A mistake in a head start ends the program with exit code 2, nothing on standard output and one
  line on standard error. Without `--town`, it says that one is needed, whatever the list holds.
  With more than four entries, counting empty ones, it says that four is the most. Otherwise it
  quotes the first bad entry as it was typed, less the spaces around it, and says what's wrong.
  `pass`, an empty entry and an empty list are all bad.
- A head start that cuts a corner off from either inn is refused, but any other mistake in the list
  is reported first.
- A command line that can't be read, as when `--head-start` has nothing after it, is refused for
  that before the head start is looked at.
- If `--head-start` is given more than once, its lists count as one, so that no piece is dropped.
- He can reach an inn while pieces are still unplayed, and that ends the duel.
- An innkeeper who has no pieces left passes without being asked.
- The computer compares chances as they're shown, to a tenth of a percent. Among equals it prefers
  a pass, and then a gate.
- An outlook averages the chances as they're shown. It's rounded to the nearest tenth of a percent,
  with halves going up, but never to 0.0% or 100.0%.
- The reply that `plan` expects is the first of the rival's hints, even if the rival is shrewd.
- `plan` lists a gate once, and keeps the order of `hint` among equal outlooks. For one move, it
  lists his exits in the map's reading order, and refuses what `try` refuses, in the same words.
- Nobody waits more than two seconds for a `plan` or the next prompt, however long he walks.
- When two computers play, each reported turn appears as it's played.
- The map shows the chances of the person who is to move, or on the computer's turn, of the person
  who waits. If nobody plays, it shows the Swan's. A shrewd innkeeper counts as a computer.
- The end of input leaves the game as `quit` does, with exit code 0. An empty line shows the map.
- No option sets or shows the seed of his turns, so a night can't be replayed.
