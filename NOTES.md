# Notes

## Open questions
- **May a move cut off one inn, as long as the other can be reached?** The spec only asks for "a
  bed". In a simulation with just that rule, the first innkeeper won about three duels in four, and
  nearly every duel was settled by walling off an inn. So the rule here is stricter: every corner
  keeps a way to *each* inn, even a corner that he can't get to.
- **May a piece stand on a street that ends at an inn?** The spec doesn't say. Here it may not,
  since with blocked doors the simulated walks were three to six times as long, and the odds moved less.
- **How many pieces are there?** The spec doesn't say. Each innkeeper has two gates and three signs.
- **Should the Swan always move first?** The spec doesn't say. The map starts at 50%, but when the
  computer plays both sides, the Swan wins about 57% of nights. A coin could decide who starts.
- **Should the computer look closer, or further ahead?** It compares the odds that are shown, so it
  can't tell 0.14% from 0.01%, and it doesn't plan for a reply or save a piece for a better moment.
  Doing more would make it stronger, but its choices would no longer follow from what's shown.

## Rules that must always hold
1. No move leaves the sleepwalker anywhere he can't reach a bed.
2. He only walks one block at a time, never through a gate or against a sign, and he stays in the
   first inn that he reaches.
3. He picks evenly among the open exits.
4. Neither side can learn where he'll turn next.
5. The odds that I'm shown are his true odds on the map as it stands.
6. The computer plays by my rules, and picks the move that's best by the odds that I'm shown.
7. We take turns, a piece is used only once, and a refused move costs me nothing.

## Other rules
- The Swan moves first, and he starts at D3. A town looks the same upside down, with the inns swapped.
- He can reach an inn while pieces are still unplayed, and that ends the duel.
- An innkeeper who has no pieces left passes without being asked.
- The computer compares chances as they're shown, to a tenth of a percent. Among equals it prefers
  a pass, and then a gate.
- The map shows the chances of the person who is to move, or on the computer's turn, of the person
  who waits. If nobody plays, it shows the Swan's.
- The end of input leaves the game as `quit` does, with exit code 0. An empty line shows the map.
- No option sets or shows the seed of his turns, so a night can't be replayed.
