# Reviews

## 2027-01-08, at c174088

No bug found.

Tried, on the built program:
- 360 whole nights, with all nine pairings of innkeepers and head starts of up to four pieces,
  followed by a separate model with its own solver. Every map, chance, `try`, `hint`, `plan`,
  computer's move and final route agreed with it, ties included. His 25,858 steps were spread evenly
  over the exits. The slowest `plan` took 0.8 s on a busy machine.
- 5,000 head starts crowded around one corner. Each was drawn as listed, or refused with the right
  entry and reason. The given cases all pass.
- Odd lists: empty entries, five entries, a repeated entry or option, other commands, line breaks,
  escape codes, bytes that aren't UTF-8, and 100,000 characters.
- Odd input: CR LF, a byte-order mark, no final newline, a 50 MB line, closed input, a full output
  device, town numbers at the limits, and one game piped into another.
- All 100,000 towns that can be picked at random. Each is symmetrical and starts at even odds.
- A search of 500 towns for a long maze. The worst, below, averages 344,000 blocks, over twice the
  one in test/waiting.sh. The slowest of 300 nights in it took 0.4 s.

For the owner to decide:
- **A head start can be refused for a reason that the ticket doesn't list.** This is the open
  question in NOTES.md, and one piece is enough to meet it. `--town 7 --head-start "gate A5 B5"`
  exits with "That would leave no way to the Bear from A5", though he could still reach the Swan.
  The same move is forbidden in play.
- **Without `--town`, the same head start passes one time and fails the next.** The list
  `sign B4 C4, gate C2 D2` was refused in 585 of 1,000 runs, and the message doesn't say that the
  town was a random one. README.md advises naming a town, but nothing requires it.
- **A count of 100,000 or more pushes its row of the last map out of line.** It showed in 71 of those
  300 nights. Run
  `--town 360 --bear human --head-start "sign B1 C1, sign E3 D3, sign A4 B4, sign B4 C4"`, and type
  `sign F1 F2`, `sign F2 E2`, `sign C3 D3`, `sign G3 G2`, `sign C2 D2`, `sign E5 E4`, `gate D1 D2`,
  `gate D4 D5`, `rest` and `rest`.
