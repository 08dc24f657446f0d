# Reviews

## 2027-01-08, at c174088

No bug found.

Tried, on the built program:
- 360 whole nights, with all nine pairings of innkeepers and head starts of up to four pieces,
  followed by a separate model with its own solver. Every map, chance, `try`, `hint`, `plan`,
  computer's move and final route agreed with it, ties included. His 25,858 steps were spread evenly
  over the exits. The slowest `plan` took 0.8 s on a busy machine.
- 5,000 head starts crowded around one corner. Each was drawn as listed, or refused with the right
  entry and reason. The given cases all pass.
- Odd lists: empty entries, five entries, a repeated entry or option, other commands, line breaks,
  escape codes, bytes that aren't UTF-8, and 100,000 characters.
- Odd input: CR LF, a byte-order mark, no final newline, a 50 MB line, closed input, a full output
  device, town numbers at the limits, and one game piped into another.
- All 100,000 towns that can be picked at random. Each is symmetrical and starts at even odds.
- A search of 500 towns for a long maze. The worst, below, averages 344,000 blocks, over twice the
  one in test/waiting.sh. The slowest of 300 nights in it took 0.4 s.

For the owner to decide:
- **A head start can be refused for a reason that the ticket doesn't list.** This is the open
  question in NOTES.md, and one piece is enough to meet it. `--town 7 --head-start "gate A5 B5"`
  exits with "That would leave no way to the Bear from A5", though he could still reach the Swan.
  The same move is forbidden in play.
- **Without `--town`, the same head start passes one time and fails the next.** The list
  `sign B4 C4, gate C2 D2` was refused in 585 of 1,000 runs, and the message doesn't say that the
  town was a random one. README.md advises naming a town, but nothing requires it.
- **A count of 100,000 or more pushes its row of the last map out of line.** It showed in 71 of those
  300 nights. Run
  `--town 360 --bear human --head-start "sign B1 C1, sign E3 D3, sign A4 B4, sign B4 C4"`, and type
  `sign F1 F2`, `sign F2 E2`, `sign C3 D3`, `sign G3 G2`, `sign C2 D2`, `sign E5 E4`, `gate D1 D2`,
  `gate D4 D5`, `rest` and `rest`.

## 2027-01-08, a second review, at 5ae6a1a

No bug found.

Tried, on the built program, where the review above didn't look:
- Play through a terminal: Ctrl-D at a prompt and in mid-line, Ctrl-C, erasing, an arrow key,
  stopping and resuming, typing ahead of a `plan`, and input that's set not to block. Also a partly
  read file or a folder as input, a repeated `--town` or `--bear`, and a list without its quotes.
- 1,291 maps so full that the mover still held a piece but could only pass. `hint` and `plan` listed
  the pass alone, every reply was a pass, and `rest` finished the night.
- The wait after `rest`, while a shrewd innkeeper plans all of its pieces, in 1,200 towns. The
  longest took 0.54 s of processor time.
- Whether his past turns give away the next. Over 17 million steps, his choice was even whatever his
  last three steps had been. Of 100 nights started together, only walks of six blocks or fewer
  repeated.
- A search for a long maze in all 17,645 different maps, less mirror images, that can be picked at
  random. The worst that it found averages 692,000 blocks, twice the one above. The slowest of 1,000
  nights there walked 6 million blocks in 1.1 s. To build it, run
  `--town 36357 --bear human --head-start "sign C3 D3, sign E3 D3, sign E2 D2, sign E4 D4"`, and type
  `sign D1 D2`, `sign D5 D4`, `sign B4 C4`, `sign C5 C4`, `gate C1 C2`, `gate F2 G2`, `sign A3 A4`,
  `sign F5 E5`, `rest` and `rest`.

For the owner to decide:
- **A head start can hurt the side that the first map favors.** README.md says that the first map
  shows whom the pieces favor. Its figures are right, but hold only if nothing more is placed.
  `--town 7 --swan computer --head-start "sign D4 C4"` starts the Swan at 56.3%, yet the Swan won 234
  of 1,000 nights, against 658 with no head start. A beginner who types the first `hint` plays just
  as that Swan does. Between two shrewd innkeepers the same piece does help, with 213 wins of 300
  against 171. README.md's own two examples each helped the side that it names, between two
  `computer` innkeepers.
