// Whole runs of the program, word for word. Where a turn is played, the pieces leave him only one
// exit, so the dice make no difference.
import server/scenarios { CommandResult, run_command }
import ./main { help_text, opening, with_game }

fn expect_transcript(options: Str, input: Str, stdout: Str) {
  with_game(() => {
    expect run_command(options, input: input) == CommandResult { exit_code: 0, stdout }
  })
}

const first_map_of_town_7 = """
  The Swan's chance from each corner, in percent, if nothing more is placed:
        A          B          C          D          E          F          G
  1   64.7 ----- 53.5 ----- 46.1 ----- 38.9 ----- 28.4 ----- 18.0 -----  9.0
        |          |          |          |                     |          |
  2   75.9       49.8 ----- 46.0 ----- 42.1 ----- 33.5 ----- 16.6 -----[BEAR]
        |                                |          |          |          |
  3   87.0 ----- 85.2       58.3 -----@50.0@----- 41.7       14.8 ----- 13.0
        |          |          |          |                                |
  4  [SWAN]----- 83.4 ----- 66.5 ----- 57.9 ----- 54.0 ----- 50.2       24.1
        |          |                     |          |          |          |
  5   91.0 ----- 82.0 ----- 71.6 ----- 61.1 ----- 53.9 ----- 46.5 ----- 35.3

  Swan 50.0% [=========================.........................] 50.0% Bear
  """

test "a try shows its own map, and leaves the real one as it was" with scenarios {
  options = "--town 7"
  input = "try gate C3 C4\ntry pass\n\n"
  stdout = opening(7) + """
    {first_map_of_town_7}

    Swan, your move (2 gates and 3 signs left):

    The Swan's chance from each corner, in percent, if nothing more is placed:
          A          B          C          D          E          F          G
    1   63.3 ----- 51.4 ----- 43.7 ----- 36.3 ----- 26.5 ----- 16.7 -----  8.4
          |          |          |          |                     |          |
    2   75.2       47.3 ----- 43.2 ----- 38.7 ----- 30.6 ----- 15.3 -----[BEAR]
          |                                |          |          |          |
    3   87.1 ----- 86.1       44.8 -----@44.8@----- 37.7       14.0 ----- 12.6
          |          |          #          |                                |
    4  [SWAN]----- 85.1 ----- 71.5 ----- 57.9 ----- 54.0 ----- 50.2       23.9
          |          |                     |          |          |          |
    5   91.4 ----- 82.9 ----- 72.1 ----- 61.3 ----- 53.9 ----- 46.4 ----- 35.2

    Swan 44.8% [======================............................] 55.2% Bear

    gate C3 C4                                Swan 50.0% -> 44.8%
    That was only a try. Nothing has been placed.
    Swan, your move (2 gates and 3 signs left):

    {first_map_of_town_7}

    pass                                      Swan 50.0% -> 50.0%
    That was only a try. Nothing has been placed.
    Swan, your move (2 gates and 3 signs left):

    {first_map_of_town_7}

    Swan, your move (2 gates and 3 signs left):
    You turn in for the night, and leave him wandering.

    """
  expect_transcript(options, input, stdout)
}

test "each mistake gets its answer, and nothing is read after quit" with scenarios {
  options = "--town 7"
  input =
    "dance\npass now\nsign C2\ngate A5 A6\ngate C2 C3\nsign F2 G2\ngate A5 B5\n?\nQUIT\nhint\n"
  stdout = opening(7) + """
    {first_map_of_town_7}

    Swan, your move (2 gates and 3 signs left):
    I don't know that command. Type help to see them all.
    Swan, your move (2 gates and 3 signs left):
    I don't know that command. Type help to see them all.
    Swan, your move (2 gates and 3 signs left):
    Name the two ends of a street, as in: gate C2 D2
    Swan, your move (2 gates and 3 signs left):
    Junctions run from A1 to G5.
    Swan, your move (2 gates and 3 signs left):
    No street joins those two. Name the ends of a single block.
    Swan, your move (2 gates and 3 signs left):
    A street to an inn's door has to stay clear.
    Swan, your move (2 gates and 3 signs left):
    That would leave no way to the Bear from A5.
    Swan, your move (2 gates and 3 signs left):
    {help_text}
    Swan, your move (2 gates and 3 signs left):
    You turn in for the night, and leave him wandering.

    """
  expect_transcript(options, input, stdout)
}

test "two people take turns, and one who has no gates left is only offered signs" with scenarios {
  set_time_limit(120s)
  options = "--town 0 --head-start 'sign D2 D3, sign C3 D3, sign D3 D4, sign D4 E4' --bear human"
  input = "gate D3 E3\ngate D4 D5\ngate E4 F4\nsign E4 E5\ngate A1 B1\nhint\nplan\n"
  stdout = opening(0) + """
    The Swan's chance from each corner, in percent, if nothing more is placed:
          A          B          C          D          E          F          G
    1   79.0 ----- 74.3 ----- 66.4       22.9 ----- 14.2 ----- 11.1 -----  8.0
          |          |          |          |          |                     |
    2   83.6       77.6 ----- 58.5 ----- 31.5        8.7 -----  4.5 -----  4.9
          |          |                     v          |          |          |
    3   88.2 -----[SWAN]----- 59.7 ->>>-@13.2@-----  7.3 -----[BEAR]-----  2.2
          |          |          |          v                     |          |
    4   81.1 ----- 82.4 ----- 66.0       19.0 ->>>-  0.6 -----  0.5        1.8
          |                     |          |          |          |          |
    5   72.7 ----- 64.3 ----- 56.0 ----- 37.5        0.7 -----  0.8 -----  1.3

    Swan 13.2% [=======...........................................] 86.8% Bear

    Swan, your move (2 gates and 3 signs left):
    The Swan puts a gate between D3 and E3.   Swan 13.2% -> 19.3%
    He wanders from D3 to D4.                 Swan 19.3% -> 19.3%

    The Bear's chance from each corner, in percent, if nothing more is placed:
          A          B          C          D          E          F          G
    1   20.1 ----- 24.5 ----- 32.0       75.4 ----- 85.7 ----- 88.9 ----- 92.1
          |          |          |          |          |                     |
    2   15.7       21.3 ----- 39.5 ----- 65.2       92.7 ----- 96.0 ----- 95.3
          |          |                     v          |          |          |
    3   11.3 -----[SWAN]----- 37.8 ->>>- 80.7 --#-- 96.3 -----[BEAR]----- 97.9
          |          |          |          v                     |          |
    4   18.3 ----- 17.0 ----- 32.6      @80.7@->>>- 99.4 ----- 99.6       98.3
          |                     |          |          |          |          |
    5   26.6 ----- 34.8 ----- 43.1 ----- 61.9       99.3 ----- 99.2 ----- 98.8

    Swan 19.3% [==========........................................] 80.7% Bear

    Bear, your move (2 gates and 3 signs left):
    The Bear puts a gate between D4 and D5.   Bear 80.7% -> 99.6%
    He wanders from D4 to E4.                 Bear 99.6% -> 99.6%

    The Swan's chance from each corner, in percent, if nothing more is placed:
          A          B          C          D          E          F          G
    1   78.6 ----- 72.5 ----- 63.4       16.8 -----  9.8 -----  7.6 -----  5.4
          |          |          |          |          |                     |
    2   84.6       75.6 ----- 54.3 ----- 23.8        5.0 -----  2.7 -----  3.2
          |          |                     v          |          |          |
    3   90.6 -----[SWAN]----- 58.2 ->>>-  0.4 --#--  2.5 -----[BEAR]-----  1.4
          |          |          |          v                     |          |
    4   87.3 ----- 87.2 ----- 74.4        0.4 ->>>-@ 0.4@-----  0.3        1.1
          |                     |          #          |          |          |
    5   84.1 ----- 80.8 ----- 77.6 ----- 77.6        0.5 -----  0.5 -----  0.8

    Swan  0.4% [..................................................] 99.6% Bear

    Swan, your move (1 gate and 3 signs left):
    The Swan puts a gate between E4 and F4.   Swan  0.4% -> 0.6%
    He wanders from E4 to E5.                 Swan  0.6% -> 0.6%

    The Bear's chance from each corner, in percent, if nothing more is placed:
          A          B          C          D          E          F          G
    1   21.4 ----- 27.4 ----- 36.5       83.1 ----- 90.1 ----- 92.3 ----- 94.6
          |          |          |          |          |                     |
    2   15.4       24.4 ----- 45.7 ----- 76.1       94.9 ----- 97.2 ----- 96.8
          |          |                     v          |          |          |
    3    9.3 -----[SWAN]----- 41.7 ->>>- 99.4 --#-- 97.5 -----[BEAR]----- 98.5
          |          |          |          v                     |          |
    4   12.7 ----- 12.8 ----- 25.6       99.4 ->>>- 99.4 --#-- 99.7       98.8
          |                     |          #          |          |          |
    5   15.9 ----- 19.1 ----- 22.4 ----- 22.4      @99.4@----- 99.4 ----- 99.1

    Swan  0.6% [..................................................] 99.4% Bear

    Bear, your move (1 gate and 3 signs left):
    The Bear makes E4 to E5 one-way.          Bear 99.4% -> 99.4%
    He wanders from E5 to F5.                 Bear 99.4% -> 99.4%

    The Swan's chance from each corner, in percent, if nothing more is placed:
          A          B          C          D          E          F          G
    1   78.6 ----- 72.6 ----- 63.5       16.9 -----  9.9 -----  7.7 -----  5.4
          |          |          |          |          |                     |
    2   84.6       75.6 ----- 54.3 ----- 23.9        5.1 -----  2.8 -----  3.2
          |          |                     v          |          |          |
    3   90.7 -----[SWAN]----- 58.3 ->>>-  0.6 --#--  2.5 -----[BEAR]-----  1.5
          |          |          |          v                     |          |
    4   87.3 ----- 87.2 ----- 74.4        0.6 ->>>-  0.6 --#--  0.3        1.2
          |                     |          #          v          |          |
    5   84.1 ----- 80.9 ----- 77.6 ----- 77.6        0.6 -----@ 0.6@-----  0.9

    Swan  0.6% [..................................................] 99.4% Bear

    Swan, your move (0 gates and 3 signs left):
    You have no gates left.
    Swan, your move (0 gates and 3 signs left):
    sign F4 F5                                Swan  0.6% -> 1.7%
    sign G2 G1                                Swan  0.6% -> 1.3%
    sign D2 C2                                Swan  0.6% -> 1.1%
    Swan, your move (0 gates and 3 signs left):
    sign G2 G1                                Swan  0.6% -> 1.3%, outlook 0.6%
    sign F4 F5                                Swan  0.6% -> 1.7%, outlook 0.4%
    sign D2 C2                                Swan  0.6% -> 1.1%, outlook 0.3%
    Swan, your move (0 gates and 3 signs left):
    You turn in for the night, and leave him wandering.

    """
  expect_transcript(options, input, stdout)
}

test "once the Swan rests, the Bear's plans expect no reply" with scenarios {
  set_time_limit(120s)
  options = "--town 7 --head-start 'sign D2 D3, sign E3 D3, sign D4 D3' --bear human"
  input = "rest\nplan\nplan pass\n"
  stdout = opening(7) + """
    The Swan's chance from each corner, in percent, if nothing more is placed:
          A          B          C          D          E          F          G
    1   78.7 ----- 71.6 ----- 66.3 ----- 59.2 ----- 43.7 ----- 28.1 ----- 14.1
          |          |          |          |                     |          |
    2   85.9       69.8 ----- 67.9 ----- 67.8 ----- 55.5 ----- 26.6 -----[BEAR]
          |                                v          |          |          |
    3   93.1 ----- 93.3       88.6 -----@88.6@-<<<- 72.0       22.8 ----- 19.0
          |          |          |          ^                                |
    4  [SWAN]----- 93.5 ----- 88.6 ----- 83.6 ----- 75.9 ----- 70.2       34.2
          |          |                     |          |          |          |
    5   96.1 ----- 92.1 ----- 86.8 ----- 81.5 ----- 74.0 ----- 64.5 ----- 49.3

    Swan 88.6% [============================================......] 11.4% Bear

    Swan, your move (2 gates and 3 signs left):
    The Swan rests for the night.
    The Swan passes.                          Swan 88.6% -> 88.6%
    He wanders from D3 to C3.                 Swan 88.6% -> 88.6%

    The Bear's chance from each corner, in percent, if nothing more is placed:
          A          B          C          D          E          F          G
    1   21.3 ----- 28.4 ----- 33.7 ----- 40.8 ----- 56.3 ----- 71.9 ----- 85.9
          |          |          |          |                     |          |
    2   14.1       30.2 ----- 32.1 ----- 32.2 ----- 44.5 ----- 73.4 -----[BEAR]
          |                                v          |          |          |
    3    6.9 -----  6.7      @11.4@----- 11.4 -<<<- 28.0       77.2 ----- 81.0
          |          |          |          ^                                |
    4  [SWAN]-----  6.5 ----- 11.4 ----- 16.4 ----- 24.1 ----- 29.8       65.8
          |          |                     |          |          |          |
    5    3.9 -----  7.9 ----- 13.2 ----- 18.5 ----- 26.0 ----- 35.5 ----- 50.7

    Swan 88.6% [============================================......] 11.4% Bear

    Bear, your move (2 gates and 3 signs left):
    sign B4 C4                                Bear 11.4% -> 45.3%, outlook 45.3%
    gate B4 C4                                Bear 11.4% -> 39.4%, outlook 39.4%
    sign F5 G5                                Bear 11.4% -> 20.1%, outlook 20.1%
    Bear, your move (2 gates and 3 signs left):
    At D3, the Swan's best is pass            Bear 11.4% -> 11.4%
    At C4, the Swan's best is pass            Bear 11.4% -> 11.4%
    pass                                      Bear 11.4% -> 11.4%, outlook 11.4%
    Bear, your move (2 gates and 3 signs left):
    You turn in for the night, and leave him wandering.

    """
  expect_transcript(options, input, stdout)
}

test "a computer moves first, and the person who waits is shown their own chances" with scenarios {
  after_the_turn = """
    The Bear's chance from each corner, in percent, if nothing more is placed:
          A          B          C          D          E          F          G
    1    3.1 -----  1.6       17.2 ----- 22.9 ----- 34.4 ----- 44.4 ----- 52.1
          |          |          |          |          |          |          |
    2    4.7 -----[SWAN]----- 11.5 -----@17.2@      35.9 ----- 46.7 ----- 59.8
          |          |                     |          |                     |
    3   11.0 -----  5.5       24.6 ->>>- 17.2 -<<<- 26.5       90.3 ----- 80.6
          |                     |          #                     |          |
    4   22.8 ----- 29.4 ----- 32.1       71.1 ----- 80.8 -----[BEAR]----- 91.7
          |          |          |          |          |          |          |
    5   28.0 ----- 33.2 ----- 42.3 ----- 61.5 ----- 71.1       97.2 ----- 94.5

    Swan 82.8% [=========================================.........] 17.2% Bear
    """
  options = "--town 4 --head-start 'sign C3 D3, sign E3 D3' --swan computer --bear human"
  input = "hint\nmap\n"
  stdout = opening(4) + """
    The Bear's chance from each corner, in percent, if nothing more is placed:
          A          B          C          D          E          F          G
    1    3.9 -----  1.9       32.2 ----- 40.9 ----- 52.5 ----- 60.5 ----- 66.1
          |          |          |          |          |          |          |
    2    5.8 -----[SWAN]----- 23.4 ----- 38.1       56.1 ----- 62.8 ----- 71.7
          |          |                     |          |                     |
    3   13.6 -----  6.8       46.9 ->>>-@50.0@-<<<- 53.1       93.2 ----- 86.4
          |                     |          |                     |          |
    4   28.3 ----- 37.2 ----- 43.9       61.9 ----- 76.6 -----[BEAR]----- 94.2
          |          |          |          |          |          |          |
    5   33.9 ----- 39.5 ----- 47.5 ----- 59.1 ----- 67.8       98.1 ----- 96.1

    Swan 50.0% [=========================.........................] 50.0% Bear

    The Swan puts a gate between D3 and D4.   Bear 50.0% -> 17.2%
    He wanders from D3 to D2.                 Bear 17.2% -> 17.2%

    {after_the_turn}

    Bear, your move (2 gates and 3 signs left):
    sign C2 D2                                Bear 17.2% -> 45.1%
    gate C2 D2                                Bear 17.2% -> 33.0%
    sign C2 C1                                Bear 17.2% -> 32.4%
    Bear, your move (2 gates and 3 signs left):

    {after_the_turn}

    Bear, your move (2 gates and 3 signs left):
    You turn in for the night, and leave him wandering.

    """
  expect_transcript(options, input, stdout)
}

test "a pass is reported, in the last town and with a head start in two lists" with scenarios {
  options = "--head-start 'sign D2 D3' --town 18446744073709551615 --bear human"
    + " --head-start 'gate E3 D3, sign D4 D3'"
  input = "pass\n"
  stdout = opening(u64.max_value()) + """
    The Swan's chance from each corner, in percent, if nothing more is placed:
          A          B          C          D          E          F          G
    1   92.0 ----- 89.3 ----- 81.4       56.0 ----- 46.5       15.0 ----- 12.7
          |          |          |          |          |          |          |
    2   94.6 ----- 94.6       73.5 ----- 65.6 ----- 37.0 ----- 17.3       10.5
          |          |                     v          |          |          |
    3   97.1 -----[SWAN]----- 95.7 -----@95.7@--#-- 18.5 -----[BEAR]-----  8.2
          |          |          |          ^                     |          |
    4   96.8       95.9 ----- 91.5 ----- 85.0 ----- 65.5       13.6 ----- 14.0
          |          |          |          |          |          |          |
    5   96.5 ----- 96.2       89.3 ----- 87.1       46.1 ----- 26.7 ----- 20.4

    Swan 95.7% [================================================..] 4.3% Bear

    Swan, your move (2 gates and 3 signs left):
    The Swan passes.                          Swan 95.7% -> 95.7%
    He wanders from D3 to C3.                 Swan 95.7% -> 95.7%

    The Bear's chance from each corner, in percent, if nothing more is placed:
          A          B          C          D          E          F          G
    1    8.0 ----- 10.7 ----- 18.6       44.0 ----- 53.5       85.0 ----- 87.3
          |          |          |          |          |          |          |
    2    5.4 -----  5.4       26.5 ----- 34.4 ----- 63.0 ----- 82.7       89.5
          |          |                     v          |          |          |
    3    2.9 -----[SWAN]-----@ 4.3@-----  4.3 --#-- 81.5 -----[BEAR]----- 91.8
          |          |          |          ^                     |          |
    4    3.2        4.1 -----  8.5 ----- 15.0 ----- 34.5       86.4 ----- 86.0
          |          |          |          |          |          |          |
    5    3.5 -----  3.8       10.7 ----- 12.9       53.9 ----- 73.3 ----- 79.6

    Swan 95.7% [================================================..] 4.3% Bear

    Bear, your move (2 gates and 3 signs left):
    You turn in for the night, and leave him wandering.

    """
  expect_transcript(options, input, stdout)
}
