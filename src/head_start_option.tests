// `--head-start` from the command line. head_start.tests has the rules for the list itself.
import server/scenarios { CommandResult, run_command }
import ./main { opening, with_game }

const four_pieces = "--town 4 --head-start 'sign E4 E5, gate D3 D4, gate D4 E4, gate E2 E3'"

// Lists that are accepted.

test "the first map shows a head start, and nothing else announces it" with scenarios {
  with_game(() => {
    result = run_command("--town 7 --head-start 'sign B4 C4'", input: "hint\n")
    expect result.exit_code == 0 and result.stderr == ""
    expect result.stdout == opening(7) + """
      The Swan's chance from each corner, in percent, if nothing more is placed:
            A          B          C          D          E          F          G
      1   56.4 ----- 43.8 ----- 35.7 ----- 28.6 ----- 20.7 ----- 12.8 -----  6.4
            |          |          |          |                     |          |
      2   69.1       39.3 ----- 34.8 ----- 29.3 ----- 22.5 ----- 11.3 -----[BEAR]
            |                                |          |          |          |
      3   81.7 ----- 76.0       32.9 -----@31.3@----- 26.9       10.0 -----  8.8
            |          |          |          |                                |
      4  [SWAN]----- 70.4 ->>>- 34.5 ----- 36.1 ----- 35.3 ----- 33.2       16.2
            |          |                     |          |          |          |
      5   85.5 ----- 71.0 ----- 57.1 ----- 43.3 ----- 36.6 ----- 31.2 ----- 23.7

      Swan 31.3% [================..................................] 68.7% Bear

      Swan, your move (2 gates and 3 signs left):
      sign F2 E2                                Swan 31.3% -> 50.0%
      gate E2 F2                                Swan 31.3% -> 45.3%
      sign D5 C5                                Swan 31.3% -> 42.0%
      Swan, your move (2 gates and 3 signs left):
      You turn in for the night, and leave him wandering.

      """
  })
}

test "the town can be named after the head start" with scenarios {
  set_time_limit(120s)
  with_game(() => {
    stdout = opening(7) + """
      The Swan's chance from each corner, in percent, if nothing more is placed:
            A          B          C          D          E          F          G
      1   67.5 ----- 56.8 ----- 49.7 ----- 42.4 ----- 31.1 ----- 19.7 -----  9.9
            |          |          |          |                     |          |
      2   78.2       53.3 ----- 49.8 ----- 46.4 ----- 37.1 ----- 18.3 -----[BEAR]
            |                                |          |          |          |
      3   88.8 ----- 88.3       66.8 -----@56.3@----- 46.7       16.3 ----- 14.4
            |          |          |          |                                |
      4  [SWAN]----- 87.8 ----- 77.3 -<<<- 65.3 ----- 60.3 ----- 55.9       26.8
            |          |                     |          |          |          |
      5   92.8 ----- 85.7 ----- 76.4 ----- 67.1 ----- 59.7 ----- 51.6 ----- 39.2

      Swan 56.3% [============================......................] 43.7% Bear

      Swan, your move (2 gates and 3 signs left):
      sign F2 E2                                Swan 56.3% -> 75.2%
      sign D3 C3                                Swan 56.3% -> 73.6%
      gate E2 F2                                Swan 56.3% -> 71.3%
      Swan, your move (2 gates and 3 signs left):
      sign D3 C3                                Swan 56.3% -> 73.6%, outlook 58.2%
      sign C3 C4                                Swan 56.3% -> 66.7%, outlook 52.0%
      sign F2 E2                                Swan 56.3% -> 75.2%, outlook 48.2%
      Swan, your move (2 gates and 3 signs left):
      You turn in for the night, and leave him wandering.

      """
    expect run_command("--head-start 'sign D4 C4' --town 7", input: "hint\nplan\n")
      == CommandResult { exit_code: 0, stdout }
  })
}

test "town 0 counts as a town that's named" with scenarios {
  with_game(() => {
    stdout = opening(0) + """
      The Swan's chance from each corner, in percent, if nothing more is placed:
            A          B          C          D          E          F          G
      1   90.1 ----- 87.9 ----- 84.1       52.0 ----- 36.5 ----- 29.5 ----- 22.6
            |          |          |          |          |                     |
      2   92.4       89.4 ----- 80.4 ----- 67.5       27.9 ----- 14.5 ----- 15.6
            |          |                     |          |          |          |
      3   94.6 -----[SWAN]----- 85.3 -----@70.3@-<<<- 32.7 -----[BEAR]-----  9.8
            |          |          |          |                     |          |
      4   91.4 ----- 92.3 ----- 85.6       58.0 ----- 35.1 ----- 18.9       13.8
            |                     |          |          |          |          |
      5   87.3 ----- 83.2 ----- 79.1 ----- 68.5       28.4 ----- 21.7 ----- 17.7

      Swan 70.3% [===================================...............] 29.7% Bear

      Swan, your move (2 gates and 3 signs left):
      You turn in for the night, and leave him wandering.

      """
    expect run_command("--town 0 --head-start 'sign E3 D3'")
      == CommandResult { exit_code: 0, stdout }
  })
}

test "a head start's streets are taken, and a try counts its pieces" with scenarios {
  with_game(() => {
    options = "--town 7 --head-start ' GATE c3 C4 ,sign f2  e2' --bear human"
    output = run_command(options, input: "gate C4 C3\nsign E2 F2\ntry sign D3 D4\n").stdout
    expect output.count("That street already has a gate or a sign.\n") == 2
    expect output.count("Swan, your move (2 gates and 3 signs left):\n") == 4
    expect output.lines().has("sign D3 D4                                Swan 64.8% -> 70.5%")
  })
}

test "a plan counts a head start's pieces" with scenarios {
  set_time_limit(120s)
  with_game(() => {
    output = run_command("{four_pieces} --bear shrewd", input: "plan\nplan pass\n").stdout
    plans = """
      Swan 83.7% [==========================================........] 16.3% Bear

      Swan, your move (2 gates and 3 signs left):
      sign D1 D2                                Swan 83.7% -> 96.1%, outlook 90.5%
      gate D1 D2                                Swan 83.7% -> 91.2%, outlook 86.2%
      sign G2 F2                                Swan 83.7% -> 91.6%, outlook 83.3%
      Swan, your move (2 gates and 3 signs left):
      At D2, the Bear's best is sign C2 C1      Swan 80.6% -> 66.3%
      At C3, the Bear's best is sign A3 A4      Swan 86.8% -> 76.3%
      At E3, the Bear's best is sign C2 C1      Swan 83.7% -> 71.7%
      pass                                      Swan 83.7% -> 83.7%, outlook 71.4%
      Swan, your move (2 gates and 3 signs left):
      You turn in for the night, and leave him wandering.

      """
    expect output.ends_with(plans)
  })
}

test "both kinds of computer count a head start's pieces" with scenarios {
  set_time_limit(120s)
  keeper = each("computer", "shrewd")
  with_game(() => {
    output = run_command("{four_pieces} --swan {keeper} --bear human").stdout
    expect output.lines().has("The Swan makes D1 to D2 one-way.          Bear 16.3% -> 3.9%")
  })
}

test "head starts that are given apart count as one list" with scenarios {
  with_game(() => {
    apart = run_command("--town 7 --head-start 'sign B4 C4' --head-start 'gate C2 D2'")
    expect apart == run_command("--town 7 --head-start 'sign B4 C4, gate C2 D2'")
      and apart.exit_code == 0
  })
}

// Lists that are refused, in the order that their mistakes are reported.

test "a head start without a town is refused, before any mistake in its list" with scenarios {
  options = each(
    "--head-start 'sign B4 C4, gate C2 D2'",
    "--head-start 'sign F2 E2' --swan computer",
    "--head-start 'sign D3 D4' --head-start 'sign C3 D3'",
    "--head-start 'sign B4 C4, pass'",
    "--head-start ',,,,'",
    "--head-start ''",
  )
  with_game(() => {
    stderr = "sleepwalker: A head start needs --town, since streets differ from town to town.\n"
    expect run_command(options) == CommandResult { exit_code: 2, stderr }
  })
}

test "a head start of five pieces is refused" with scenarios {
  with_game(() => {
    list = "sign B4 C4, sign F2 E2, gate C3 C4, gate C1 C2, gate E4 E5"
    stderr = "sleepwalker: The head start has too many entries: four is the most.\n"
    expect run_command("--town 7 --head-start '{list}'") == CommandResult { exit_code: 2, stderr }
  })
}

test "a bad entry in a head start is quoted on one line, and no night begins" with scenarios {
  not_a_piece = "That isn't a gate or a sign with two junctions (A1 to G5)."
  (list, entry, reason) = each(
    (
      "sign B4 C4, gate A1 C1",
      "gate A1 C1",
      "No street joins those two. Name the ends of a single block.",
    ),
    ("gate A2 B2", "gate A2 B2", "No street joins those two. Name the ends of a single block."),
    ("gate C2 D2, sign D2 C2", "sign D2 C2", "That street already has a gate or a sign."),
    ("sign B4 A4", "sign B4 A4", "A street to an inn's door has to stay clear."),
    ("gate A1 B1, gate A1 A2", "gate A1 A2", "That would leave no way to a bed from A1."),
    ("gate A1 B1, gate A3 B3", "gate A3 B3", "That would leave no way to the Bear from A1."),
    ("gate A5 B5", "gate A5 B5", "That would leave no way to the Bear from A5."),
    ("sign B4 C4, pass", "pass", not_a_piece),
    ("sign B4 C4,", "", not_a_piece),
    ("", "", not_a_piece),
    ("-gate C2 D2", "-gate C2 D2", not_a_piece),
    ("gate C2 D2\nsign B4 C4", `gate C2 D2\x0asign B4 C4`, not_a_piece),
  )
  with_game(() => {
    stderr = "sleepwalker: \"{entry}\" in the head start: {reason}\n"
    expect run_command("--town 7 --head-start '{list}'") == CommandResult { exit_code: 2, stderr }
  })
}

test "head starts that are given apart are refused as one list" with scenarios {
  with_game(() => {
    expect run_command("{four_pieces} --head-start 'sign D1 D2'").stderr
      .contains("four is the most")
    expect run_command("--town 7 --head-start 'gate A5 B5' --head-start 'sign B4 A4'")
      == CommandResult {
        exit_code: 2,
        stderr: "sleepwalker: \"sign B4 A4\" in the head start: A street to an inn's door has to stay clear.\n",
      }
  })
}
