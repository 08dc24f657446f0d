// These tests run the real main on a simulated machine.
import server/scenarios { run_command }

fn with_game(scene: fn()) { scenarios.run(main, autostart: false, scene) }

test "the end of input leaves the game, as quit does" with scenarios {
  with_game(() => {
    quit = run_command("--town 7", input: "quit\npass\n")
    expect quit == run_command("--town 7", input: "") and quit.exit_code == 0
    expect quit.stdout.starts_with("STEERING THE SLEEPWALKER, town 7\n")
    expect quit.stdout.ends_with("left):\nYou turn in for the night, and leave him wandering.\n")
  })
}

test "the town's seed doesn't decide his turns" with scenarios {
  with_game(() => {
    passes = "pass\n".repeat(12)
    nights = List.filled_by(3, _ => run_command("--town 7 --bear human", input: passes).stdout)
    expect Set.of(nights).size == 3
  })
}

test "the computer can keep both inns" with scenarios {
  with_game(() => {
    expect run_command("--swan computer").stdout.ends_with(" wins!\n")
  })
}

test "a bad option is refused" with scenarios {
  with_game(() => {
    result = run_command(each("--town -1", "--town 18446744073709551616", "--bear cat", "extra"))
    expect result.exit_code == 2 and result.stdout == ""
  })
}
