// The command line, with the real main on a simulated machine. `--head-start` has a file of its
// own, head_start_option.tests.
import server/scenarios { run_command }
import ./grid
import ./screen

pub fn with_game(scene: fn()) { scenarios.run(main, autostart: false, scene) }

pub const help_text = """
  gate C2 D2       close the street between C2 and D2
  sign C2 D2       make that street one-way, from C2 to D2
  pass             place nothing this turn
  rest             pass for the rest of the night
  try gate C2 D2   see the odds after a gate or a sign, without placing it
  hint             list the strongest moves, as the computer rates them
  plan             list the strongest moves once your rival's reply is counted
  plan gate C2 D2  see your rival's best replies to a gate, a sign or a pass
  map              show the map again (so does an empty line)
  help             show this list
  quit             leave the game

  A street holds one piece, for good, and a street to an inn's door holds none.
  Every corner has to keep a way to each inn.
  On the map:   @ sleepwalker   # gate   > < ^ v one-way signs
  """

// All that's printed before the first map.
pub fn opening(town: u64) -> Text {
  """
    STEERING THE SLEEPWALKER, town {town}

    A wealthy sleepwalker is out in the streets, and the Swan and the Bear each have
    a bed for him. Take turns to place a gate or a one-way sign. After each turn he
    wanders a block, picking evenly among the open exits, until he comes to an inn.

    {help_text}


    """
}

test "a night opens with the town's number, the story and the help" with scenarios {
  town: u64 = each(0, 7)
  with_game(() => {
    expect run_command("--town {town}").stdout.starts_with(opening(town) + "The Swan's chance")
  })
}

test "the end of input leaves the game, as quit does" with scenarios {
  with_game(() => {
    quit = run_command("--town 7", input: "quit\npass\n")
    expect quit == run_command("--town 7", input: "") and quit.exit_code == 0
    expect quit.stdout.starts_with("STEERING THE SLEEPWALKER, town 7\n")
    expect quit.stdout.ends_with("left):\nYou turn in for the night, and leave him wandering.\n")
  })
}

test "the town that's named is the one that's played" with scenarios {
  with_game(() => {
    var seeds = List<u64>()
    for options in ["--town 18446744073709551615", "", "", ""] {
      lines = run_command(options).stdout.lines().map(line => "{line}")
      seed = lines[0].cut_last(' ').1?.to_u64() else panic("the town has no number")
      heading = lines.find_where(line => line.starts_with("The Swan's chance")) else panic("no map")
      map = lines[heading + 1..].first_items(screen.map_height)
      screen.expect_odds_map(map, Town.generate(seed), :swan, grid.center)
      seeds.push_unique(seed)
    }

    expect seeds.size == 4 and seeds[0] == u64.max_value()
  })
}

test "the town's seed doesn't decide his turns" with scenarios {
  with_game(() => {
    passes = "pass\n".repeat(12)
    nights = List.filled_by(3, _ => run_command("--town 7 --bear human", input: passes).stdout)
    expect Set.of(nights).size == 3
  })
}

test "each inn goes to the keeper that's asked for" with scenarios {
  set_time_limit(120s)
  (options, asked) = each(
    ("", "Swan Swan"),
    ("--bear human", "Swan Bear"),
    ("--swan computer --bear human", "Bear Bear"),
    ("--bear shrewd", "Swan Swan"),
  )
  with_game(() => {
    // Town 7's inns are four blocks away, so he's still out after three turns.
    output = run_command("--town 7 {options}", input: "pass\n").stdout
    prompts = output.lines().filter(line => line.contains(", your move"))
    expect prompts.map(line => line[..4]).join(" ") == asked
  })
}

test "the computer can keep both inns" with scenarios {
  with_game(() => {
    expect run_command("--swan computer").stdout.ends_with(" wins!\n")
  })
}

test "in town 4, a shrewd Swan and a computer open differently" with scenarios {
  set_time_limit(120s)
  (keeper, opening) = each(
    ("shrewd", "The Swan makes E4 to D4 one-way.          Bear 50.0% -> 35.5%"),
    ("computer", "The Swan makes D4 to D3 one-way.          Bear 50.0% -> 34.1%"),
  )
  with_game(() => {
    expect run_command("--town 4 --swan {keeper} --bear human").stdout.lines().has(opening)
  })
}

test "a bad option is refused" with scenarios {
  with_game(() => {
    result = run_command(each("--town -1", "--town 18446744073709551616", "--bear cat", "extra"))
    expect result.exit_code == 2 and result.stdout == ""
  })
}

test "a keeper that doesn't exist is refused, with the names of those that do" with scenarios {
  with_game(() => {
    result = run_command("--town 7 --bear cat")
    expect result.exit_code == 2 and result.stdout == ""
    expect Keeper.all.all(keeper => result.stderr.contains(keeper.name))
  })
}

test "--help explains shrewd" with scenarios {
  with_game(() => {
    expect run_command("--help").stdout.contains(each("human, computer, shrewd", "best reply"))
  })
}

test "--help says that a head start needs a town" with scenarios {
  with_game(() => {
    expect run_command("--help").stdout.contains("A head start needs --town")
  })
}
