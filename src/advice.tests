// What `try`, `hint` and `plan` print. planner.tests checks how a plan is worked out.
import ./helpers { at, lay, open_duel, reply, start_night, two_people, uniform_layout }

// Two people type a line each in turn, on the first dice that take him along this route.
fn night_after(town: u64, lines: [Text], route: Str) -> Session {
  start = Duel.new(Town.generate(town))
  for secret in 0..=255 {
    var game = copy start, rolls = Dice.new([u8(secret); 16]), is_on_route = true
    for stop in route.words() {
      game.play(:pass, rolls.roll())
      if game.walker != at(stop) { is_on_route = false }
    }

    if not is_on_route { continue }
    var night = start_night(start, two_people, [u8(secret); 16])
    for line in lines { night.respond(line) }
    return night
  }

  panic("no dice take him along {route}")
}

// What's printed for a line, up to the prompt that has to follow it.
fn answer(take night: Session, line: Str) -> Text {
  output = reply(edit night, line)
  (said, some(prompt)) = output.cut_last('\n') else panic("there's no prompt")
  expect prompt.ends_with(", your move (2 gates and 3 signs left):")
  said
}

test "a hint, a try and the move itself all show the same odds" (seed: u64, is_bears_turn: Bool) {
  var night = start_night(Duel.new(Town.generate(seed)))
  if is_bears_turn { night.respond("pass") }

  hints = reply(edit night, "hint").lines().map(line => "{line}")
  expect hints.size == 4 and hints[0].starts_with(commands.spell(computer.choose(night.game)))
  for hint in hints[..3] {
    (move, shift) = (hint[..sentence_width].trim(), hint[sentence_width..])
    preview = reply(edit night, "try {move}")
    expect preview.lines().has(hint)
    expect preview.contains("@{shift.cut_last(' ').1?.trim_suffix("%") else ""}@")

    var played = start_night(night.game)
    expect reply(edit played, move).lines()[0].ends_with(shift)
  }
}

test "a plan lists the three best outlooks, and equals keep the order of a hint" {
  set_time_limit(120s)
  (town, listed) = each(
    (
      7,
      """
        sign F2 E2                                Swan 50.0% -> 68.7%, outlook 50.0%
        gate E2 F2                                Swan 50.0% -> 64.6%, outlook 45.0%
        sign E2 E3                                Swan 50.0% -> 62.0%, outlook 40.8%
        """,
    ),
    (
      4,
      """
        sign E4 D4                                Swan 50.0% -> 64.5%, outlook 46.8%
        sign D4 D3                                Swan 50.0% -> 65.9%, outlook 46.7%
        sign G3 G2                                Swan 50.0% -> 61.9%, outlook 42.3%
        """,
    ),
    (
      6,
      """
        sign E3 D3                                Swan 50.0% -> 65.0%, outlook 49.8%
        gate D3 E3                                Swan 50.0% -> 61.4%, outlook 45.4%
        sign F3 F4                                Swan 50.0% -> 58.9%, outlook 45.4%
        """,
    ),
  )
  expect answer(night_after(u64(town), [], ""), "plan") == listed
}

test "a plan lists all the moves if there are fewer than three" {
  // A gate anywhere on a single winding street would cut off an inn.
  var map = uniform_layout(:missing)
  lay(edit map, "A3 A2 A1 B1 C1 D1 E1 F1 G1 G2 F2 E2 D2 C2 B2 B3 C3 D3 E3 F3", :open)
  lay(edit map, "F3 F4 E4 D4 C4 B4 A4 A5 B5 C5 D5 E5 F5 G5 G4 G3", :open)
  night = start_night(Duel.new(Town.of(map)))
  listed = answer(night, "plan")
  expect listed.starts_with("pass ") and listed.lines().size == 1
}

test "the working for a sign has each exit, in reading order" {
  expect answer(night_after(7, [], ""), "plan sign F2 E2") == """
    At D2, the Bear's best is sign B4 C4      Swan 63.9% -> 48.8%
    At C3, the Bear's best is sign B4 C4      Swan 73.1% -> 50.4%
    At E3, the Bear's best is sign B4 C4      Swan 67.1% -> 49.6%
    At D4, the Bear's best is sign B4 C4      Swan 70.7% -> 51.2%
    sign F2 E2                                Swan 50.0% -> 68.7%, outlook 50.0%
    """
}

test "the working for a gate leaves out the exit that it shuts" {
  expect answer(night_after(6, [], ""), "PLAN  gate d3 e3") == """
    At D2, the Bear's best is sign D3 D2      Swan 44.1% -> 25.2%
    At C3, the Bear's best is sign B3 B2      Swan 74.5% -> 63.9%
    At D4, the Bear's best is sign C4 D4      Swan 65.6% -> 47.0%
    gate D3 E3                                Swan 50.0% -> 61.4%, outlook 45.4%
    """
}

test "a pass has its working too" {
  expect answer(night_after(6, [], ""), "plan pass") == """
    At D2, the Bear's best is sign B3 B2      Swan 40.3% -> 27.1%
    At C3, the Bear's best is sign B3 C3      Swan 68.5% -> 57.5%
    At E3, the Bear's best is sign D3 E3      Swan 31.5% -> 14.9%
    At D4, the Bear's best is sign C4 D4      Swan 59.7% -> 40.3%
    pass                                      Swan 50.0% -> 50.0%, outlook 35.0%
    """
}

test "a rival who rests always passes, but one who only passed may reply" {
  expect answer(night_after(7, ["pass", "rest"], "D2 E2"), "plan sign F2 E2") == """
    At D2, the Bear's best is pass            Swan 63.9% -> 63.9%
    At E3, the Bear's best is pass            Swan 67.1% -> 67.1%
    sign F2 E2                                Swan 33.5% -> 65.5%, outlook 65.5%
    """

  working = answer(night_after(7, ["pass", "pass"], "D2 E2"), "plan sign F2 E2")
  expect working.count("the Bear's best is sign B4 C4") == 2 and working.ends_with("outlook 49.2%")
}

test "an exit to an inn has no reply" {
  expect answer(night_after(7, ["pass", "pass", "pass"], "D2 E2 F2"), "plan pass") == """
    At F1, the Swan's best is sign F1 E1      Bear 82.0% -> 66.9%
    At E2, the Swan's best is sign F2 E2      Bear 66.5% -> 34.5%
    At G2, he lies down at the Bear           Bear 100.0% -> 100.0%
    At F3, the Swan's best is sign G3 G4      Bear 85.2% -> 71.6%
    pass                                      Bear 83.4% -> 83.4%, outlook 68.3%
    """

  // In town 4, the Bear is at F4.
  working = answer(night_after(4, ["pass", "pass"], "D4 E4"), "plan pass")
  expect working.lines().has("At F4, he lies down at the Bear           Swan  0.0% -> 0.0%")
}

test "a plan neither shows the dice nor uses them" {
  set_time_limit(120s)
  var nights = [0, 1].map(secret => start_night(open_duel(), two_people, [u8(secret); 16]))
  expect nights[0].take_output() == nights[1].take_output()
  expect reply(edit nights[0], "plan") == reply(edit nights[1], "plan")
  var quiet = start_night(open_duel())
  for _ in 0..3 {
    expect reply(edit nights[0], "pass") == reply(edit quiet, "pass")
  }
}

test "a mistyped or forbidden move gets the answer that try gives it" {
  (move, reason) = each(
    ("gate A3 A4", "A street to an inn's door has to stay clear."),
    ("gate A1 C1", "No street joins those two. Name the ends of a single block."),
    ("gate C2", "Name the two ends of a street, as in: gate C2 D2"),
    ("sign H1 G1", "Junctions run from A1 to G5."),
    ("gate F1 G1", "That would leave no way to the Swan from G1."),
  )
  expect answer(night_after(7, [], ""), "{each("plan", "try")} {move}") == reason
}
