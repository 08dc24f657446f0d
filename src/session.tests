// Commands and turns. advice.tests and reports.tests cover the session's other parts.
import ./helpers { against_computer, open_duel, reply, start_night, two_people }

// A line that shifts a chance pads its sentence to this width, so that the figures line up.
const sentence_width = 42

test "two people take turns, and each sees the map from their own side" {
  var night = start_night(open_duel())
  said = reply(edit night, "gate a1 b1")
  expect said.starts_with("The Swan puts a gate between A1 and B1.")
  expect said.contains("The Bear's chance from each corner")
  expect said.ends_with("Bear, your move (2 gates and 3 signs left):")
  expect reply(edit night, "pass").ends_with("Swan, your move (1 gate and 3 signs left):")
  expect night.route.size == 3
}

test "the computer answers at once with its best move" {
  var night = start_night(open_duel(), against_computer), by_hand = start_night(open_duel())
  night.respond("pass")
  by_hand.respond("pass")
  by_hand.respond(commands.spell(computer.choose(by_hand.game)))
  expect night.game == by_hand.game and night.game.turn == :swan
}

test "a shrewd innkeeper answers with the move that a plan lists first in its place" {
  set_time_limit(120s)
  line = each("pass", "rest")
  start = Duel.new(Town.generate(4))
  var by_hand = start_night(start)
  by_hand.respond(line)
  plan = reply(edit by_hand, "plan")
  :play(listed) = commands.parse(plan[..sentence_width]) else panic("a plan lists moves")

  var night = start_night(start, Keepers { swan: :human, bear: :shrewd })
  played = reply(edit night, line).lines().filter(said => said.starts_with("The Bear "))
  expect played[0].starts_with(story.move_made(:bear, listed))
}

test "a refused move is explained, and the same player is asked again" {
  var night = start_night(open_duel())
  night.respond("gate a1 b1")
  (line, reason) = each(
    ("gate a1 c1", "No street joins those two. Name the ends of a single block."),
    ("sign b1 a1", "That street already has a gate or a sign."),
    ("gate a3 b3", "A street to an inn's door has to stay clear."),
    ("gate a1 a2", "That would leave no way to a bed from A1."),
    ("gate a2 b2", "That would leave no way to the Bear from A1."),
    ("gate a1 a9", "Junctions run from A1 to G5."),
  )
  expect reply(edit night, each("", "try ", "plan ") + line)
    == "{reason}\nBear, your move (2 gates and 3 signs left):"
}

test "a player is told which kind of piece has run out" {
  (placed, reason) = each(
    ("gate a1 b1,gate c1 d1,gate e1 f1", "You have no gates left."),
    ("sign a5 b5,sign c5 d5,sign e5 f5,sign e1 f1", "You have no signs left."),
  )
  (allowed, some(one_too_many)) = placed.cut_last(',') else panic("there are several moves")
  var night = start_night(open_duel())
  for line in allowed.split(',') {
    night.respond(line)
    night.respond("pass")
  }

  expect reply(edit night, one_too_many).lines()[0] == reason
}

test "an innkeeper who rests isn't asked again, and the rival plays on" {
  var night = start_night(open_duel())
  expect reply(edit night, "rest").ends_with("Bear, your move (2 gates and 3 signs left):")
  expect reply(edit night, "gate a1 b1").ends_with("Bear, your move (1 gate and 3 signs left):")
  expect reply(edit night, "rest").ends_with(" wins!") and night.game.stock(:swan) == duel.Stock {}
}

// Lines that don't use a turn.
table Aside   | line: Str {
  map         | "map"
  help        | "help"
  nonsense    | "where next?"
  hint        | "hint"
  preview     | "try sign e3 d3"
  bad_preview | "try gate a3 b3"
  working     | "plan sign e3 d3"
  bad_working | "plan gate a3 b3"
  refused     | "gate a1 g5"
}

test "nothing that's said between moves changes the night" (asides: [Aside; 4], secret: [u8; 16]) {
  var quiet = start_night(open_duel(), two_people, secret)
  var chatty = start_night(open_duel(), two_people, secret)
  for line in ["sign c3 d3", "pass", "gate b2 c2", "pass", "pass"] {
    if quiet.is_over() { break }
    for aside in asides { chatty.respond(aside.line) }
    chatty.respond(line)
    quiet.respond(line)
    expect chatty.game == quiet.game
  }
}

test "until he moves, nothing that's shown depends on the dice" (
  asides: [Aside; 4],
  secrets: ([u8; 16], [u8; 16]),
) {
  var one = start_night(open_duel(), against_computer, secrets.0)
  var other = start_night(open_duel(), against_computer, secrets.1)
  expect one.take_output() == other.take_output()
  for aside in asides {
    expect reply(edit one, aside.line) == reply(edit other, aside.line)
  }
}

test "any line at all gets an answer" (line: Text) {
  var night = start_night(open_duel())
  expect reply(edit night, line).ends_with("left):") or night.is_over()
}

test "a night plays to its end, whoever keeps the inns" {
  set_time_limit(120s)
  keepers = Keepers { swan: each(Keeper.all), bear: each(Keeper.all) }
  var night = start_night(Duel.new(Town.generate(3)), keepers, [3; 16])
  while not night.is_over() {
    if night.is_watched() {
      night.play_on()
    } else {
      night.respond(commands.spell(computer.choose(night.game)))
    }
  }

  winner = night.game.winner() else panic("nobody quit")
  output = night.take_output().join("\n")
  expect output.ends_with(story.ending(winner, night.route.size - 1))
  expect output.lines().all(line => line.size <= 80)
}

// If each of these turns rated every move, the test would run past its time limit.
test "a long night doesn't stall while the computer holds pieces that it has no use for" {
  watched = Keepers { swan: :computer, bear: :computer }
  var night = start_night(Duel.new(Town.generate(8127)), watched, [15; 16])
  while not night.is_over() { night.play_on() }
  expect night.route.size == 9969 and night.game.winner() == :swan
  expect Inn.all.all(inn => night.game.stock(inn).gates == 1)
}

// Planning afresh on each of these turns would take hours.
test "a long night doesn't stall while a shrewd innkeeper holds a piece" {
  set_time_limit(120s)
  watched = Keepers { swan: :shrewd, bear: :computer }
  var night = start_night(Duel.new(Town.generate(8127)), watched, [15; 16])
  while not night.is_over() { night.play_on() }
  expect night.route.size == 9969 and night.game.stock(:swan).gates == 1
}

test "help gives the commands, the limits on pieces and the map's legend" {
  var night = start_night(open_duel())
  help = reply(edit night, "help")
  expect help.contains(
    each("try gate C2 D2", "plan gate C2 D2", "a way to each inn", "@ sleepwalker")
  )
}

test "the help has both kinds of plan, after the hint" {
  var night = start_night(open_duel())
  help = reply(edit night, "help")
  expect help.ends_with("\nSwan, your move (2 gates and 3 signs left):")
  expect help.contains("""
    hint             list the strongest moves, as the computer rates them
    plan             list the strongest moves once your rival's reply is counted
    plan gate C2 D2  see your rival's best replies to a gate, a sign or a pass
    map              show the map again (so does an empty line)
    """)
}
