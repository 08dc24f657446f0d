// What's told of his walk. The referee in nights.tests checks every other line of a report.
import ./helpers { against_computer, open_duel, reply, start_night, two_people }

test "blocks that he walked in silence are told before the next piece is placed" {
  var night = start_night(open_duel(), against_computer)
  lines = reply(edit night, "rest").lines().map(line => "{line}")
  expect lines[1] == "He wanders on for 1 block, to {grid.name(night.route[1])}."
  expect lines[2].starts_with("The Bear makes")
}

test "the printed route is every block that he walked, from the center to his bed" (
  seed: u64,
  secret: [u8; 16],
) {
  var night = start_night(Duel.new(Town.generate(seed)), two_people, secret)
  var replay = copy night.game, rolls = Dice.new(secret), walked: List<Text> = ["D3"]
  while replay.winner() is none {
    replay.play(:pass, rolls.roll())
    walked.push(grid.name(replay.walker))
  }

  while not night.is_over() { night.respond("rest") }
  output = night.take_output().join("\n")
  (_, some(ending)) = output.cut_text("from start to finish:\n") else panic("no route is shown")
  expect ending.cut_text("\n\n").0.words().map(word => "{word}") == walked
  expect ending.contains("After {(walked.size - 1).with_commas()} blocks")
  expect ending.ends_with(
    if replay.winner() == :swan { "The Swan wins!" } else { "The Bear wins!" }
  )
}
