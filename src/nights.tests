// Whole nights, with a referee who checks every line that's printed.
import ./duel { Move }
import ./head_start
import ./helpers { Attempt, gate, open_duel, sign, two_people }
import ./referee { Referee }
import ./session { Keeper, Keepers }
import ./town { Town }

type Action = play(Attempt) | preview(Attempt) | plan(Attempt) | map

test "all that two people are shown is true, whatever they do" (
  seed: u64,
  secret: [u8; 16],
  actions: [Action; 20],
  resting_after: u8,
) {
  var referee = Referee.new(Town.generate(seed), secret, two_people)
  for index, action in actions {
    if index == resting_after % 32 and not referee.is_over() { referee.rest() }
    if referee.is_over() { break }
    match action {
      :play(attempt) => referee.play(attempt.move())
      :preview(attempt) => referee.preview(attempt.move())
      :plan(attempt) => referee.plan_move(attempt.move())
      :map => referee.map()
    }
  }

  while not referee.is_over() { referee.rest() }
}

test "all that's shown is true, whoever keeps the inns" {
  set_time_limit(120s)
  keepers = Keepers { swan: each(Keeper.all), bear: each(Keeper.all) }
  var referee = Referee.new(Town.generate(7), [3; 16], keepers)
  for move in [gate("C3", "C4"), :pass, sign("E4", "F4")] {
    if referee.is_over() { break }
    referee.preview(move)
    referee.plan_move(move)
    referee.play(move)
  }

  while not referee.is_over() { referee.rest() }
}

test "a head start's pieces stand all night, in every map and chance that's shown" {
  set_time_limit(120s)
  entries = head_start.entries_of("sign E4 E5, gate D3 D4, gate D4 E4, gate E2 E3")
  keepers =
    each(Keepers { swan: :human, bear: :shrewd }, Keepers { swan: :computer, bear: :computer })
  var referee = Referee.new(head_start.set_up(Town.generate(4), entries), [3; 16], keepers)
  while not referee.is_over() { referee.rest() }
}

test "an innkeeper is asked until the last piece is placed, and then passes" {
  gates: List<Move> = [gate("A1", "B1"), gate("C1", "D1")]
  signs: List<Move> = [sign("A5", "B5"), sign("C5", "D5"), sign("E5", "F5")]
  pieces = each(gates + signs, signs + gates)
  var referee = Referee.new(open_duel().town, [0; 16], two_people)
  for piece in pieces {
    referee.preview(gate("E1", "F1"))
    referee.preview(sign("E1", "F1"))
    referee.play(piece)
    referee.play(:pass)
  }

  expect referee.game.turn == :bear and referee.game.stock(:swan).is_empty()
  referee.plan_move(sign("E1", "F1"))
  referee.rest()
  expect referee.is_over()
}

test "hints list the best moves that are left, each of them once" {
  var referee = Referee.new(Town.generate(u64(each(5..9))), [3; 16], two_people)
  for move in [gate("C3", "D3"), sign("E3", "D3"), gate("D3", "D4"), :pass] {
    referee.play(move)
    referee.hint()
  }

  expect referee.game.stock(:swan).gates == 0
}

test "a plan lists the best moves against a rival who has few pieces, or none, or rests" {
  set_time_limit(120s)
  var referee = Referee.new(open_duel().town, [0; 16], two_people)
  for piece in [sign("A5", "B5"), sign("C5", "D5"), sign("E5", "F5"), gate("A1", "B1")] {
    referee.play(piece)
    referee.play(:pass)
  }

  match each("few", "none", "rests") {
    "few" => referee.play(:pass)
    "none" => referee.play(gate("C1", "D1"))
    else => referee.rest()
  }

  referee.plan()
}
