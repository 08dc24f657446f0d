// How a plan is worked out, mostly against model.tests. advice.tests checks what `plan` prints.
import ./computer
import ./dice { Roll }
import ./helpers { Attempt, at, duel_after, open_duel, sign }
import ./model

test "a forecast agrees with playing the move out" (
  seed: u64,
  turns: [(Attempt, Roll); 9],
  attempt: Attempt,
  is_rival_resting: Bool,
) {
  game = duel_after(seed, turns)
  board = Board.of(game, is_rival_resting)
  forecast = board.forecast(attempt.move()) catch _ { board.forecast(:pass) }
  sequels = model.sequels(game, forecast.move, is_rival_resting)
  for model.Sequel { exit, reply, before, after } in sequels {
    expect forecast.replies[exit] == Reply { move: reply else :pass, before, after }
  }

  expect forecast.prospect(game.walker).outlook == model.outlook(sequels)
}

test "among equally good replies, it expects the one that's hinted first" {
  var game = Duel.new(Town.generate(42))
  replies = Board.of(game, false).forecast(:pass).replies
  game.play(:pass, 0)
  ranked = computer.ranked_moves(game)
  expect ranked[0].chance == ranked[2].chance
  expect replies[game.walker].move == ranked[0].move
}

test "a rival only replies with the pieces that they have left" {
  board = Board.of(open_duel(), false)
  reply_with = Board { ..board, rival_stock: Stock { gates: 1, signs: 0 } }.forecast(:pass).replies
  expect board.forecast(:pass).replies[at("D2")].move == sign("C2", "D2")
  expect reply_with[at("D2")].move is :place(placed) and placed.piece is :gate
}

test average {
  1001, 2 => 501
  1000, 3 => 333
  1001, 3 => 334
  2001, 4 => 500
  2002, 4 => 501
  1, 4    => 1
  1999, 2 => 999
}

test "every move is ranked as the model ranks it, ties and all" (
  seed: u64,
  turns: [(Attempt, Roll); 9],
) {
  game = duel_after(seed, turns)
  ranked = Plan.of(Board.of(game, true)).ranked(game.walker).map(prospect => {
    model.Prospect { move: prospect.move, outlook: prospect.outlook }
  })

  expect ranked == model.plan(game, true)
}
