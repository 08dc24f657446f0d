import ./dice { Dice, Roll }
import ./duel { Piece, Placement }
import ./grid { junction_count }
import ./helpers { Attempt, duel_after, open_duel, sign }
import ./model
import ./town { Town }

test "no move at all beats the computer's" (seed: u64, rolls: [Roll; 8], turns: u8) {
  var game = Duel.new(Town.generate(seed))
  for roll in rolls[..turns % 9] {
    if game.winner() is none { game.play(choose(game), roll) }
  }

  best = chance_after(game, choose(game))
  expect best >= chance_after(game, :pass)
  for from in 0..junction_count {
    for to in 0..junction_count {
      for piece in Piece.all {
        chance = chance_after(game, :place(Placement { piece, from, to })) catch _ { continue }
        expect chance <= best
      }
    }
  }
}

test "each side shuts the exit that leads toward its rival" {
  var game = open_duel()
  expect choose(game) == sign("E3", "D3")
  game.play(:pass, 0)
  expect choose(game) == sign("C2", "D2")
}

test "it keeps its pieces when none would help" {
  var game = open_duel()
  for roll in [3, 3, 3] { game.play(:pass, roll) }
  expect game.winner() == :swan and choose(game) == :pass
}

test "among equals it prefers a pass, and then a gate" {
  var game = open_duel()
  game.play(sign("D2", "D3"), 0)
  ranks = ranked_moves(game).map(rated => {
    (-rated.chance, if rated.move is :place(placed) { 1 + Int(placed.piece is :sign) } else { 0 })
  })

  expect ranks.is_sorted()
  expect ranks.chunks_by(rank => rank.0).any(equals => Set.of(equals).size == 3)
}

test "the moves are ranked as the model's hints are, ties and all" (
  seed: u64,
  turns: [(Attempt, Roll); 9],
) {
  game = duel_after(seed, turns)
  ranked = ranked_moves(game)
  expect ranked.map(rated => model.Hint { move: rated.move, chance: rated.chance })
    == model.hints(game)
}

test "it beats an innkeeper who does nothing" {
  var rolls = Dice.new([2; 16]), wins = 0
  for seed in 0..20 {
    var game = Duel.new(Town.generate(u64(seed)))
    while game.winner() is none {
      game.play(if game.turn is :bear { choose(game) } else { :pass }, rolls.roll())
    }

    if game.winner() == :bear { wins += 1 }
  }

  expect wins >= 16
}
