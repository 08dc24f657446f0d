import ./dice { Dice, Roll }
import ./helpers { Attempt, duel_after, open_duel, sign, town_with_pieces }
import ./model

test "no move at all beats the computer's" (seed: u64, rolls: [Roll; 8], turns: u8) {
  var game = Duel.new(Town.generate(seed))
  for roll in rolls[..turns % 9] {
    if game.winner() is none { game.play(choose(game), roll) }
  }

  best = chance_after(game, choose(game))
  expect best >= chance_after(game, :pass)
  for from in 0..junction_count {
    for to in 0..junction_count {
      for piece in Piece.all {
        chance = chance_after(game, :place(Placement { piece, from, to })) catch _ { continue }
        expect chance <= best
      }
    }
  }
}

test "each side shuts the exit that leads toward its rival" {
  var game = open_duel()
  expect choose(game) == sign("E3", "D3")
  game.play(:pass, 0)
  expect choose(game) == sign("C2", "D2")
}

test "it keeps its pieces when none would help" {
  var game = open_duel()
  for roll in [3, 3, 3] { game.play(:pass, roll) }
  expect game.winner() == :swan and choose(game) == :pass
}

test "among equals it prefers a pass, and then a gate" {
  var game = open_duel()
  game.play(sign("D2", "D3"), 0)
  ranks = ranked_moves(game).map(rated => {
    (-rated.chance, if rated.move is :place(placed) { 1 + Int(placed.piece is :sign) } else { 0 })
  })

  expect ranks.is_sorted()
  expect ranks.chunks_by(rank => rank.0).any(equals => Set.of(equals).size == 3)
}

test "the moves are ranked as the model's hints are, ties and all" (
  seed: u64,
  turns: [(Attempt, Roll); 9],
) {
  game = duel_after(seed, turns)
  ranked = ranked_moves(game).filter(rated => not is_repeat(rated.move))
  expect ranked.map(rated => model.Hint { move: rated.move, chance: rated.chance })
    == model.hints(game)
}

test "it beats an innkeeper who does nothing" {
  var rolls = Dice.new([2; 16]), wins = 0
  for seed in 0..20 {
    var game = Duel.new(Town.generate(u64(seed)))
    while game.winner() is none {
      game.play(if game.turn is :bear { choose(game) } else { :pass }, rolls.roll())
    }

    if game.winner() == :bear { wins += 1 }
  }

  expect wins >= 16
}

test "the choices are the ranked moves, with each map once" (seed: u64, attempts: [Attempt; 8]) {
  game = Duel.new(town_with_pieces(seed, attempts))
  found = choices(game.town, Stock {})
  expect found.all(choice => choice.town == game.town_after(choice.move))

  maps = Set.of(found.map(choice => choice.town.layout))
  expect maps.size == found.size
  expect maps == Set.of(ranked_moves(game).map(rated => game.town_after(rated.move).layout))
}

test "only the pieces that are left give choices" {
  stock = Stock { gates: each(0, 1), signs: each(0, 1) }
  moves = choices(open_duel().town, stock).map(choice => choice.move)
  expect moves[0] == :pass
  for piece in Piece.all {
    is_offered = moves.any(move => move is :place(placed) and placed.piece == piece)
    expect is_offered == (stock.count(piece) > 0)
  }
}
