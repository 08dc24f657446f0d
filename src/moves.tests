import ./duel { Duel }
import ./helpers { Attempt, open_duel, town_with_pieces }
import ./model

test "the allowed moves are the model's, with each map once" (seed: u64, attempts: [Attempt; 8]) {
  game = Duel.new(town_with_pieces(seed, attempts))
  found = allowed(game.town, Stock {})
  expect found.all(choice => choice.town == game.town_after(choice.move))

  maps = Set.of(found.map(choice => choice.town.layout))
  expect maps.size == found.size
  expect maps == Set.of(model.hints(game).map(hint => game.town_after(hint.move).layout))
}

test "only the pieces that are left give choices" {
  stock = Stock { gates: each(0, 1), signs: each(0, 1) }
  moves = allowed(open_duel().town, stock).map(choice => choice.move)
  expect moves[0] == :pass
  for piece in Piece.all {
    is_offered = moves.any(move => move is :place(placed) and placed.piece == piece)
    expect is_offered == (stock.count(piece) > 0)
  }
}
