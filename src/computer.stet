// Rates moves by the odds, and picks the strongest. It's given only the duel, and never the dice.
import ./duel { Duel, Move, Piece, Placement }
import ./grid { Direction, junction_count }
import ./odds { Chance, Odds }

// The mover's chance once this move is made, from where the sleepwalker stands. It's the average of
// the chances at his exits, so it already allows for the block that he's about to walk.
pub fn chance_after(game: Duel, move: Move) -> Chance {
  claim succeeds == game.allows(move)

  Odds.of(game.town_after(move)).chance(game.turn, game.walker)
}

pub data Rated { move: Move, chance: Chance }

// Every allowed move, strongest first. Among equals a pass comes first, since it saves a piece, and
// then a gate, since a sign can do more later.
pub fn ranked_moves(game: Duel) -> List<Rated> uses nothing {
  var ranked = List<Rated>()
  for move in candidates() {
    chance = chance_after(game, move) catch _ { continue }
    ranked.push(Rated { move, chance })
  }

  ranked.sort_by(rated => -rated.chance)
  ranked
}

pub fn choose(game: Duel) -> Move uses nothing { ranked_moves(game)[0].move }

fn candidates() -> List<Move> {
  var moves: List<Move> = [:pass]
  for piece in Piece.all {
    for from in 0..junction_count {
      for direction in Direction.all {
        to = grid.neighbor(from, direction) else continue
        if piece is :sign or from < to { moves.push(:place(Placement { piece, from, to })) }
      }
    }
  }

  moves
}
