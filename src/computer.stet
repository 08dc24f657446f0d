// Rates moves by the odds, and picks the strongest. It's given only the duel, and never the dice.
import ./duel { Duel, Move }
import ./moves
import ./odds { Chance, Odds, true_chance }

// The mover's true chance once this move is made, from where the sleepwalker stands. It's the
// average of the chances at his exits, so it already allows for the block that he's about to walk.
pub spec fn worth(game: Duel, move: Move) -> Int {
  true_chance(game.map_after(move), game.turn, game.walker)
}

pub fn chance_after(game: Duel, move: Move) -> Chance {
  claim succeeds == game.allows(move)
  claim if succeeds { result == worth(game, move) }

  Odds.of(game.town_after(move)).chance(game.turn, game.walker)
}

pub data Rated { move: Move, chance: Chance }

// The allowed moves, strongest first. Equals keep the order of `moves.allowed`.
pub fn ranked_moves(game: Duel) -> List<Rated> uses nothing {
  claim every rated in result {
    game.allows(rated.move) and rated.chance == worth(game, rated.move)
  }

  claim every move: Move {
    if game.allows(move) {
      result.any(rated => game.map_after(rated.move) == game.map_after(move))
    }
  }

  claim every rated in result { rated.chance <= result[0].chance }

  var ranked = moves.allowed(game.town, game.stock(game.turn)).map(choice => {
    Rated { move: choice.move, chance: Odds.of(choice.town).chance(game.turn, game.walker) }
  })

  ranked.sort_by(rated => -rated.chance)
  ranked
}

// No allowed move gives the mover a better chance.
pub spec fn is_best(game: Duel, move: Move) -> Bool {
  every other: Move {
    if game.allows(other) { worth(game, other) <= worth(game, move) }
  }
}

pub fn choose(game: Duel) -> Move uses nothing {
  claim game.allows(result), is_best(game, result)

  ranked_moves(game)[0].move
}
