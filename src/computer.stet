// Rates moves by the odds, and picks the strongest. It's given only the duel, and never the dice.
import ./duel { Duel, Move, Piece, Placement, Stock }
import ./grid { junction_count }
import ./layout { Layout }
import ./odds { Chance, Odds, true_chance }
import ./town { Town }

// The mover's true chance once this move is made, from where the sleepwalker stands. It's the
// average of the chances at his exits, so it already allows for the block that he's about to walk.
pub spec fn worth(game: Duel, move: Move) -> Int {
  true_chance(game.map_after(move), game.turn, game.walker)
}

pub fn chance_after(game: Duel, move: Move) -> Chance {
  claim succeeds == game.allows(move)
  claim if succeeds { result == worth(game, move) }

  Odds.of(game.town_after(move)).chance(game.turn, game.walker)
}

pub data Rated { move: Move, chance: Chance }

// Every allowed move, strongest first. Among equals a pass comes first, since it saves a piece, and
// then a gate, since a sign can do more later. A gate is listed once from each of its ends.
pub fn ranked_moves(game: Duel) -> List<Rated> uses nothing {
  claim every rated in result {
    game.allows(rated.move) and rated.chance == worth(game, rated.move)
  }

  claim every move: Move {
    if game.allows(move) { result.any(rated => rated.move == move) }
  }

  claim every rated in result { rated.chance <= result[0].chance }

  moves = all_moves()
  var ranked = List<Rated>()
  for move in moves {
    chance = chance_after(game, move) catch _ { continue }
    ranked.push(Rated { move, chance })
  }

  ranked.sort_by(rated => -rated.chance)
  ranked
}

// No allowed move gives the mover a better chance.
pub spec fn is_best(game: Duel, move: Move) -> Bool {
  every other: Move {
    if game.allows(other) { worth(game, other) <= worth(game, move) }
  }
}

pub fn choose(game: Duel) -> Move uses nothing {
  claim game.allows(result), is_best(game, result)

  ranked_moves(game)[0].move
}

// A gate can be named from either end, and a list of moves only needs it from the first.
pub fn is_repeat(move: Move) -> Bool {
  move is :place(placed) and placed.piece is :gate and placed.from > placed.to
}

// An allowed move, and the town that it leaves.
pub data Choice { move: Move, town: Town }

pub spec fn Choice.is_true_of(self, map: Layout, stock: Stock) -> Bool {
  @move.is_allowed(map, stock) and @town.layout == @move.applied_to(map)
}

// What an innkeeper with these pieces could do to a town, in the order that's preferred among
// equals.
pub fn choices(town: Town, stock: Stock) -> List<Choice> {
  claim every choice in result { choice.is_true_of(town.layout, stock) }
  claim every move: Move {
    if move.is_allowed(town.layout, stock) {
      result.any(choice => choice.town.layout == move.applied_to(town.layout))
    }
  } by {
    // A gate leaves the same map from either end.
    prove result.any(choice => choice.move == as_listed(move))
  }

  var found = List<Choice>()
  for move in all_moves() {
    if is_repeat(move) { continue }
    after = move.try_on(town, stock) catch _ { continue }
    found.push(Choice { move, town: after })
  }

  found
}

spec fn as_listed(move: Move) -> Move {
  :place(placed) = move else return move
  if is_repeat(move) {
    :place(Placement { ..placed, from: placed.to, to: placed.from })
  } else {
    move
  }
}

// Every move that can be written down, which leaves it to the duel's rules to weed them out.
fn all_moves() -> List<Move> {
  claim every move: Move { result.has(move) }

  pairs = junction_count * junction_count
  var moves = List.filled_by(1 + 2 * pairs, number => {
    if number == 0 { return Move.pass }
    pair = (number - 1) % pairs
    piece: Piece = if number <= pairs { :gate } else { :sign }
    Move.place(Placement { piece, from: pair / junction_count, to: pair % junction_count })
  })

  prove every move: Move { moves[number_of(move)] == move }
  moves
}

spec fn number_of(move: Move) -> Int {
  :place(Placement { piece, from, to }) = move else return 0
  1 + (if piece is :gate { from } else { junction_count + from }) * junction_count + to
}
