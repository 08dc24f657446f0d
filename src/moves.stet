// Lists the allowed moves, for the computer and the planner to choose from.
import ./duel { Move, Piece, Placement, Stock }
import ./grid { junction_count }
import ./layout { Layout }
import ./town { Town }

// An allowed move, and the town that it leaves.
pub data Choice { move: Move, town: Town }

pub spec fn Choice.is_true_of(self, map: Layout, stock: Stock) -> Bool {
  @move.is_allowed(map, stock) and @town.layout == @move.applied_to(map)
}

// What an innkeeper with these pieces could do to a town, with each gate once. The order is the one
// that's preferred among equals: a pass comes first, since it saves a piece, and then the gates,
// since a sign can do more later.
pub fn allowed(town: Town, stock: Stock) -> List<Choice> {
  claim every choice in result { choice.is_true_of(town.layout, stock) }
  claim every move: Move {
    if move.is_allowed(town.layout, stock) {
      result.any(choice => choice.town.layout == move.applied_to(town.layout))
    }
  } by {
    // A gate leaves the same map from either end.
    prove result.any(choice => choice.move == as_listed(move))
  }

  var found = List<Choice>()
  candidates = all_moves()
  for index, move in candidates {
    invariant every tried in candidates[..index] {
      if not is_repeat(tried) and tried.is_allowed(town.layout, stock) {
        found.any(choice => choice.move == tried)
      }
    }

    if is_repeat(move) { continue }
    after = move.try_on(town, stock) catch _ { continue }
    found.push(Choice { move, town: after })
  }

  found
}

// A gate can be named from either end, and a list of moves only needs it from the first.
fn is_repeat(move: Move) -> Bool {
  move is :place(placed) and placed.piece is :gate and placed.from > placed.to
}

spec fn as_listed(move: Move) -> Move {
  :place(placed) = move else return move
  if is_repeat(move) {
    :place(Placement { ..placed, from: placed.to, to: placed.from })
  } else {
    move
  }
}

// Every move that can be written down, which leaves it to the duel's rules to weed them out.
fn all_moves() -> List<Move> {
  claim every move: Move { result.has(move) }

  var moves: List<Move> = [:pass]
  for piece in [Piece.gate, Piece.sign] {
    for from in 0..junction_count {
      for to in 0..junction_count { moves.push(:place(Placement { piece, from, to })) }
    }
  }

  moves
}
