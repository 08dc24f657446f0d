// A slow model of hints and plans, as README.md and NOTES.md describe them. It plays the move,
// sends him down each exit in turn, and takes the rival's first hint there. It finds the allowed
// moves for itself, so that one which the game's own list left out would be noticed. It shares no
// code with src/moves.stet, src/computer.stet or src/planner.stet.
import ./duel { Duel, Move, Piece, Placement }
import ./grid { Junction }
import ./layout { Layout }
import ./odds { Odds }

pub data Hint { move: Move, chance: Int }

// A move for each map that the mover could leave, best first. Among equals a pass comes first, then
// gates and then signs, each in the reading order of its junctions.
pub fn hints(game: Duel) -> List<Hint> {
  var moves: List<Move> = [:pass]
  for piece in [Piece.gate, Piece.sign] {
    for from in 0..grid.junction_count {
      for to in grid.Direction.all
          .filter_map(direction => grid.neighbor(from, direction))
          .sorted() {
        moves.push(:place(Placement { piece, from, to }))
      }
    }
  }

  var maps = Set<Layout>(), found = List<Hint>()
  for move in moves {
    town = game.town_after(move) catch _ { continue }
    if maps.has(town.layout) { continue }
    maps.add(town.layout)
    found.push(Hint { move, chance: Odds.of(town).chance(game.turn, game.walker) })
  }

  found.sorted_by(hint => -hint.chance)
}

// What follows if he takes this exit. There's no reply at an inn.
pub data Sequel { exit: Junction, reply: Move?, before: Int, after: Int }

// In the map's reading order.
pub fn sequels(game: Duel, move: Move, is_rival_resting: Bool) -> List<Sequel> {
  var found = List<Sequel>()
  for roll in 0..4 {
    var next = copy game
    next.play(move, roll)
    exit = next.walker
    if found.any(sequel => sequel.exit == exit) { continue }
    if next.winner() is some(inn) {
      chance = if inn == game.turn { 1000 } else { 0 }
      found.push(Sequel { exit, reply: none, before: chance, after: chance })
      continue
    }

    reply: Move = if is_rival_resting { :pass } else { hints(next)[0].move }
    before = Odds.of(next.town).chance(game.turn, exit)
    after = Odds.of(next.town_after(reply)).chance(game.turn, exit)
    found.push(Sequel { exit, reply, before, after })
  }

  found.sorted_by(sequel => (sequel.exit / grid.columns, sequel.exit % grid.columns))
}

pub fn outlook(sequels: [Sequel]) -> Int {
  mean = F64(sequels.sum(sequel => sequel.after)) / F64(sequels.size)
  mean.round().to_int_clamped(1, 999)
}

pub data Prospect { move: Move, outlook: Int }

// Every move that a hint could list, in the order that a plan would.
pub fn plan(game: Duel, is_rival_resting: Bool) -> List<Prospect> {
  prospects = hints(game).map(hint => {
    Prospect { move: hint.move, outlook: outlook(sequels(game, hint.move, is_rival_resting)) }
  })

  prospects.sorted_by(prospect => -prospect.outlook)
}
