// A slow model of planning, as README.md describes it. It plays the move, sends him down each exit
// in turn, and takes the rival's first hint there. It shares no code with src/planner.stet.
import ./computer
import ./duel { Duel, Move }
import ./grid { Junction }
import ./layout { Layout }
import ./odds { Odds }

// What follows if he takes this exit. There's no reply at an inn.
pub data Sequel { exit: Junction, reply: Move?, before: Int, after: Int }

// In the map's reading order.
pub fn sequels(game: Duel, move: Move, is_rival_resting: Bool) -> List<Sequel> {
  var found = List<Sequel>()
  for roll in 0..4 {
    var next = copy game
    next.play(move, roll)
    exit = next.walker
    if found.any(sequel => sequel.exit == exit) { continue }
    if next.winner() is some(inn) {
      chance = if inn == game.turn { 1000 } else { 0 }
      found.push(Sequel { exit, reply: none, before: chance, after: chance })
      continue
    }

    reply: Move = if is_rival_resting { :pass } else { computer.choose(next) }
    before = Odds.of(next.town).chance(game.turn, exit)
    after = Odds.of(next.town_after(reply)).chance(game.turn, exit)
    found.push(Sequel { exit, reply, before, after })
  }

  found.sorted_by(sequel => (sequel.exit / grid.columns, sequel.exit % grid.columns))
}

pub fn outlook(sequels: [Sequel]) -> Int {
  mean = F64(sequels.sum(sequel => sequel.after)) / F64(sequels.size)
  mean.round().to_int_clamped(1, 999)
}

pub data Prospect { move: Move, outlook: Int }

// Every move that a hint could list, in the order that a plan would.
pub fn plan(game: Duel, is_rival_resting: Bool) -> List<Prospect> {
  var maps = Set<Layout>(), prospects = List<Prospect>()
  for computer.Rated { move, .. } in computer.ranked_moves(game) {
    map = game.town_after(move).layout
    if maps.has(map) { continue }
    maps.add(map)
    prospects.push(Prospect { move, outlook: outlook(sequels(game, move, is_rival_resting)) })
  }

  prospects.sorted_by(prospect => -prospect.outlook)
}
