// What the tests share: maps and moves by the names of their junctions, and nights on fixed dice.
import ./dice { Dice, Roll }
import ./duel { Duel, Move, Piece, Placement }
import ./grid { Junction, block_count }
import ./layout { Layout, Street }
import ./session { Keepers, Session }
import ./town { Town }

pub fn at(name: Str) -> Junction { grid.parse(name) else panic("no junction is called {name}") }

// A map with the Swan at A3, the Bear at G3, and the same kind of street on every block.
pub fn uniform_layout(street: Street) -> Layout {
  Layout { swan: at("A3"), bear: at("G3"), streets: [street; block_count] }
}

// Sets every street along a path, such as "A1 B1 B2".
pub fn lay(edit map: Layout, path: Str, street: Street) {
  stops = path.words().map(name => at(name))
  for index in 1..stops.size {
    map = map.with_street(stops[index - 1], stops[index], street)
  }
}

// A duel on a full grid, with the sleepwalker at D3.
pub fn open_duel() -> Duel { Duel.new(Town.of(uniform_layout(:open))) }

pub fn gate(from: Str, to: Str) -> Move {
  :place(Placement { piece: :gate, from: at(from), to: at(to) })
}

pub fn sign(from: Str, to: Str) -> Move {
  :place(Placement { piece: :sign, from: at(from), to: at(to) })
}

// A placement on one of a junction's blocks. Few generated Moves would name a street.
pub data Attempt { piece: Piece, from: Junction, direction: grid.Direction }

// It's a pass if it leads off the edge of town.
pub fn Attempt.move(self) -> Move {
  to = grid.neighbor(@from, @direction) else return :pass
  :place(Placement { piece: @piece, from: @from, to })
}

// A seeded town, with those of the pieces that leave it fit to play on.
pub fn town_with_pieces(seed: u64, attempts: [Attempt]) -> Town {
  var town = Town.generate(seed)
  for attempt in attempts {
    town = Duel.new(town).town_after(attempt.move()) catch _ { continue }
  }

  town
}

// A duel after those of the turns that are allowed, and don't take him to bed.
pub fn duel_after(seed: u64, turns: [(Attempt, Roll)]) -> Duel {
  var game = Duel.new(Town.generate(seed))
  for (attempt, roll) in turns {
    var next = copy game
    next.play(attempt.move(), roll) catch _ { continue }
    if next.winner() is none { game = next }
  }

  game
}

pub const two_people = Keepers { swan: :human, bear: :human }
pub const against_computer = Keepers { swan: :human, bear: :computer }

// A night on dice that repeat, with its opening left unread.
pub fn start_night(
  game: Duel,
  keepers: Keepers = two_people,
  secret: [u8; 16] = [0; 16],
) -> Session {
  Session.new(game, Dice.new(secret), keepers)
}

// Types a line, and returns what's printed for it alone.
pub fn reply(edit night: Session, line: Str) -> Text {
  _ = night.take_output()
  night.respond(line)
  night.take_output().join("\n")
}
