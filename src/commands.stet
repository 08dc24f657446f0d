// Reads what an innkeeper types.
import ./duel { Move, Piece, Placement }
import ./grid { Junction }

pub type Command =
  | play(Move)
  | preview(Move)
  | rest
  | hint
  | plan
  | plan_move(Move)
  | map
  | help
  | quit

pub table Mistake | message: Str {
  unknown_command | "I don't know that command. Type help to see them all."
  needs_two_ends  | "Name the two ends of a street, as in: gate C2 D2"
  no_junction     | "Junctions run from A1 to G5."
}

pub const help = """
  gate C2 D2       close the street between C2 and D2
  sign C2 D2       make that street one-way, from C2 to D2
  pass             place nothing this turn
  rest             pass for the rest of the night
  try gate C2 D2   see the odds after a gate or a sign, without placing it
  hint             list the strongest moves, as the computer rates them
  plan             list the strongest moves once your rival's reply is counted
  plan gate C2 D2  see your rival's best replies to a gate, a sign or a pass
  map              show the map again (so does an empty line)
  help             show this list
  quit             leave the game
  """

// Capitals and extra spaces make no difference.
pub fn parse(line: Str) -> Command {
  lower = line.lower_ascii()
  words = lower.words().list()
  match words {
    [] | ["map"] => :map
    ["rest"] => :rest
    ["hint"] => :hint
    ["try", ..] => :preview(parse_move(words[1..]))
    ["plan"] => :plan
    ["plan", ..] => :plan_move(parse_move(words[1..]))
    ["help"] | ["?"] => :help
    ["quit"] => :quit
    else => :play(parse_move(words))
  }
}

fn parse_move(words: [Str]) -> Move {
  if words is ["pass"] { return :pass }
  piece = Piece.from_name(words.first() else "") else fail Mistake.unknown_command
  [_, from, to] = words else fail Mistake.needs_two_ends
  :place(Placement { piece, from: parse_junction(from), to: parse_junction(to) })
}

fn parse_junction(word: Str) -> Junction { grid.parse(word) else fail Mistake.no_junction }

// Writes a move as it would be typed.
pub fn spell(move: Move) -> Text {
  :place(Placement { piece, from, to }) = move else return "pass"
  "{piece.name} {grid.name(from)} {grid.name(to)}"
}
