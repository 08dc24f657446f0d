// The grid that every town is laid out on: its junctions, their names, and the blocks between them.

pub const columns = 7
pub const rows = 5
pub const junction_count = columns * rows

// Junctions are numbered row by row, from A1 in the north-west to G5 in the south-east.
pub type Junction = Int where 0 <= it < junction_count

pub const center: Junction = junction_count / 2

pub type Direction = north | east | south | west

// Each junction numbers the block to its east and the block to its south. Along the east and south
// edges, those numbers go unused.
pub const block_count = 2 * junction_count
pub type Block = Int where 0 <= it < block_count

// Whether two junctions are side by side, or one is directly above the other.
pub spec fn are_adjacent(a: Junction, b: Junction) -> Bool {
  (a % columns - b % columns).abs() + (a / columns - b / columns).abs() == 1
}

// Returns none at the edge of town.
pub fn neighbor(from: Junction, direction: Direction) -> Junction? {
  claim if result is some(to) { are_adjacent(from, to) }

  match direction {
    :north => if from >= columns { from - columns } else { none }
    :east => if from % columns < columns - 1 { from + 1 } else { none }
    :south => if from < junction_count - columns { from + columns } else { none }
    :west => if from % columns > 0 { from - 1 } else { none }
  }
}

// A block is the same from either end.
pub fn block_between(a: Junction, b: Junction) -> Block? {
  claim (result is not none) == are_adjacent(a, b)

  first = min(a, b)
  last = max(a, b)
  if neighbor(first, :east) == last { return 2 * first }
  if neighbor(first, :south) == last { return 2 * first + 1 }
  none
}

// A piece on one street affects both of its directions, and no other street.
pub proof fn blocks_are_distinct(a: Junction, b: Junction, c: Junction, d: Junction) {
  require are_adjacent(a, b)

  claim (block_between(a, b) == block_between(c, d)) == ((a == c and b == d) or (a == d and b == c))
}

// Where a junction ends up if the map is turned upside down.
pub fn opposite(junction: Junction) -> Junction { junction_count - 1 - junction }

pub fn column_letter(column: Int) -> Char {
  require 0 <= column < columns

  Char(u8('A' + column))
}

pub fn name(junction: Junction) -> Text {
  "{column_letter(junction % columns)}{junction / columns + 1}"
}

// Reads a name such as "C2" or "c2".
pub fn parse(word: Str) -> Junction? {
  [letter, digit] = word.bytes else return none
  column = Int(letter.lower_ascii()) - 'a'
  row = Int(digit) - '1'
  if 0 <= column < columns and 0 <= row < rows { row * columns + column } else { none }
}
