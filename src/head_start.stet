// Reads the list of pieces that already stand when a night begins. They belong to neither inn.
import ./commands
import ./duel { Move, Placement, Refusal }
import ./grid { Block }
import ./layout { Layout }
import ./town { Town, is_fit, why_unfit }

const max_entries = 4

pub type Mistake = too_many | not_a_piece(entry: Text) | refused(entry: Text, Refusal)

// Empty entries are kept, so that they can be refused.
pub fn entries_of(list: Str) -> List<Text> { list.split(',').map(entry => "{entry.trim()}") }

// The move that an entry would be in play. It's a pass if it isn't a gate or a sign.
spec fn move_of(entry: Str) -> Move {
  if commands.parse(entry) returns :play(move) { move } else { :pass }
}

// The map once the first `count` entries are placed, whether or not that's allowed.
spec fn map_after(bare: Layout, entries: [Text], count: Int) -> Layout {
  decreases count

  if count <= 0 or count > entries.size { return bare }
  move_of(entries[count - 1]).applied_to(map_after(bare, entries, count - 1))
}

// This entry is a gate or a sign that can stand on the map after those before it.
spec fn is_playable_at(bare: Layout, entries: [Text], index: Int) -> Bool {
  0 <= index < entries.size
    and move_of(entries[index]) is :place(placed)
    and placed.can_stand_on(map_after(bare, entries, index))
}

pub spec fn is_playable(bare: Layout, entries: [Text]) -> Bool {
  entries.size <= 4 and every index in 0..entries.size { is_playable_at(bare, entries, index) }
}

spec fn stands_on(entry: Str, map: Layout) -> Bool {
  move_of(entry) is :place(Placement { piece, from, to })
    and map.street(from, to) == if piece is :gate { :gated } else { :one_way(to) }
}

spec fn names(entry: Str, block: Block) -> Bool {
  move_of(entry) is :place(placed) and grid.block_between(placed.from, placed.to) == block
}

// Every entry's piece is on the map, and nothing else about the bare map has changed.
pub spec fn adds_exactly(entries: [Text], bare: Layout, map: Layout) -> Bool {
  map.swan == bare.swan
    and map.bear == bare.bear
    and every entry in entries { stands_on(entry, map) }
    and every block: Block {
      map.streets[block] == bare.streets[block] or entries.any(entry => names(entry, block))
    }
}

// The town with every entry's piece standing in it.
pub fn set_up(bare: Town, entries: [Text]) -> Town {
  claim succeeds == is_playable(bare.layout, entries)
  claim if succeeds { adds_exactly(entries, bare.layout, result.layout) }

  if entries.size > max_entries { fail Mistake.too_many }

  // A corner that's cut off is reported only if nothing else is wrong with the list, so the first
  // entry that does that is held until the end.
  var map = bare.layout, cut_off: Mistake? = none
  for index, entry in entries {
    invariant map == map_after(bare.layout, entries, index)
    invariant adds_exactly(entries[..index], bare.layout, map)
    invariant (cut_off is none)
      == every done in 0..index { is_playable_at(bare.layout, entries, done) }
    invariant if cut_off is none { is_fit(map) }

    placed = parse_entry(entry) else fail Mistake.not_a_piece(entry)
    map = placed.put_on(map) catch reason { fail Mistake.refused(entry, reason) }
    if cut_off is none and why_unfit(map) is some(why) {
      cut_off = Mistake.refused(entry, :unfit(why))
    }
  }

  if cut_off is some(mistake) { fail mistake }
  Town.of_fit(map)
}

fn parse_entry(entry: Str) -> Placement? {
  command = commands.parse(entry) catch _ { return none }
  if command is :play(:place(placed)) { placed } else { none }
}
