// Reads the list of pieces that already stand when a night begins. They belong to neither inn.
import ./commands
import ./duel { Move, Placement, Refusal, Stock }
import ./grid { Block }
import ./layout { Layout }
import ./town { Town, is_fit }

const max_entries = 4

pub type Mistake = no_town | too_many | not_a_piece(entry: Text) | refused(entry: Text, Refusal)

// Empty entries are kept, so that they can be refused.
pub fn entries_of(list: Str) -> List<Text> { list.split(',').map(entry => "{entry.trim()}") }

// The move that an entry would be in play. It's a pass if it isn't a gate or a sign.
spec fn move_of(entry: Str) -> Move {
  if commands.parse(entry) returns :play(move) { move } else { :pass }
}

// The map once the first `count` entries are placed, whether or not that's allowed.
spec fn map_after(bare: Layout, entries: [Text], count: Int) -> Layout {
  decreases count

  if count <= 0 or count > entries.size { return bare }
  move_of(entries[count - 1]).applied_to(map_after(bare, entries, count - 1))
}

// There are at most four entries, and each is a piece that play would allow after those before it.
pub spec fn is_playable(bare: Layout, entries: [Text]) -> Bool {
  entries.size <= 4 and every index, entry in entries {
    move_of(entry) is :place(_)
      and move_of(entry).is_allowed(map_after(bare, entries, index), Stock {})
  }
}

spec fn stands_on(entry: Str, map: Layout) -> Bool {
  move_of(entry) is :place(Placement { piece, from, to })
    and map.street(from, to) == if piece is :gate { :gated } else { :one_way(to) }
}

spec fn names(entry: Str, block: Block) -> Bool {
  move_of(entry) is :place(placed) and grid.block_between(placed.from, placed.to) == block
}

// Every entry's piece is on the map, and nothing else about the bare map has changed.
pub spec fn adds_exactly(entries: [Text], bare: Layout, map: Layout) -> Bool {
  map.swan == bare.swan
    and map.bear == bare.bear
    and every entry in entries { stands_on(entry, map) }
    and every block: Block {
      map.streets[block] == bare.streets[block] or entries.any(entry => names(entry, block))
    }
}

// The town with every entry's piece standing in it.
pub fn set_up(town: Town, entries: [Text]) -> Town {
  claim succeeds == is_playable(town.layout, entries)
  claim if succeeds { adds_exactly(entries, town.layout, result.layout) }

  if entries.size > max_entries { fail Mistake.too_many }

  // The map before each entry, and then the one after the last.
  var maps: List<Layout> = [town.layout]
  for index, entry in entries {
    invariant maps.size == index + 1
    invariant every count in 0..=index { maps[count] == map_after(town.layout, entries, count) }
    invariant adds_exactly(entries[..index], town.layout, maps[index])
    invariant every done in 0..index {
      move_of(entries[done]) is :place(_)
        and move_of(entries[done]).is_allowed(maps[done], Stock {}) == is_fit(maps[done + 1])
    }

    placed = parse_entry(entry) else fail Mistake.not_a_piece(entry)
    changed = placed.put_on(maps[index]) catch reason { fail Mistake.refused(entry, reason) }
    maps.push(changed)
  }

  // A corner that's cut off is reported only if nothing else is wrong with the list.
  var ready = town
  for index, entry in entries {
    invariant every done in 0..index { is_fit(maps[done + 1]) }

    ready = Town.of(maps[index + 1]) catch why { fail Mistake.refused(entry, :unfit(why)) }
  }

  ready
}

fn parse_entry(entry: Str) -> Placement? {
  command = commands.parse(entry) catch _ { return none }
  if command is :play(:place(placed)) { placed } else { none }
}
