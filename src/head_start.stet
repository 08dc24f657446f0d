// Reads the list of pieces that already stand when a night begins. They belong to neither inn.
import ./commands
import ./duel { Placement, Refusal }
import ./layout { Layout }
import ./town { Town }

const max_entries = 4

pub type Mistake = too_many | not_a_piece(entry: Text) | refused(entry: Text, Refusal)

// Empty entries are kept, so that they can be refused.
pub fn entries_of(list: Str) -> List<Text> { list.split(',').map(entry => "{entry.trim()}") }

// The town with every entry's piece standing in it.
pub fn set_up(town: Town, entries: [Text]) -> Town {
  if entries.size > max_entries { fail Mistake.too_many }

  // The map before each entry, and then the one after the last.
  var maps: List<Layout> = [town.layout]
  for index, entry in entries {
    placed = parse_entry(entry) else fail Mistake.not_a_piece(entry)
    changed = placed.put_on(maps[index]) catch reason { fail Mistake.refused(entry, reason) }
    maps.push(changed)
  }

  // A corner that's cut off is reported only if nothing else is wrong with the list.
  var ready = town
  for index, entry in entries {
    ready = Town.of(maps[index + 1]) catch why { fail Mistake.refused(entry, :unfit(why)) }
  }

  ready
}

fn parse_entry(entry: Str) -> Placement? {
  command = commands.parse(entry) catch _ { return none }
  if command is :play(:place(placed)) { placed } else { none }
}
