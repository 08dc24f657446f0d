// A layout that's fit to play on, and the seeded maps that duels start from.
import random
import ./grid { Direction, Junction, block_count, center, columns, junction_count, rows }
import ./layout { Inn, Layout }

pub type Town { pub readonly layout: Layout }
  claim is_fit(@layout)
  // Wherever the sleepwalker is, he can reach a bed.
  claim every junction: Junction {
    @layout.can_reach(junction, :swan) or @layout.can_reach(junction, :bear)
  }

// Every corner has a way to each inn. A corner is a junction without an inn.
pub spec fn is_fit(map: Layout) -> Bool {
  every junction: Junction {
    map.inn_at(junction) is not none
      or (map.can_reach(junction, :swan) and map.can_reach(junction, :bear))
  }
}

// Why a layout is unfit: a corner has no way to any bed, or none to one of the inns.
pub type Unfit = strands(Junction) | cuts_off(Junction, Inn)

pub spec fn Unfit.is_true_of(self, map: Layout) -> Bool {
  match self {
    :strands(corner) => not map.can_reach(corner, :swan) and not map.can_reach(corner, :bear)
    :cuts_off(corner, inn) => map.inn_at(corner) is none and not map.can_reach(corner, inn)
  }
}

pub fn why_unfit(map: Layout) -> Unfit? {
  claim (result is none) == is_fit(map)
  claim if result is some(why) { why.is_true_of(map) }

  to_swan = map.reaching(:swan)
  to_bear = map.reaching(:bear)
  for junction in 0..junction_count {
    if not to_swan[junction] and not to_bear[junction] { return Unfit.strands(junction) }
  }

  for junction in 0..junction_count {
    if map.inn_at(junction) is not none { continue }
    if not to_swan[junction] { return Unfit.cuts_off(junction, :swan) }
    if not to_bear[junction] { return Unfit.cuts_off(junction, :bear) }
  }

  none
}

pub fn Town.of(map: Layout) -> Town {
  claim succeeds == is_fit(map)
  claim if fails why { why.is_true_of(map) }
  claim if succeeds { result.layout == map }

  if why_unfit(map) is some(why) { fail why }
  Town.of_fit(map)
}

// For a map that has been checked already.
pub fn Town.of_fit(map: Layout) -> Town {
  proved require is_fit(map)

  Town { layout: map }
}

const missing_pairs = 5

// Builds the town for a seed. It looks the same upside down, with the inns swapped, so neither
// innkeeper is favored from the center.
pub fn Town.generate(seed: u64) -> Town {
  var rng = random.new(seed)
  swan: Junction = rng.between(1, rows - 2) * columns + rng.below(2)
  full_grid = Layout { swan, bear: grid.opposite(swan), streets: [:open; block_count] }
  var town = Town.of(full_grid) catch _ { panic("a full grid connects every corner to both inns") }

  var candidates = removable_streets(full_grid), removed = 0
  rng.shuffle(edit candidates)
  for (a, b) in candidates {
    thinner = without_pair(town.layout, a, b)
    if thinner.exits(a).size < 2 or thinner.exits(b).size < 2 { continue }  // No dead ends.
    town = Town.of(thinner) catch _ { continue }
    removed += 1
    if removed == missing_pairs { break }
  }

  town
}

// One street of each mirrored pair, apart from those at an inn or at the sleepwalker's start.
fn removable_streets(map: Layout) -> List<(Junction, Junction)> {
  var streets = List<(Junction, Junction)>()
  for a in 0..center {
    for direction in [Direction.east, Direction.south] {
      b = grid.neighbor(a, direction) else continue
      is_mirror_image = b > grid.opposite(a)
      is_kept = b == center or map.inn_at(a) is not none or map.inn_at(b) is not none
      if not is_mirror_image and not is_kept { streets.push((a, b)) }
    }
  }

  streets
}

fn without_pair(map: Layout, a: Junction, b: Junction) -> Layout {
  map.with_street(a, b, :missing).with_street(grid.opposite(a), grid.opposite(b), :missing)
}
