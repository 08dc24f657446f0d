// The sleepwalker's chance of ending at each inn, from every junction, if the map stays as it is.
import ./equations
import ./grid { Junction, junction_count }
import ./layout { Inn, Layout }
import ./town { Town }
import ./uniqueness

// A chance in tenths of a percent. It's what players are shown, and what the computer compares.
pub type Chance = Int where 0 <= it <= certain
pub const certain = 1000

// From each junction, he reaches the Swan on exactly `to_swan` nights out of `nights`. In a Town he
// can't wander forever, so on the other nights he reaches the Bear.
pub data Odds { to_swan: List<Int>, nights: Int }
  where nights > 0 and to_swan.size == junction_count and to_swan.all(n => 0 <= n <= nights)

// The equations of an even choice: at an inn the outcome is settled, and at a corner the odds are
// the average of those at its open exits.
pub spec fn Odds.fit(self, map: Layout) -> Bool {
  every junction: Junction { @balance_at(map, junction) }
}

spec fn Odds.balance_at(self, map: Layout, junction: Junction) -> Bool {
  if junction == map.swan { return @to_swan[junction] == @nights }
  if junction == map.bear { return @to_swan[junction] == 0 }
  map.exits(junction).sum(next => @to_swan[next] - @to_swan[junction]) == 0
}

// The check that's run. It's kept apart from the equations above, so that a slip here is noticed.
fn Odds.fit_at(self, map: Layout, junction: Junction) -> Bool {
  claim result == @balance_at(map, junction)

  match map.inn_at(junction) {
    some(:swan) => @to_swan[junction] == @nights
    some(:bear) => @to_swan[junction] == 0
    none => map.exits(junction).sum(next => i128(@to_swan[next]) - @to_swan[junction]) == 0
  }
}

// Every minor of these equations counts ways to choose an exit at each corner. There are at most
// 2^4 * 3^16 * 4^15 of those, which fits in an Int. A larger grid would need wider numbers.
pub fn Odds.of(town: Town) -> Odds {
  claim result.fit(town.layout)
  claim every inn: Inn, from: Junction {
    result.chance(inn, from) == true_chance(town.layout, inn, from)
  } by {
    uniqueness.gives_the_true_chance(town, result, inn, from)
  }

  solution = equations.solve(List.filled_by(junction_count, at => equation(town.layout, at)))
  odds = Odds { to_swan: solution.numerators, nights: solution.denominator }
  for junction in 0..junction_count {
    if not odds.fit_at(town.layout, junction) { panic("the odds don't satisfy their equations") }
  }

  odds
}

fn equation(map: Layout, junction: Junction) -> List<Int> {
  var row = List.filled(junction_count + 1, 0)
  if map.inn_at(junction) is some(inn) {
    row[junction] = 1
    row[junction_count] = if inn is :swan { 1 } else { 0 }
  }

  for next in map.exits(junction) {
    row[junction] += 1
    row[next] -= 1
  }

  row
}

// On how many of the nights he gets from this junction to this inn.
pub spec fn Odds.nights_at(self, inn: Inn, from: Junction) -> Int {
  if inn is :swan { @to_swan[from] } else { @nights - @to_swan[from] }
}

// Rounds to the nearest tenth of a percent, but never to 0% or 100% while there's any doubt.
pub fn Odds.chance(self, inn: Inn, from: Junction) -> Chance {
  claim never panics
  spec error = (result * @nights - certain * @nights_at(inn, from)).abs()
  claim error < @nights
  claim if 1 < result < certain - 1 { 2 * error <= @nights }
  claim (result == 0) == (@nights_at(inn, from) == 0)
  claim (result == certain) == (@nights_at(inn, from) == @nights)

  to_swan = i128(@to_swan[from])
  nearest = Int((2 * certain * to_swan + @nights) / (2 * i128(@nights)))
  shown = if 0 < to_swan < @nights { nearest.clamp(1, certain - 1) } else { nearest }
  if inn is :swan { shown } else { certain - shown }
}

// His chance of getting from a junction to an inn on this map, as a player is shown it. It's
// defined by the equations, and not by their solver. src/uniqueness.stet proves that any odds which
// fit a town give this chance. It's -1 if no odds fit.
pub spec fn true_chance(map: Layout, inn: Inn, from: Junction) -> Int {
  opaque

  range_list(0, certain + 1).first_where(chance => is_possible_chance(chance, map, inn, from))
    else -1
}

pub spec fn is_possible_chance(chance: Int, map: Layout, inn: Inn, from: Junction) -> Bool {
  any odds: Odds { odds.fit(map) and odds.chance(inn, from) == chance }
}

pub proof fn chances_add_up(odds: Odds, from: Junction) {
  claim odds.chance(:swan, from) + odds.chance(:bear, from) == certain
}

// No corner of a town shows 100%, since it has a way to the rival's inn.
pub proof fn no_corner_is_certain(town: Town, odds: Odds, inn: Inn) {
  require odds.fit(town.layout)

  claim every corner: Junction {
    if town.layout.inn_at(corner) is none { odds.chance(inn, corner) < certain }
  } by {
    a_walk_leaves_doubt(town.layout, odds, inn, corner, junction_count)
  }
}

// Each chance is an average of its exits', so doubt spreads back along a walk to the rival's inn.
proof fn a_walk_leaves_doubt(map: Layout, odds: Odds, inn: Inn, from: Junction, blocks: Int) {
  require odds.fit(map), map.has_walk(from, map.address(inn.rival()), blocks)
  decreases blocks

  claim odds.nights_at(inn, from) < odds.nights

  goal = map.address(inn.rival())
  if from == goal { return }
  prove every next: Junction {
    if map.may_walk(from, next) and map.has_walk(next, goal, blocks - 1) {
      odds.nights_at(inn, from) < odds.nights
    }
  } by {
    a_walk_leaves_doubt(map, odds, inn, next, blocks - 1)
  }
}
