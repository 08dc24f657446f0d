// The sleepwalker's chance of ending at each inn, from every junction, if the map stays as it is.
import ./equations
import ./grid { Junction, junction_count }
import ./layout { Inn, Layout }
import ./town { Town }

// A chance in tenths of a percent. It's what players are shown, and what the computer compares.
pub type Chance = Int where 0 <= it <= certain
pub const certain = 1000

// From each junction, he reaches the Swan on exactly `to_swan` nights out of `nights`. In a Town he
// can't wander forever, so on the other nights he reaches the Bear.
pub data Odds { to_swan: List<Int>, nights: Int }
  where nights > 0 and to_swan.size == junction_count and to_swan.all(n => 0 <= n <= nights)

// The equations of an even choice: at an inn the outcome is settled, and at a corner the odds are
// the average of those at its open exits.
pub spec fn Odds.fit(self, map: Layout) -> Bool {
  every junction: Junction { @fit_at(map, junction) }
}

fn Odds.fit_at(self, map: Layout, junction: Junction) -> Bool {
  match map.inn_at(junction) {
    some(:swan) => @to_swan[junction] == @nights
    some(:bear) => @to_swan[junction] == 0
    none => map.exits(junction).sum(next => i128(@to_swan[next]) - @to_swan[junction]) == 0
  }
}

// Every minor of these equations counts ways to choose an exit at each corner. There are at most
// 2^4 * 3^16 * 4^15 of those, which fits in an Int. A larger grid would need wider numbers.
pub fn Odds.of(town: Town) -> Odds {
  claim result.fit(town.layout)

  solution = equations.solve(List.filled_by(junction_count, at => equation(town.layout, at)))
  odds = Odds { to_swan: solution.numerators, nights: solution.denominator }
  for junction in 0..junction_count {
    if not odds.fit_at(town.layout, junction) { panic("the odds don't satisfy their equations") }
  }

  odds
}

fn equation(map: Layout, junction: Junction) -> List<Int> {
  var row = List.filled(junction_count + 1, 0)
  if map.inn_at(junction) is some(inn) {
    row[junction] = 1
    row[junction_count] = if inn is :swan { 1 } else { 0 }
  }

  for next in map.exits(junction) {
    row[junction] += 1
    row[next] -= 1
  }

  row
}

// On how many of the nights he gets from this junction to this inn.
pub spec fn Odds.nights_at(self, inn: Inn, from: Junction) -> Int {
  if inn is :swan { @to_swan[from] } else { @nights - @to_swan[from] }
}

// Rounds to the nearest tenth of a percent, but never to 0% or 100% while there's any doubt.
pub fn Odds.chance(self, inn: Inn, from: Junction) -> Chance {
  spec error = (result * @nights - certain * @nights_at(inn, from)).abs()
  claim error < @nights
  claim if 1 < result < certain - 1 { 2 * error <= @nights }
  claim (result == 0) == (@nights_at(inn, from) == 0)
  claim (result == certain) == (@nights_at(inn, from) == @nights)

  to_swan = i128(@to_swan[from])
  nearest = Int((2 * certain * to_swan + @nights) / (2 * i128(@nights)))
  shown = if 0 < to_swan < @nights { nearest.clamp(1, certain - 1) } else { nearest }
  if inn is :swan { shown } else { certain - shown }
}

pub proof fn chances_add_up(odds: Odds, from: Junction) {
  claim odds.chance(:swan, from) + odds.chance(:bear, from) == certain
}
