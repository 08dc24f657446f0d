// Why it's enough to check the odds against their equations: in a Town, those have only one answer.
//
// Take two answers, and a junction where the first is furthest above the second. That gap is the
// average of the gaps at its exits, so they're all as large, and so on along any walk. Some walk
// ends at an inn, where the gap is 0. So the first answer is nowhere above the second.
import ./grid { Junction, junction_count }
import ./layout { Inn, Layout }
import ./odds { Odds, certain, is_possible_chance, true_chance }
import ./town { Town }

pub proof fn only_one_answer_fits(town: Town, a: Odds, b: Odds, from: Junction) {
  require a.fit(town.layout), b.fit(town.layout)

  claim a.to_swan[from] * b.nights == b.to_swan[from] * a.nights

  is_never_above(town, a, b, from)
  is_never_above(town, b, a, from)
}

// So it makes no difference how the odds were found, or what their denominator is.
pub proof fn gives_the_true_chance(town: Town, odds: Odds, inn: Inn, from: Junction) {
  require odds.fit(town.layout)

  claim true_chance(town.layout, inn, from) == odds.chance(inn, from)

  prove every other: Odds {
    if other.fit(town.layout) { other.chance(inn, from) == odds.chance(inn, from) }
  } by {
    only_one_answer_fits(town, other, odds, from)
    are_rounded_alike(other, odds, inn, from)
  }

  prove is_possible_chance(odds.chance(inn, from), town.layout, inn, from)
  prove range_list(0, certain + 1)[odds.chance(inn, from)] == odds.chance(inn, from)
}

proof fn are_rounded_alike(a: Odds, b: Odds, inn: Inn, from: Junction) {
  require a.to_swan[from] * b.nights == b.to_swan[from] * a.nights

  claim a.chance(inn, from) == b.chance(inn, from)

  // They agree on whether there's any doubt,
  prove (a.to_swan[from] == 0) == (b.to_swan[from] == 0)
  prove (a.to_swan[from] == a.nights) == (b.to_swan[from] == b.nights)  // At either end.

  // and on the nearest tenth of a percent.
  equal_fractions_divide_alike(
    2 * certain * a.to_swan[from] + a.nights,
    2 * a.nights,
    2 * certain * b.to_swan[from] + b.nights,
    2 * b.nights,
  )
}

proof fn equal_fractions_divide_alike(p: Int, q: Int, r: Int, s: Int) {
  require p >= 0, q > 0, r >= 0, s > 0, p * s == r * q

  claim p / q == r / s

  whole = p / q
  prove whole * q * s <= p * s < (whole + 1) * q * s  // What p / q means, times s.
  prove whole * s <= r < (whole + 1) * s              // Since p * s is r * q, and q cancels out.
}

// How far `a` is above `b`, over a common denominator.
spec fn gap(a: Odds, b: Odds, at: Junction) -> Int {
  a.to_swan[at] * b.nights - b.to_swan[at] * a.nights
}

spec fn is_widest(a: Odds, b: Odds, at: Junction) -> Bool {
  every other: Junction { gap(a, b, other) <= gap(a, b, at) }
}

spec fn widest_up_to(a: Odds, b: Odds, last: Junction) -> Junction {
  claim every other: Junction {
    if other <= last { gap(a, b, other) <= gap(a, b, result) }
  }

  if last == 0 { return 0 }
  earlier = widest_up_to(a, b, last - 1)
  if gap(a, b, last) > gap(a, b, earlier) { last } else { earlier }
}

proof fn is_never_above(town: Town, a: Odds, b: Odds, from: Junction) {
  require a.fit(town.layout), b.fit(town.layout)

  claim gap(a, b, from) <= 0

  map = town.layout
  widest = widest_up_to(a, b, junction_count - 1)
  goal = if map.can_reach(widest, :swan) { map.swan } else { map.bear }
  stays_widest_on_a_walk(map, a, b, widest, goal, junction_count)
  prove gap(a, b, goal) == 0  // Both answers agree at an inn.
}

proof fn stays_widest_on_a_walk(
  map: Layout,
  a: Odds,
  b: Odds,
  from: Junction,
  goal: Junction,
  blocks: Int,
) {
  require a.fit(map), b.fit(map), is_widest(a, b, from), map.has_walk(from, goal, blocks)
  decreases blocks

  claim gap(a, b, goal) == gap(a, b, from)

  if from == goal { return }
  prove every next: Junction {
    if map.may_walk(from, next) and map.has_walk(next, goal, blocks - 1) {
      gap(a, b, goal) == gap(a, b, from)
    }
  } by {
    stays_widest_for_a_step(map, a, b, from, next)
    stays_widest_on_a_walk(map, a, b, next, goal, blocks - 1)
  }
}

proof fn stays_widest_for_a_step(map: Layout, a: Odds, b: Odds, from: Junction, next: Junction) {
  require a.fit(map), b.fit(map), is_widest(a, b, from), map.may_walk(from, next)

  claim gap(a, b, next) == gap(a, b, from)

  exits = map.exits(from)
  prove exits.sum(to => a.to_swan[to] - a.to_swan[from]) == 0  // Since a fits.
  prove exits.sum(to => b.to_swan[to] - b.to_swan[from]) == 0  // Since b fits.
  gaps_add_up(a, b, from, exits)
  prove exits.sum(to => gap(a, b, from) - gap(a, b, to)) == 0  // So the gap is an average too.
}

proof fn gaps_add_up(a: Odds, b: Odds, from: Junction, exits: [Junction]) {
  claim exits.sum(to => gap(a, b, from) - gap(a, b, to))
    == exits.sum(to => b.to_swan[to] - b.to_swan[from]) * a.nights
      - exits.sum(to => a.to_swan[to] - a.to_swan[from]) * b.nights
}
