import ./grid { center }
import ./helpers { Attempt, at, lay, uniform_layout }

// A slow model, which knows nothing of equations: it follows where he may be, block after block,
// until he's almost surely in bed. Returns the chance that the bed is at this inn.
fn follow_walk(map: Layout, start: Junction, inn: Inn) -> F64 {
  exits = List.filled_by(junction_count, from => map.exits(from))
  var here = [0.0; junction_count]
  here[start] = 1.0
  while here[map.swan] + here[map.bear] < 1.0 - 1e-7 {
    var next = [0.0; junction_count]
    for from in 0..junction_count {
      if exits[from].is_empty() { next[from] += here[from] }
      for to in exits[from] { next[to] += here[from] / F64(exits[from].size) }
    }

    here = next
  }

  here[map.address(inn)]
}

test "the odds match a slow model, after any gates and signs" (
  seed: u64,
  attempts: [Attempt; 10],
  start: Junction,
  inn: Inn,
) {
  // These pieces skip the duel's rules, so that they also land at an inn's door or replace a sign.
  var town = Town.generate(seed)
  for Attempt { piece, from, direction } in attempts {
    to = town.layout.exit(from, direction) else continue
    street: layout.Street = if piece is :gate { :gated } else { :one_way(to) }
    town = Town.of(town.layout.with_street(from, to, street)) catch _ { continue }
  }

  odds = Odds.of(town)
  to_swan = F64(odds.to_swan[start]) / F64(odds.nights)
  expect (to_swan - follow_walk(town.layout, start, :swan)).abs() < 1e-6
  expect (F64(odds.chance(inn, start)) - 1000.0 * follow_walk(town.layout, start, inn)).abs() <= 1.0
}

test "a seeded town starts at exactly even odds" (seed: u64) {
  odds = Odds.of(Town.generate(seed))
  expect 2 * odds.to_swan[center] == odds.nights
}

test "along a single street, the odds fall evenly from one inn to the other" {
  var map = uniform_layout(:missing)
  lay(edit map, "A3 B3 C3 D3 E3 F3 G3", :open)
  lay(edit map, "A2 A1 B1 C1 D1 E1 F1 G1 G2 F2 E2 D2 C2 B2 B3", :open)  // These lead nowhere new.
  lay(edit map, "A4 A5 B5 C5 D5 E5 F5 G5 G4 F4 E4 D4 C4 B4 B3", :open)
  odds = Odds.of(Town.of(map))
  chances = "A3 B3 C3 D3 E3 F3 G3 G1".words().map(name => odds.chance(:swan, at(name)))
  expect chances == [1000, 833, 667, 500, 333, 167, 0, 833]
}

test "the fullest grids, which have the largest numbers, are solved wherever the inns are" {
  for swan in 0..junction_count {
    for bear in swan + 1..junction_count {
      town = Town.of(Layout { ..uniform_layout(:open), swan, bear }) catch _ { continue }
      expect Odds.of(town).chance(:swan, swan) == certain
    }
  }
}

test "a long shot isn't shown as hopeless" {
  odds = Odds { to_swan: List.filled(junction_count, 1), nights: 1_000_000 }
  expect odds.chance(:swan, center) == 1 and odds.chance(:bear, center) == 999
}

test "odds from another map don't pass the check" {
  var map = uniform_layout(:open)
  odds = Odds.of(Town.of(map))
  lay(edit map, "C3 D3", :gated)
  expect odds.fit_at(map, at("B2")) and not odds.fit_at(map, at("C3"))
}
