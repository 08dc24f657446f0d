import ./helpers { at, lay, uniform_layout }

test "a corner with no way out is refused" {
  var map = uniform_layout(:open)
  lay(edit map, "B1 A1 A2", each(:gated, :one_way(at("A1"))))
  expect Town.of(map) fails Unfit.strands(0)
}

test "a loop with no way out is refused, though each of its corners has an exit" {
  var map = uniform_layout(:open)
  lay(edit map, "A1 A2", :gated)
  lay(edit map, "B1 B2", :gated)
  lay(edit map, "C1 B1", :one_way(at("B1")))
  expect Town.of(map) fails Unfit.strands(0)
}

test "a corner that leads to only one inn is refused" {
  var map = uniform_layout(:open)
  lay(edit map, "A1 A2 B2", :one_way(at("A2")))
  expect Town.of(map) fails Unfit.cuts_off(7, :bear)
}

test "the inn that's cut off is the one that's named" {
  var map = uniform_layout(:open)
  lay(edit map, "G1 G2 F2", :one_way(at("G2")))
  expect Town.of(map) fails Unfit.cuts_off(13, :swan)
}

test "a corner that he can leave but not enter is fine" {
  var map = uniform_layout(:open)
  lay(edit map, "A1 B1", :one_way(at("B1")))
  lay(edit map, "A1 A2", :gated)
  expect Town.of(map).layout == map
}

test "a seeded town is symmetrical, with ten streets missing and no dead ends" (seed: u64) {
  map = Town.generate(seed).layout
  expect map == Town.generate(seed).layout
  expect map.bear == grid.opposite(map.swan) and map.exits(center).size == 4
  expect map.streets.count(street => street == :missing) == 10
  for from in 0..junction_count {
    exits = map.exits(from)
    expect exits.size >= 2 or map.inn_at(from) is not none
    expect exits.map(to => grid.opposite(to)).sorted() == map.exits(grid.opposite(from)).sorted()
  }
}

test "different seeds give different towns" {
  var seen = List<Layout>()
  for seed in 0..50 { seen.push_unique(Town.generate(u64(seed)).layout) }
  expect seen.size == 50
}
