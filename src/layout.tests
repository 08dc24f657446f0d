import ./helpers { at, lay, uniform_layout }

fn exit_names(map: Layout, from: Str) -> Text {
  map.exits(at(from)).map(to => grid.name(to)).join(" ")
}

test "a gate blocks both ways, and a sign blocks one" {
  var map = uniform_layout(:open)
  expect exit_names(map, "D3") == "D2 E3 D4 C3"

  lay(edit map, "D3 D2", :gated)
  lay(edit map, "D3 E3", :one_way(at("E3")))
  lay(edit map, "D3 D4", :missing)
  expect exit_names(map, "D3") == "E3 C3"
  expect exit_names(map, "D2") == "D1 E2 C2"
  expect exit_names(map, "E3") == "E2 F3 E4"
}

test "an inn has no exits" {
  expect exit_names(uniform_layout(:open), each("A3", "G3")) == ""
}

test "an inn can't be reached by walking through the other" {
  var map = uniform_layout(:missing)
  lay(edit map, "A2 A3 B3 C3 D3 E3 F3 G3", :open)
  expect map.reaching(:swan)[at("A2")] and not map.reaching(:bear)[at("A2")]
  expect map.reaching(:swan)[at("F3")] and map.reaching(:bear)[at("B3")]
  expect not map.reaching(each(Inn.all))[at("D1")]
}

test "the longest possible way to an inn is found" {
  var map = Layout { ..uniform_layout(:missing), swan: at("A1"), bear: at("G5") }
  lay(edit map, "A1 B1 C1 D1 E1 F1 G1 G2 F2 E2 D2 C2 B2 A2 A3 B3 C3 D3 E3 F3 G3", :open)
  lay(edit map, "G3 G4 F4 E4 D4 C4 B4 A4 A5 B5 C5 D5 E5 F5 G5", :open)
  expect map.reaching(:swan)[at("F5")] and map.reaching(:bear)[at("B1")]
}
