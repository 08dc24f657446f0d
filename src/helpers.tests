// Ways to set up a map by its junctions' names.
import ./grid { Junction, block_count }
import ./layout { Layout, Street }

pub fn at(name: Str) -> Junction { grid.parse(name) else panic("no junction is called {name}") }

// A map with the Swan at A3, the Bear at G3, and the same kind of street on every block.
pub fn uniform_layout(street: Street) -> Layout {
  Layout { swan: at("A3"), bear: at("G3"), streets: [street; block_count] }
}

// Sets every street along a path, such as "A1 B1 B2".
pub fn lay(edit map: Layout, path: Str, street: Street) {
  stops = path.words().map(name => at(name))
  for index in 1..stops.size {
    map = map.with_street(stops[index - 1], stops[index], street)
  }
}
