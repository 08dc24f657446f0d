import ./helpers { at, lay, uniform_layout }
import ./town { Town }

expect percent(0) == "0.0%" and percent(57) == "5.7%" and percent(1000) == "100.0%"
expect odds_bar(205) == "Swan 20.5% [==========........................................] 79.5% Bear"

fn sample_layout() -> Layout {
  var map = uniform_layout(:open)
  lay(edit map, "B1 C1 C2", :missing)
  lay(edit map, "D4 E4 E5", :gated)
  lay(edit map, "C3 D3 D2", :one_way(at("D3")))
  lay(edit map, "F2 E2 E3", :one_way(at("E2")))
  map
}

test "the map shows each kind of street, the inns, the odds and the sleepwalker" {
  map = sample_layout()
  expect odds_map(map, Odds.of(Town.of(map)), :swan, at("D3")) == """
          A          B          C          D          E          F          G
    1   83.3 ----- 79.9       43.8 ----- 43.8 ----- 39.4 ----- 30.6 ----- 24.0
          |          |                     |          |          |          |
    2   86.6 ----- 76.6 ----- 62.0 ----- 48.2 ----- 43.8 -<<<- 28.3 ----- 17.4
          |          |          |          v          ^          |          |
    3  [SWAN]----- 77.8 ----- 61.2 ->>>-@43.1@----- 34.3 ----- 21.5 -----[BEAR]
          |          |          |          |          |          |          |
    4   83.5 ----- 73.4 ----- 61.9 ----- 52.0 --#-- 28.8 ----- 23.4 ----- 15.0
          |          |          |          |          #          |          |
    5   77.0 ----- 70.5 ----- 61.1 ----- 50.9 ----- 39.5 ----- 28.1 ----- 21.6
    """
}

test "the last map counts his visits" {
  route = "D3 E3 D3 D4 C4 B4 B3 A3".words().map(name => at(name))
  expect route_lines(route) == "D3 E3 D3 D4 C4 B4 B3 A3"
  expect visits_map(sample_layout(), route).lines()[5]
    == "3  [SWAN]-----  1x  -----   .  ->>>-  2x  -----  1x  -----   .  -----[BEAR]"
}
