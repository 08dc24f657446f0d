import ./helpers { Attempt, at, lay, town_with_pieces, uniform_layout }
import ./screen
import ./town { Town }

expect percent(0) == "0.0%" and percent(57) == "5.7%" and percent(1000) == "100.0%"
expect odds_bar(205) == "Swan 20.5% [==========........................................] 79.5% Bear"

fn sample_layout() -> Layout {
  var map = uniform_layout(:open)
  lay(edit map, "B1 C1 C2", :missing)
  lay(edit map, "D4 E4 E5", :gated)
  lay(edit map, "C3 D3 D2", :one_way(at("D3")))
  lay(edit map, "F2 E2 E3", :one_way(at("E2")))
  map
}

test "the map shows each kind of street, the inns, the odds and the sleepwalker" {
  map = sample_layout()
  expect odds_map(map, Odds.of(Town.of(map)), :swan, at("D3")) == """
          A          B          C          D          E          F          G
    1   83.3 ----- 79.9       43.8 ----- 43.8 ----- 39.4 ----- 30.6 ----- 24.0
          |          |                     |          |          |          |
    2   86.6 ----- 76.6 ----- 62.0 ----- 48.2 ----- 43.8 -<<<- 28.3 ----- 17.4
          |          |          |          v          ^          |          |
    3  [SWAN]----- 77.8 ----- 61.2 ->>>-@43.1@----- 34.3 ----- 21.5 -----[BEAR]
          |          |          |          |          |          |          |
    4   83.5 ----- 73.4 ----- 61.9 ----- 52.0 --#-- 28.8 ----- 23.4 ----- 15.0
          |          |          |          |          #          |          |
    5   77.0 ----- 70.5 ----- 61.1 ----- 50.9 ----- 39.5 ----- 28.1 ----- 21.6
    """
}

test "the last map counts his visits" {
  route = "D3 E3 D3 D4 C4 B4 B3 A3".words().map(name => at(name))
  expect route_lines(route) == "D3 E3 D3 D4 C4 B4 B3 A3"
  expect visits_map(sample_layout(), route).lines()[5]
    == "3  [SWAN]-----  1x  -----   .  ->>>-  2x  -----  1x  -----   .  -----[BEAR]"
}

test "any map reads back as its streets, its odds and the sleepwalker" (
  seed: u64,
  attempts: [Attempt; 10],
  inn: Inn,
  walker: Junction,
) {
  town = town_with_pieces(seed, attempts)
  lines = odds_map(town.layout, Odds.of(town), inn, walker).lines().map(line => "{line}")
  screen.expect_odds_map(lines, town, inn, walker)
}

test "every chance reads back, alone and on the bar" {
  for chance in 0..=1000 {
    expect screen.read_percent(percent(chance)) == chance
    screen.expect_bar(odds_bar(chance), chance, 1000 - chance)
  }
}

test "a corner that he passed 100,000 times leaves the rest of its row in place" {
  route = List.filled(100_000, at("C3")) + [at("B3"), at("A3")]
  expect visits_map(sample_layout(), route).lines()[5]
    == "3  [SWAN]-----  1x  -----100k  ->>>-   .  -----   .  -----   .  -----[BEAR]"
}

test "a count is shown exactly, then in whole thousands, and then as 100M+" {
  (visits, shown) = each(
    (99_999, "99999x"),
    (100_000, "100k"),
    (100_999, "100k"),
    (1_234_567, "1234k"),
    (99_999_999, "99999k"),
    (100_000_000, "100M+"),
  )
  expect visits_label(visits) == shown
}

test "any last map reads back as its streets and its counts, however large they are" (
  seed: u64,
  attempts: [Attempt; 10],
  draws: [(u32, u8); grid.junction_count],
) {
  map = town_with_pieces(seed, attempts).layout
  visits = draws.map(((bits, shift)) => Int(bits >> (shift % 32)))  // They have up to ten digits.
  lines = street_map(map, corner => visits_label(visits[corner])).lines().map(line => "{line}")
  screen.expect_visits_map(lines, map, visits)
}
