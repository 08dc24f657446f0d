// Reads the printed page back, as a player would. It shares no code with src/drawing.stet.
import ./grid { Junction, block_count, columns, junction_count, rows }
import ./layout { Inn, Layout, Street }
import ./odds { Odds }
import ./town { Town }

// A heading, and then each row with the streets below it.
pub const map_height = 2 * rows

// `labels` holds what's written on each junction.
pub data PrintedMap { layout: Layout, labels: List<Text> }

pub fn read_map(lines: [Text]) -> PrintedMap {
  expect lines.size == map_height and lines[0].words().list().join("") == "ABCDEFG"
  padded = lines.map(line => line.pad_end(80))
  var labels = List<Text>(), streets = [Street.open; block_count]
  for here in 0..junction_count {
    (row, column) = (here / columns, here % columns)
    (y, x) = (1 + 2 * row, 3 + 11 * column)
    expect padded[y].starts_with("{row + 1} ")
    labels.push(padded[y][x..x + 6].trim())
    if column < columns - 1 {
      streets[block(here, here + 1)] = read_street(padded[y][x + 6..x + 11], here, here + 1)
    }

    if row < rows - 1 {
      below = here + columns
      streets[block(here, below)] = read_street(padded[y + 1][x..x + 11], here, below)
    }
  }

  swan = labels.find("[SWAN]") else panic("the Swan isn't on the map")
  bear = labels.find("[BEAR]") else panic("the Bear isn't on the map")
  PrintedMap { layout: Layout { swan, bear, streets }, labels }
}

fn block(a: Junction, b: Junction) -> grid.Block {
  grid.block_between(a, b) else panic("they're neighbors")
}

// `first` is the street's western or northern end.
fn read_street(mark: Str, first: Junction, last: Junction) -> Street {
  match mark.trim() {
    "" => :missing
    "-----" | "|" => :open
    "--#--" | "#" => :gated
    "->>>-" | "v" => :one_way(last)
    "-<<<-" | "^" => :one_way(first)
    else => panic("no street looks like {mark}")
  }
}

// Reads "57.3" as 573 tenths of a percent.
pub fn read_chance(text: Str) -> Int {
  (whole, some(tenth)) = text.trim().cut('.') else panic("{text} isn't a chance")
  expect tenth.size == 1
  "{whole}{tenth}".to_int() else panic("{text} isn't a chance")
}

pub fn read_percent(text: Str) -> Int {
  read_chance(text.strip_suffix("%") else panic("{text} has no percent sign"))
}

// The lines show this town's streets, this inn's chance on each corner, and the sleepwalker.
pub fn expect_odds_map(lines: [Text], town: Town, inn: Inn, walker: Junction) {
  printed = read_map(lines)
  expect printed.layout == town.layout
  odds = Odds.of(town)
  for junction, label in printed.labels {
    if town.layout.inn_at(junction) is not none { continue }
    expect (label.starts_with("@") and label.ends_with("@")) == (junction == walker)
    expect read_chance(label.trim_chars("@")) == odds.chance(inn, junction)
  }
}

// The lines show this map's streets, and how often he passed each corner.
pub fn expect_visits_map(lines: [Text], map: Layout, visits: [Int]) {
  printed = read_map(lines)
  expect printed.layout == map
  for junction, label in printed.labels {
    if map.inn_at(junction) is not none { continue }
    count = "{visits[junction]}"
    expect label == match count.size {
      1..=5 => if count == "0" { "." } else { "{count}x" }
      6..=8 => "{count[..count.size - 3]}k"
      else => "100M+"
    }
  }
}

// The bar gives each inn its chance, and is filled to the nearest fiftieth.
pub fn expect_bar(line: Str, swan: Int, bear: Int) {
  ["Swan", left, bar, right, "Bear"] = line.words().list() else panic("{line} isn't a bar")
  expect read_percent(left) == swan and read_percent(right) == bear
  filled = bar.count("=")
  expect bar == "[{"=".repeat(filled)}{".".repeat(50 - filled)}]"
  expect (20 * filled - swan).abs() <= 10
}

// A line such as "The Swan passes.    Swan 50.0% -> 50.0%".
pub data Shift { sentence: Text, inn: Inn, before: Int, after: Int }

pub fn read_shift(line: Str) -> Shift {
  words = line.words().list()
  [title, before, "->", after] = words.last_items(4) else panic("{line} isn't a shift")
  Shift {
    sentence: words[..words.size - 4].join(" "),
    inn: Inn.from_name(title.lower_ascii()) else panic("no inn is called {title}"),
    before: read_percent(before),
    after: read_percent(after),
  }
}
