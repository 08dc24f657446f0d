// Draws the map and the odds in plain ASCII, within 80 columns.
import ./grid { Junction, columns, rows }
import ./layout { Inn, Layout }
import ./odds { Chance, Odds, certain }

const cell_width = 6
const street_width = 5

// What's written on a junction. Anything wider would push the rest of its row out of line.
type Label = Text where it.size <= cell_width

pub const legend = "@ sleepwalker   # gate   > < ^ v one-way signs"

fn digits(chance: Chance) -> Text { "{chance / 10}.{chance % 10}" }

pub fn percent(chance: Chance) -> Text { "{digits(chance)}%" }

// The map, with the chance of ending at `inn` written on each corner.
pub fn odds_map(map: Layout, odds: Odds, inn: Inn, walker: Junction) -> Text {
  proved require every corner: Junction {
    if map.inn_at(corner) is none { odds.chance(inn, corner) < certain }
  }

  street_map(map, corner => chance_label(odds.chance(inn, corner), corner == walker))
}

fn chance_label(chance: Chance, has_walker: Bool) -> Text {
  proved require chance < certain  // "100.0" would be too wide.

  claim result.size <= cell_width

  shown = digits(chance).pad_start(4)
  if has_walker { "@{shown}@" } else { " {shown} " }
}

// The map, with how often he passed each corner.
pub fn visits_map(map: Layout, route: [Junction]) -> Text {
  street_map(map, corner => visits_label(route.count(stop => stop == corner)))
}

fn visits_label(visits: Size) -> Text {
  // It fits, however long he walks.
  claim result.size <= cell_width

  if visits == 0 { return "   ." }
  if visits < 100_000 { return "{visits}x".pad_start(4) }
  if visits < 100_000_000 { "{visits / 1000}k" } else { "100M+" }
}

const stops_per_line = 25

pub fn route_lines(route: [Junction]) -> Text {
  route.chunks(stops_per_line).map(stops => stops.map(stop => grid.name(stop)).join(" ")).join("\n")
}

// A tug of war between the inns.
pub fn odds_bar(swan: Chance) -> Text {
  width = 50
  filled = (swan * width + certain / 2) / certain
  bar = "=".repeat(filled) + ".".repeat(width - filled)
  "Swan {percent(swan).pad_start(5)} [{bar}] {percent(certain - swan)} Bear"
}

// `label` gives what to write on a corner.
fn street_map(map: Layout, label: fn(Junction) -> Label) -> Text {
  var heading = "   "
  for column in 0..columns { heading += under_cell("{grid.column_letter(column)}") }

  var lines: List<Text> = [heading]
  for row in 0..rows {
    var across = "{row + 1}  ", down = "   "
    for here in row * columns..(row + 1) * columns {
      cell: Label = if map.inn_at(here) is some(inn) {
        "[{inn.title.upper_ascii()}]"
      } else {
        label(here)
      }

      across += cell.pad_end(cell_width)
      if grid.neighbor(here, :east) is some(east) { across += street_east(map, here, east) }
      if grid.neighbor(here, :south) is some(south) {
        down += under_cell(street_south(map, here, south))
      }
    }

    lines.push(across)
    if row < rows - 1 { lines.push(down) }
  }

  lines.map(line => line.trim_end()).join("\n")
}

// Pads a mark so that it lines up with the middle of a cell.
fn under_cell(mark: Str) -> Text { "   {mark}".pad_end(cell_width + street_width) }

fn street_east(map: Layout, here: Junction, east: Junction) -> Str {
  match map.street(here, east) {
    :missing => "     "
    :open => "-----"
    :gated => "--#--"
    :one_way(end) => if end == east { "->>>-" } else { "-<<<-" }
  }
}

fn street_south(map: Layout, here: Junction, south: Junction) -> Str {
  match map.street(here, south) {
    :missing => " "
    :open => "|"
    :gated => "#"
    :one_way(end) => if end == south { "v" } else { "^" }
  }
}
