import ./duel { Duel }
import ./helpers { Attempt, at, lay, open_duel, uniform_layout }

// On the full grid, with the Swan at A3 and the Bear at G3.
fn map_with(list: Str) -> Layout { set_up(open_duel().town, entries_of(list)).layout }

test "capitals and extra spaces make no difference" {
  var map = uniform_layout(:open)
  lay(edit map, "C3 C4", :gated)
  lay(edit map, "F2 E2", :one_way(at("E2")))
  expect map_with(each("gate C3 C4, sign F2 E2", " GATE c3 C4 ,sign f2  e2")) == map
}

test "all four pieces can be of one kind, though no innkeeper has so many" {
  piece = each("gate", "sign")
  map = map_with("{piece} B1 C1, {piece} D1 E1, {piece} B5 C5, {piece} D5 E5")
  expect map.streets.count(street => street != :open) == 4
}

test "a fifth entry is too many, whatever else is wrong" {
  four = "gate B1 C1, gate D1 E1, gate B5 C5, gate D5 E5"
  expect map_with(
    each("{four}, sign C3 D3", "pass, {four}", "{four},", ",,,,")
  ) fails Mistake.too_many
}

test "an entry has to be a gate or a sign with two junctions" {
  entry = each(
    "",
    "pass",
    "hint",
    "C2 D2",
    "gate C2",
    "gate C2 D2 E2",
    "sign G1 H1",
    "try gate C2 D2",
    "plan gate C2 D2",
    "gate C2 D2 sign F2 E2",
  )
  list = each("{entry}", "sign B4 C4, {entry} ", "{entry}, gate A1 C1")
  expect map_with(list) fails Mistake.not_a_piece(quoted) and quoted == entry
}

test "the first entry that can't stand is refused, for the reason that it would be in play" {
  (list, entry, reason) = each(
    ("sign B4 C4, Gate a1 C1, pass", "Gate a1 C1", Refusal.no_street),
    ("gate C2 C2", "gate C2 C2", Refusal.no_street),
    ("gate C2 D2, sign D2 C2", "sign D2 C2", Refusal.street_taken),
    ("sign C2 D2, sign c2 d2", "sign c2 d2", Refusal.street_taken),
    ("sign B3 A3, gate G3 F3", "sign B3 A3", Refusal.inn_door),
    ("gate A1 B1, gate A1 A2, gate C2 D2", "gate A1 A2", Refusal.unfit(:strands(0))),
    ("gate A1 B1, gate A2 B2", "gate A2 B2", Refusal.unfit(:cuts_off(0, :bear))),
    ("gate A1 B1, gate A1 A2, sign B3 A3", "sign B3 A3", Refusal.inn_door),
  )
  expect map_with(list) fails Mistake.refused(quoted, why) and quoted == entry and why == reason
}

test "a list leaves the town that its moves would in play, or is refused if one of them would be" (
  seed: u64,
  attempts: [Attempt; 4],
) {
  bare = Town.generate(seed)
  var entries = List<Text>(), played = bare
  expect set_up(bare, entries) == bare
  for move in attempts.map(attempt => attempt.move()).filter(move => move is :place(_)) {
    entries.push(commands.spell(move))
    played = Duel.new(played).town_after(move) catch reason {
      expect set_up(bare, entries) fails Mistake.refused(quoted, why)
        and quoted == commands.spell(move)
        and why == reason
      return
    }

    expect set_up(bare, entries) == played
  }
}
