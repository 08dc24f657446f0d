import ./helpers { gate, sign }

expect parse("gate C2 D2") == :play(gate("C2", "D2"))
expect parse("  SIGN\td2   c2 ") == :play(sign("D2", "C2"))
expect parse("") == :map and parse("Quit") == :quit and parse("?") == :help
expect parse(" Plan ") == :plan

test "every move reads back as it's spelled" (move: Move) {
  expect parse(spell(move)) == :play(move)
  expect parse("try {spell(move)}") == :preview(move)
  expect parse("plan {spell(move)}") == :plan_move(move)
}

test "each mistake is named" {
  expect parse(
    each("dance", "pass now", "C2 D2", "try", "try try pass", "plan rest", "plan plan")
  ) fails Mistake.unknown_command
  expect parse(
    each("gate", "sign C2", "gate C2 D2 E2", "plan gate C2")
  ) fails Mistake.needs_two_ends
  expect parse(each("gate C2 H2", "sign C0 C1", "plan sign H1 G1")) fails Mistake.no_junction
}
