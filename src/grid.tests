expect name(0) == "A1" and name(center) == "D3" and name(34) == "G5"
expect parse("c2") == 9

test "every name reads back" {
  for junction in 0..junction_count { expect parse(name(junction)) == junction }
}

test "a name that's off the map is refused" {
  expect parse(each("", "A", "A0", "A6", "H1", "@1", "1A", "A11", "é")) is none
}

test "the grid doesn't wrap around at its edges" {
  expect neighbor(6, :east) is none and neighbor(7, :west) is none
  expect neighbor(3, :north) is none and neighbor(31, :south) is none
  expect block_between(6, 7) is none
}

test "each pair of neighbors has a block of its own, the same from either end" {
  var blocks = Set<Block>()
  for from in 0..junction_count {
    for direction in Direction.all {
      to = neighbor(from, direction) else continue
      expect block_between(from, to) == block_between(to, from)
      blocks.add(block_between(from, to) else panic("neighbors share a block"))
    }
  }

  expect blocks.size == 6 * 5 + 7 * 4
}
