fn rolls(take dice: Dice, count: Size) -> List<Roll> { List.filled_by(count, _ => dice.roll()) }

test "a seed repeats its rolls, and each of its bytes matters" (seed: [u8; 16]) {
  expect rolls(Dice.new(seed), 30) == rolls(Dice.new(seed), 30)
  for index in 0..16 {
    var other = seed
    other[index] ^= 1
    expect rolls(Dice.new(other), 30) != rolls(Dice.new(seed), 30)
  }
}

test "secret dice differ from game to game" {
  expect rolls(Dice.secret(), 30) != rolls(Dice.secret(), 30)
}

test "every pair of rolls comes up about equally often" {
  var dice = Dice.new([7; 16]), counts = [0; faces * faces]
  for _ in 0..144_000 {
    first = dice.roll()
    counts[first * faces + dice.roll()] += 1
  }

  // Each count has a mean of 1,000 and a standard deviation of 32.
  expect counts.all(count => 870 <= count <= 1130)
}

test "secret dice use all sixteen of the system's bytes" (seed: [u8; 16]) {
  Random.bytes.answer_next(copy seed[..])
  expect rolls(Dice.secret(), 30) == rolls(Dice.new(seed), 30)
}

// A weaker generator would pass the tests of fairness, but could be predicted from his route. These
// rolls were worked out with another implementation of SipHash-2-4.
test "the rolls are a keyed hash of a count that doesn't start over" {
  seed: [u8; 16] = [0, 1, 2, 3, 4, 5, 6, 7, 8, 9, 10, 11, 12, 13, 14, 15]
  expect rolls(Dice.new(seed), 16) == [7, 6, 6, 6, 8, 10, 5, 8, 9, 6, 6, 6, 10, 9, 2, 4]
  expect rolls(Dice { seed: Hidden(seed), draws: 1 << 63 }, 16)
    == [2, 8, 6, 3, 9, 3, 1, 0, 2, 7, 9, 5, 8, 2, 4, 8]
}
