fn rolls(take dice: Dice, count: Size) -> List<Roll> { List.filled_by(count, _ => dice.roll()) }

test "a seed repeats its rolls, and each of its bytes matters" (seed: [u8; 16]) {
  expect rolls(Dice.new(seed), 30) == rolls(Dice.new(seed), 30)
  for index in 0..16 {
    var other = seed
    other[index] ^= 1
    expect rolls(Dice.new(other), 30) != rolls(Dice.new(seed), 30)
  }
}

test "secret dice differ from game to game" {
  expect rolls(Dice.secret(), 30) != rolls(Dice.secret(), 30)
}

test "every pair of rolls comes up about equally often" {
  var dice = Dice.new([7; 16]), counts = [0; faces * faces]
  for _ in 0..144_000 {
    first = dice.roll()
    counts[first * faces + dice.roll()] += 1
  }

  // Each count has a mean of 1,000 and a standard deviation of 32.
  expect counts.all(count => 870 <= count <= 1130)
}
