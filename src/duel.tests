import ./helpers { Attempt, at, gate, open_duel, sign }
import ./odds

test "a turn places a piece, moves him a block and passes to the rival" {
  var game = open_duel()
  game.play(gate("D2", "D3"), 0)  // North would have been the first exit.
  expect game.walker == at("E3") and game.turn == :bear
  expect game.stock(:swan) == Stock { gates: 1, signs: 3 } and game.stock(:bear) == Stock {}

  game.play(sign("E2", "E3"), 0)
  expect game.walker == at("F3") and game.turn == :swan and game.winner() is none
  expect game.stock(:bear) == Stock { gates: 2, signs: 2 }

  game.play(:pass, 1)
  expect game.winner() == :bear
}

test "each kind of bad move is refused" {
  var game = open_duel()
  game.play(gate("A1", "B1"), 0)
  expect game.play(gate("C1", each("C1", "E1", "D2")), 0) fails Refusal.no_street
  expect game.play(sign("B1", "A1"), 0) fails Refusal.street_taken
  expect game.play(each(gate("A3", "B3"), sign("F3", "G3")), 0) fails Refusal.inn_door
  expect game.play(sign("A2", "A1"), 0) fails Refusal.unfit(:strands(0))
  expect game.play(gate("A2", "B2"), 0) fails Refusal.unfit(:cuts_off(0, :bear))

  game.play(:pass, 2)
  game.play(gate("D5", "E5"), 0)
  game.play(:pass, 2)
  expect game.play(gate("D1", "E1"), 0) fails Refusal.none_left(:gate)
}

test "whatever is tried, the pieces add up and he gets to a bed" (
  seed: u64,
  turns: [(Attempt, Roll); 30],
  secret: [u8; 16],
) {
  var game = Duel.new(Town.generate(seed)), rolls = dice.Dice.new(secret)
  for (attempt, roll) in turns {
    move = attempt.move()
    if move is :place(_) and game.winner() is none {
      game.play(move, roll) catch _ {}
    }
  }

  streets = game.town.layout.streets
  expect streets.count(s => s is :gated) + game.swan_stock.gates + game.bear_stock.gates == 4
  expect streets.count(s => s is :one_way(_)) + game.swan_stock.signs + game.bear_stock.signs == 6
  while game.winner() is none { game.play(:pass, rolls.roll()) }
}

test "he ends at each inn as often as the odds say" {
  var start = open_duel(), rolls = dice.Dice.new([1; 16]), swan_wins = 0
  start.play(sign("D3", "C3"), 3)
  start.play(gate("B2", "B3"), 0)
  for _ in 0..10_000 {
    var game = copy start
    while game.winner() is none { game.play(:pass, rolls.roll()) }
    if game.winner() == :swan { swan_wins += 1 }
  }

  // The standard deviation is at most 50 wins.
  expected = 10 * odds.Odds.of(start.town).chance(:swan, start.walker)
  expect (expected - 5000).abs() > 500 and (swan_wins - expected).abs() < 175
}
