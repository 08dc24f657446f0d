// A referee sits beside a session, and checks every line that it prints. It keeps a duel and dice
// of its own, and works out what should be shown from README.md and NOTES.md.
import ./commands
import ./computer
import ./dice { Dice }
import ./duel { Duel, Move, Piece }
import ./grid { Junction, name }
import ./helpers { Attempt, start_night }
import ./layout { Inn, Layout }
import ./model
import ./odds { Odds }
import ./planner { Board, Plan }
import ./screen { Shift }
import ./session { Keeper, Keepers, Session }
import ./story
import ./town { Town }

pub type Referee {
  night: Session,
  keepers: Keepers,
  pub readonly game: Duel,
  dice: Dice,
  route: List<Junction>,
  resting: Set<Inn> = Set(),
  plans: Map<Board, Plan> = Map(),
  silent_blocks: Int = 0,
  unchecked: Deque<Text> = Deque(),
}

pub fn Referee.new(town: Town, secret: [u8; 16], keepers: Keepers) -> Referee {
  game = Duel.new(town)
  night = start_night(game, keepers, secret)
  var referee = Referee { night, keepers, game, dice: Dice.new(secret), route: [grid.center] }
  referee.listen()
  if keepers.swan is not :human { referee.expect_odds(town) }
  referee.expect_turns()
  referee
}

pub fn Referee.is_over(self) -> Bool { @game.winner() is not none }

pub fn Referee.play(edit self, move: Move) {
  @send(commands.spell(move))
  _ = @game.town_after(move) catch reason { return @expect_answer(story.refusal(reason)) }
  @expect_turn(move)
  @expect_turns()
}

pub fn Referee.preview(edit self, move: Move) {
  @send("try {commands.spell(move)}")
  tried = @game.town_after(move) catch reason { return @expect_answer(story.refusal(reason)) }
  @expect_odds(tried)
  expect screen.read_shift(@next_line()) == @rating(move)
  @expect_answer("That was only a try. Nothing has been placed.")
}

// The hints are the three best moves, and no two of them lead to the same map.
pub fn Referee.hint(edit self) {
  @send("hint")
  var hinted = List<Layout>()
  for chance in @chances_on_offer().first_items(3) {
    shown = screen.read_shift(@next_line())
    :play(move) = commands.parse(shown.sentence) else panic("{shown.sentence} isn't a move")
    expect shown == @rating(move) and shown.after == chance
    map = @game.town_after(move).layout
    expect not hinted.has(map)
    hinted.push(map)
  }

  @expect_prompt()
}

// The mover's chance on each map that a move could leave, best first.
fn Referee.chances_on_offer(self) -> List<Int> {
  var towns: List<Town> = [@game.town]
  for from in 0..grid.junction_count {
    for direction in grid.Direction.all {
      for piece in Piece.all {
        town = @game.town_after(Attempt { piece, from, direction }.move()) catch _ { continue }
        towns.push_unique(town)
      }
    }
  }

  towns.map(town => Int(Odds.of(town).chance(@game.turn, @game.walker))).sorted().reversed()
}

pub fn Referee.plan(edit self) {
  @send("plan")
  for prospect in @prospects().first_items(3) { @expect_outlook(prospect.move, prospect.outlook) }
  @expect_prompt()
}

fn Referee.prospects(self) -> List<model.Prospect> {
  model.plan(@game, @resting.has(@game.turn.rival()))
}

pub fn Referee.plan_move(edit self, move: Move) {
  @send("plan {commands.spell(move)}")
  _ = @game.town_after(move) catch reason { return @expect_answer(story.refusal(reason)) }
  (mover, rival) = (@game.turn, @game.turn.rival())
  sequels = model.sequels(@game, move, @resting.has(rival))
  for model.Sequel { exit, reply, before, after } in sequels {
    sentence = match reply {
      some(best) => "At {name(exit)}, the {rival.title}'s best is {commands.spell(best)}"
      none =>
        "At {name(exit)}, he lies down at the {(if after == 0 { rival } else { mover }).title}"
    }

    expect screen.read_shift(@next_line()) == Shift { sentence, inn: mover, before, after }
  }

  @expect_outlook(move, model.outlook(sequels))
  @expect_prompt()
}

fn Referee.expect_outlook(edit self, move: Move, outlook: Int) {
  line = @next_line()
  (rating, some(shown)) = line.cut_text(", outlook ") else panic("{line} has no outlook")
  expect screen.read_shift(rating) == @rating(move) and screen.read_percent(shown) == outlook
}

pub fn Referee.rest(edit self) {
  @send("rest")
  expect @next_line() == "The {@game.turn.title} rests for the night."
  @resting.add(@game.turn)
  @expect_turns()
}

pub fn Referee.map(edit self) {
  @send("map")
  @expect_odds(@game.town)
  @expect_prompt()
}

fn Referee.send(edit self, line: Str) {
  @night.respond(line)
  @listen()
}

fn Referee.listen(edit self) {
  for line in @night.take_output().join("\n").lines() {
    if not line.is_empty() { @unchecked.push_back(line) }
  }
}

fn Referee.next_line(edit self) -> Text { @unchecked.pop_front() else panic("a line is missing") }

fn Referee.next_lines(edit self, count: Size) -> List<Text> {
  List.filled_by(count, _ => @next_line())
}

fn Referee.keeper(self, inn: Inn) -> Keeper {
  if inn is :swan { @keepers.swan } else { @keepers.bear }
}

fn Referee.has_a_say(self, inn: Inn) -> Bool {
  stock = @game.stock(inn)
  @keeper(inn) is :human and not @resting.has(inn) and stock.gates + stock.signs > 0
}

fn Referee.is_anyone_playing(self) -> Bool { @has_a_say(:swan) or @has_a_say(:bear) }

fn Referee.viewer(self) -> Inn {
  match (@keepers.swan, @keepers.bear) {
    (:human, :human) => @game.turn
    (:computer | :shrewd, :human) => :bear
    (_, :computer | :shrewd) => :swan
  }
}

// The turns that need no person, and then a prompt or the end of the night.
fn Referee.expect_turns(edit self) {
  while not @is_over() and not @has_a_say(@game.turn) {
    @expect_turn(match @keeper(@game.turn) {
      :human => :pass
      :computer => computer.choose(@game)
      :shrewd => @first_in_plan()
    })
  }

  expect @night.is_over() == @is_over()
  if @game.winner() is some(winner) { return @expect_ending(winner) }
  @expect_odds(@game.town)
  @expect_prompt()
}

// The model is too slow for whole nights, so this trusts the planner's ranking, which has tests of
// its own.
fn Referee.first_in_plan(edit self) -> Move {
  board = Board.of(@game, @resting.has(@game.turn.rival()))
  @plans.get_or_insert_by(board, () => Plan.of(board)).ranked(@game.walker)[0].move
}

fn Referee.expect_turn(edit self, move: Move) {
  (before, viewer) = (copy @game, @viewer())
  is_silent = move is :pass and not @is_anyone_playing()
  @game.play(move, @dice.roll())
  @route.push(@game.walker)
  if is_silent {
    @silent_blocks += 1
    return
  }

  (from, to) = (before.walker, @game.walker)
  if @silent_blocks > 0 {
    expect @next_line() == "He wanders on for {@silent_blocks.with_noun("block")}, to {name(from)}."
    @silent_blocks = 0
  }

  expect screen.read_shift(@next_line()) == Shift {
    sentence: "The {before.turn.title} {deed(move)}.",
    inn: viewer,
    before: Odds.of(before.town).chance(viewer, from),
    after: Odds.of(@game.town).chance(viewer, from),
  }

  expect screen.read_shift(@next_line()) == Shift {
    sentence: "He wanders from {name(from)} to {name(to)}.",
    inn: viewer,
    before: Odds.of(@game.town).chance(viewer, from),
    after: Odds.of(@game.town).chance(viewer, to),
  }

  if @is_over() or @is_anyone_playing() { return }
  @expect_odds(@game.town)

  // When two computers play, this turn is shown before another is played.
  if @keepers.swan is not :human and @keepers.bear is not :human {
    expect @unchecked.is_empty()
    @night.play_on()
    @listen()
  }
}

fn deed(move: Move) -> Text {
  :place(placed) = move else return "passes"
  match placed.piece {
    :gate => "puts a gate between {name(placed.from)} and {name(placed.to)}"
    :sign => "makes {name(placed.from)} to {name(placed.to)} one-way"
  }
}

fn Referee.rating(self, move: Move) -> Shift {
  Shift {
    sentence: commands.spell(move),
    inn: @game.turn,
    before: Odds.of(@game.town).chance(@game.turn, @game.walker),
    after: Odds.of(@game.town_after(move)).chance(@game.turn, @game.walker),
  }
}

fn Referee.expect_odds(edit self, town: Town) {
  (viewer, walker, odds) = (@viewer(), @game.walker, Odds.of(town))
  expect @next_line().starts_with("The {viewer.title}'s chance from each corner")
  screen.expect_odds_map(@next_lines(screen.map_height), town, viewer, walker)
  screen.expect_bar(@next_line(), odds.chance(:swan, walker), odds.chance(:bear, walker))
}

fn Referee.expect_answer(edit self, answer: Str) {
  expect @next_line() == answer
  @expect_prompt()
}

fn Referee.expect_prompt(edit self) {
  stock = @game.stock(@game.turn)
  pieces = "{stock.gates.with_noun("gate")} and {stock.signs.with_noun("sign")}"
  expect @next_line() == "{@game.turn.title}, your move ({pieces} left):"
  expect @unchecked.is_empty()
}

fn Referee.expect_ending(edit self, winner: Inn) {
  expect @next_line() == "His route, from start to finish:"
  var stops = List<Text>()
  while stops.size < @route.size { stops += @next_line().words().map(word => "{word}") }
  expect stops == @route.map(stop => name(stop))

  expect @next_line() == "How often he passed each corner:"
  visits = List.filled_by(grid.junction_count, corner => Int(@route.count(stop => stop == corner)))
  screen.expect_visits_map(@next_lines(screen.map_height), @game.town.layout, visits)

  blocks = (@route.size - 1).with_noun("block")
  expect @next_line()
    == "After {blocks} he lies down at the {winner.title}. The {winner.title} wins!"
  expect @unchecked.is_empty()
}
