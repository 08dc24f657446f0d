// One night's play, as a conversation: a line comes in, and lines go out. It uses no ports.
// This file takes commands and runs the turns. Its parts word the advice and the reports.
part advice, reports

import ./commands
import ./computer
import ./dice { Dice }
import ./drawing
import ./duel { Duel, Move }
import ./grid { Junction }
import ./layout { Inn }
import ./odds { Chance, Odds, no_corner_is_certain, true_chance }
import ./planner { Board, Forecast, Plan, Prospect, Reply }
import ./story
import ./town { Town }

pub type Keeper = human | computer | shrewd
pub data Keepers { swan: Keeper, bear: Keeper }

fn Keepers.of(self, inn: Inn) -> Keeper {
  if inn is :swan { @swan } else { @bear }
}

pub type Session {
  game: Duel,
  dice: Dice,
  keepers: Keepers,
  route: List<Junction>,
  untold_blocks: Size = 0,
  resting: List<Inn> = [],
  has_quit: Bool = false,
  unread: List<Text> = [],
}
  // His route goes a block at a time to where he is now, and never on from an inn.
  claim @route.last() == @game.walker
  claim every index in 1..@route.size {
    grid.are_adjacent(@route[index - 1], @route[index])
      and @game.town.layout.inn_at(@route[index - 1]) is none
  }

// Plays up to the first move that a person has to make, or the first that's reported in a night
// that's only watched.
pub fn Session.new(game: Duel, take dice: Dice, keepers: Keepers) -> Session {
  claim result.is_over() or result.awaits_a_person() or result.is_watched()

  var session = Session { game, dice, keepers, route: [game.walker] }
  if not session.is_asked(game.turn) { session.show_map() }
  session.advance()
  session
}

pub fn Session.is_over(self) -> Bool { @has_quit or @game.winner() is not none }

pub spec fn Session.awaits_a_person(self) -> Bool { @is_asked(@game.turn) }

// Whether computers keep both inns, so that no prompt will ever come.
pub fn Session.is_watched(self) -> Bool {
  @keepers.swan is not :human and @keepers.bear is not :human
}

// Plays a watched night up to its next reported turn, so that each can be shown as it's played.
pub fn Session.play_on(edit self) {
  require @is_watched(), not @is_over()

  @advance()
}

// Returns what has been said since the last call.
pub fn Session.take_output(edit self) -> List<Text> { replace(edit @unread, []) }

// Whether this line ends the turn of the person who types it.
spec fn uses_the_turn(game: Duel, line: Str) -> Bool {
  commands.parse(line) returns command
    and (command is :rest or (command is :play(move) and game.allows(move)))
}

pub fn Session.respond(edit self, line: Str) {
  require not @is_over()
  proved require @awaits_a_person()

  claim @is_over() or @awaits_a_person()
  claim if commands.parse(line) returns :play(move) and (old @game).allows(move) {
    Session.take_turn(_, move) called
  }

  // A refused move, a mistake, a try, a hint or a plan costs nothing, and doesn't touch the dice.
  claim if not uses_the_turn(old @game, line) {
    @game == old @game and @resting == old @resting and Dice.roll never called
  }

  // Only `quit` leaves him wandering, and only your own `rest` gives up your turns.
  claim @has_quit == (commands.parse(line) returns :quit)
  claim @resting
    == if commands.parse(line) returns :rest {
      old @resting + [(old @game).turn]
    } else {
      old @resting
    }

  // A line makes at most one move for a person who is still playing, and it's the one typed.
  claim before Session.take_turn(night, move) {
    if night.awaits_a_person() {
      Session.take_turn never called and commands.parse(line) returns :play(typed) and typed == move
    }
  }

  command = commands.parse(line) catch mistake { return @answer(mistake.message) }
  match command {
    :play(move) => {
      _ = @game.town_after(move) catch reason { return @answer(story.refusal(reason)) }
      @take_turn(move)
      @advance()
    }
    :preview(move) => @preview(move) catch reason { @answer(story.refusal(reason)) }
    :rest => {
      @resting.push(@game.turn)
      @say("The {@game.turn.title} rests for the night.")
      @advance()
    }
    :hint => @hint()
    :plan => @plan()
    :plan_move(move) => @plan_move(move) catch reason { @answer(story.refusal(reason)) }
    :map => {
      @show_map()
      @ask()
    }
    :help => @answer(story.help())
    :quit => {
      @has_quit = true
      @say("You turn in for the night, and leave him wandering.")
    }
  }
}

// Plays the turns that need no person, up to one that does or to the end of the night. If it's
// only watched, this also stops after each piece, since those are the turns that are reported.
fn Session.advance(edit self) {
  claim @is_over() or @awaits_a_person() or @is_watched()

  // Nobody loses a turn that they could use, or has a piece placed for them.
  claim before Session.take_turn(night, move) {
    not night.awaits_a_person()
      and (move is :pass or night.keepers.of(night.game.turn) is not :human)
  }

  // However long he wanders between prompts, nobody waits for a position to be rated twice.
  claim before computer.ranked_moves(game) { computer.ranked_moves(game) never called }
  claim before Plan.of(board) { Plan.of(board) never called }

  var chosen = Map<Duel, Move>(), planned = Map<Board, List<Move>>()
  loop {
    invariant every game, move in chosen { game.allows(move) and computer.is_best(game, move) }
    invariant every game: Duel { chosen.has(game) or computer.ranked_moves(game) never called }
    invariant every board: Board { planned.has(board) or Plan.of(board) never called }
    invariant every board, moves in planned { board.is_shrewdest_everywhere(moves) }

    if @game.winner() is some(winner) { return @show_ending(winner) }
    if @is_asked(@game.turn) {
      @show_map()
      return @ask()
    }

    move: Move = match @keepers.of(@game.turn) {
      :computer => chosen.get_or_insert_by(@game, () => computer.choose(@game))
      :shrewd => {
        board = @board()
        planned.get_or_insert_by(board, () => planner.choose_everywhere(board))[@game.walker]
      }
      :human => :pass
    }

    @take_turn(move)
    if @is_watched() and move is :place(_) and not @is_over() { return }
  }
}

fn Session.take_turn(edit self, move: Move) {
  proved require @game.winner() is none, @game.allows(move)
  proved require if @keepers.of(@game.turn) is :computer { computer.is_best(@game, move) }
  proved require if @keepers.of(@game.turn) is :shrewd { @board().is_shrewdest(move, @game.walker) }

  // Each turn is played once, with a fresh roll.
  claim Duel.play.calls.size == 1, Dice.roll.calls.size == 1
  claim before Duel.play(_, played, roll) { played == move and Dice.roll returned roll }
  claim @route == old @route + [@game.walker]
  claim before Session.report_turn(_, earlier, reported, inn) {
    earlier == old @game and reported == move and inn == (old self).viewer()
  }

  before = copy @game
  viewer = @viewer()

  // Once nobody is waiting to move, a pass isn't news, and the final route will show his step.
  is_news = move is :place(_) or @is_anyone_asked()

  @game.play(move, @dice.roll()) catch _ { panic("the move was checked before it was played") }
  @route.push(@game.walker)
  if is_news { @report_turn(before, move, viewer) } else { @untold_blocks += 1 }
}

// Whether a person still has moves to make for this inn.
fn Session.is_asked(self, inn: Inn) -> Bool {
  @keepers.of(inn) is :human and not @resting.has(inn) and not @game.stock(inn).is_empty()
}

fn Session.is_anyone_asked(self) -> Bool { Inn.all.any(inn => @is_asked(inn)) }

// What the mover's plan depends on, whether a person asks for it or a shrewd innkeeper plays by it.
fn Session.board(self) -> Board {
  spec rival = @game.turn.rival()
  claim result.town == @game.town,
    result.mover == @game.turn,
    result.stock == @game.stock(@game.turn)

  // A rival who rests can only pass, and any other can use the pieces that they have left.
  claim if @resting.has(rival) {
    result.rival_stock.is_empty()
  } else {
    result.rival_stock == @game.stock(rival)
  }

  Board.of(@game, @resting.has(@game.turn.rival()))
}

// Replies to a line that didn't use the turn.
fn Session.answer(edit self, reply: Str) {
  @say(reply)
  @ask()
}

fn Session.ask(edit self) { @say(story.prompt(@game.turn, @game.stock(@game.turn))) }

fn Session.say(edit self, text: Str) { @unread.push(text) }
