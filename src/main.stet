import cli
import io
import system
import ./dice { Dice }
import ./duel { Duel, Stock }
import ./grid
import ./head_start
import ./layout { Inn }
import ./session { Keeper, Keepers, Session }
import ./story
import ./town { Town }

// Nothing but a turn rolls the dice or plays a move.
claim never uses Dice.roll except [Session.take_turn]
claim never uses Duel.play except [Session.take_turn]

// A head start costs nobody a piece or a turn.
claim before Session.new(game, _, _) {
  game.turn == :swan
    and grid.parse("D3") == game.walker
    and every inn: Inn { game.stock(inn) == Stock { gates: 2, signs: 3 } }
}

// Two innkeepers steer a sleepwalker toward their beds, with gates and one-way signs.
// A `computer` innkeeper takes the best odds right now, as `hint` rates them. A `shrewd` one is a
// computer that also counts its rival's best reply, and plays the move that `plan` lists first.
// To give one side better odds, begin the night with one to four gates and signs already standing,
// as in --town 7 --head-start "sign B4 C4, gate C2 D2". They cost neither inn a piece or a turn.
// A head start needs --town, since streets differ from town to town.
data Options {
  town: u64?,                     // the seed of the street map (it doesn't decide his turns)
  swan: Keeper = :human,          // who keeps the Swan, which moves first
  bear: Keeper = :computer,       // who keeps the Bear
  head_start: List<cli.AnyText>,  // gates and signs as they're typed in play, with commas between
}

Options is cli.Cli {
  town as "--town NUMBER", swan as "--swan", bear as "--bear", head_start as "--head-start LIST"
}

// A town that's picked for you has a short number, so that it's easy to ask for again.
const short_seeds = 100_000

// A head start that suits one town may not suit another, so its town can't be left to luck.
type TownNeeded {}

fn Options.pick_town_seed(self) -> u64 {
  if @town is some(seed) { return seed }
  if not @head_start.is_empty() { fail TownNeeded {} }
  u64(Random.below(short_seeds))
}

fn Options.head_start_entries(self) -> List<Text> {
  @head_start.flat_map(list => head_start.entries_of(list.text()))
}

// Whether a night can begin. The options alone settle that, so it never depends on luck.
spec fn Options.are_playable(self) -> Bool {
  seed = @town else return @head_start.is_empty()
  head_start.is_playable(Town.generate(seed).layout, @head_start_entries())
}

fn play(options: Options) {
  claim (Session.new called) == options.are_playable()

  // The night begins with the whole list on the map, and no other piece.
  claim before Session.new(game, _, _) {
    last Town.generate returned bare
      and head_start.adds_exactly(options.head_start_entries(), bare.layout, game.town.layout)
  }

  // Nothing is printed for a list that has a mistake.
  claim before Console.print(_) { head_start.set_up returned _ }

  seed = options.pick_town_seed()
  game = Duel.new(head_start.set_up(Town.generate(seed), options.head_start_entries()))
  Console.print("STEERING THE SLEEPWALKER, town {seed}\n\n{story.introduction}\n")
  Console.print(story.help())

  keepers = Keepers { swan: options.swan, bear: options.bear }
  converse(Session.new(game, Dice.secret(), keepers))
}

// Prints what the session says, and hands it each line that's typed, until the night is over.
fn converse(take night: Session) {
  proved require night.is_over() or night.awaits_a_person() or night.is_watched()

  var input = io.stdin()
  loop {
    for text in night.take_output() { Console.print(text) }
    if night.is_over() { return }
    if night.is_watched() {
      _ = Stdout.flush()  // Output that's lost is reported on exit, as it is for any print.
      night.play_on()
    } else {
      night.respond(if input.read_line() is some(line) { line.utf8_lossy() } else { "quit" })
    }
  }
}

// Says why no night can begin, and returns the exit code.
fn refuse(reason: Str) -> u8 { io.report(2, "sleepwalker: {system.unquoted_line(reason)}") }

fn main() -> u8 {
  options = cli.read<Options>("sleepwalker") catch e { return cli.report(e) }
  play(options) catch e {
    return match e {
      TownNeeded(_) => refuse(story.town_needed)
      head_start.Mistake(mistake) => refuse(story.bad_head_start(mistake))
      io.Error(reason) => io.report(1, "sleepwalker: {reason}")
    }
  }

  0
}
