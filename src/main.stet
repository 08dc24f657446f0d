import cli
import io
import ./dice { Dice }
import ./duel { Duel }
import ./session { Keeper, Keepers, Session }
import ./story
import ./town { Town }

// Nothing but a turn rolls the dice or plays a move.
claim never uses Dice.roll except [Session.take_turn]
claim never uses Duel.play except [Session.take_turn]

// Two innkeepers steer a sleepwalker toward their beds, with gates and one-way signs.
// A `computer` innkeeper takes the best odds right now, as `hint` rates them. A `shrewd` one is a
// computer that also counts its rival's best reply, and plays the move that `plan` lists first.
data Options {
  town: u64?,                // the seed of the street map (it doesn't decide his turns)
  swan: Keeper = :human,     // who keeps the Swan, which moves first
  bear: Keeper = :computer,  // who keeps the Bear
}

Options is cli.Cli { town as "--town NUMBER", swan as "--swan", bear as "--bear" }

// A town that's picked for you has a short number, so that it's easy to ask for again.
const short_seeds = 100_000

fn play(options: Options) {
  seed = options.town else u64(Random.below(short_seeds))
  Console.print("STEERING THE SLEEPWALKER, town {seed}\n\n{story.introduction}\n")
  Console.print(story.help())

  keepers = Keepers { swan: options.swan, bear: options.bear }
  var night = Session.new(Duel.new(Town.generate(seed)), Dice.secret(), keepers)
  var input = io.stdin()
  loop {
    for text in night.take_output() { Console.print(text) }
    if night.is_over() { return }
    if night.is_watched() {
      _ = Stdout.flush()  // Output that's lost is reported on exit, as it is for any print.
      night.play_on()
    } else {
      night.respond(if input.read_line() is some(line) { line.utf8_lossy() } else { "quit" })
    }
  }
}

fn main() -> u8 {
  options = cli.read<Options>("sleepwalker") catch e { return cli.report(e) }
  play(options) catch e { return io.report(1, "sleepwalker: {e}") }
  0
}
