// Looks past a move, to the sleepwalker's step and the rival's reply. It never sees the dice.
import ./computer { Choice }
import ./duel { Duel, Move, Stock }
import ./grid { Junction, junction_count }
import ./layout { Inn, Layout }
import ./odds { Chance, Odds, certain }
import ./town { Town }

// All that a plan depends on, apart from where he stands. `rival_stock` is what the rival may still
// place, which is nothing once they rest.
pub data Board { town: Town, mover: Inn, stock: Stock, rival_stock: Stock }

pub fn Board.of(game: Duel, is_rival_resting: Bool) -> Board {
  Board {
    town: game.town,
    mover: game.turn,
    stock: game.stock(game.turn),
    rival_stock: if is_rival_resting {
      Stock { gates: 0, signs: 0 }
    } else {
      game.stock(game.turn.rival())
    },
  }
}

// The rival's best move with him at some junction, and the mover's chance from there on either side
// of it. At an inn nothing can change that chance, so the move is a pass.
pub data Reply { move: Move, before: Chance, after: Chance }

// A move, the map that it leaves, and the reply at each junction. Solving a map gives the odds at
// every junction at once, so covering them all costs little more than covering one.
pub data Forecast { move: Move, map: Layout, replies: [Reply; junction_count] }

pub fn Board.forecast(self, move: Move) -> Forecast uses nothing {
  @forecast_of(Choice { move, town: move.try_on(@town, @stock) })
}

fn Board.forecast_of(self, choice: Choice) -> Forecast {
  Choice { move, town } = choice
  Forecast { move, map: town.layout, replies: best_replies(town, @mover, @rival_stock) }
}

// The inns' chances add up to 100%, so the rival's best move leaves the mover the least.
fn best_replies(town: Town, mover: Inn, rival_stock: Stock) -> [Reply; junction_count] {
  unanswered = Odds.of(town)
  var replies = [Reply { move: :pass, before: 0, after: 0 }; junction_count]
  for at in 0..junction_count {
    chance = unanswered.chance(mover, at)
    replies[at] = Reply { move: :pass, before: chance, after: chance }
  }

  for choice in computer.choices(town, rival_stock) {
    odds = Odds.of(choice.town)
    for at in 0..junction_count {
      after = odds.chance(mover, at)
      if after < replies[at].after {
        replies[at] = Reply { move: choice.move, before: replies[at].before, after }
      }
    }
  }

  replies
}

// A move's figures from one corner: the mover's chance once it's made, and the average of their
// chances after the reply at each exit.
pub data Prospect { move: Move, chance: Chance, outlook: Chance }

pub fn Forecast.prospect(self, walker: Junction) -> Prospect {
  exits = @map.exits(walker)
  outlook = average(exits.sum(exit => Int(@replies[exit].after)), exits.size)
  Prospect { move: @move, chance: @replies[walker].before, outlook }
}

// Rounds to the nearest tenth of a percent, with halves going up, but never to 0% or 100%.
fn average(total: Int, count: Int) -> Chance {
  require count > 0

  ((2 * total + count) / (2 * count)).clamp(1, certain - 1)
}

// A forecast for each allowed move. It's slow to make, and then serves wherever he stands.
pub type Plan { forecasts: List<Forecast> }

pub fn Plan.of(board: Board) -> Plan uses nothing {
  var forecasts = List<Forecast>()
  for choice in computer.choices(board.town, board.stock) {
    forecasts.push(board.forecast_of(choice))
  }

  Plan { forecasts }
}

// Highest outlook first, and among equals in the order of a hint.
pub fn Plan.ranked(self, walker: Junction) -> List<Prospect> {
  var ranked = @forecasts.map(forecast => forecast.prospect(walker))
  ranked.sort_by(prospect => (-prospect.outlook, -prospect.chance))
  ranked
}

// The move that a plan would list first, for each corner that he could be at.
pub fn choose_everywhere(board: Board) -> List<Move> uses nothing {
  plan = Plan.of(board)
  List.filled_by(junction_count, at => {
    if board.town.layout.inn_at(at) is none { plan.ranked(at)[0].move } else { Move.pass }
  })
}
