// Looks past a move, to the sleepwalker's step and the rival's reply. It never sees the dice.
import ./duel { Duel, Move, Stock }
import ./grid { Junction, junction_count }
import ./layout { Inn, Layout }
import ./moves { Choice }
import ./odds { Chance, Odds, certain, true_chance }
import ./town { Town }

// All that a plan depends on, apart from where he stands. `rival_stock` is what the rival may still
// place, which is nothing once they rest.
pub data Board { town: Town, mover: Inn, stock: Stock, rival_stock: Stock }

pub fn Board.of(game: Duel, is_rival_resting: Bool) -> Board {
  Board {
    town: game.town,
    mover: game.turn,
    stock: game.stock(game.turn),
    rival_stock: if is_rival_resting {
      Stock { gates: 0, signs: 0 }
    } else {
      game.stock(game.turn.rival())
    },
  }
}

// Whether the rival has a reply on this map that leaves the mover this true chance from `at`.
spec fn Board.can_leave(self, chance: Int, map: Layout, at: Junction) -> Bool {
  any reply: Move {
    reply.is_allowed(map, @rival_stock) and true_chance(reply.applied_to(map), @mover, at) == chance
  }
}

// The least that the rival can leave the mover.
pub spec fn Board.chance_after_reply(self, map: Layout, at: Junction) -> Int {
  opaque

  range_list(0, certain + 1).first_where(chance => @can_leave(chance, map, at)) else -1
}

// The outlook of the move that leaves this map. It's -1 at an inn, where he has no exits.
pub spec fn Board.outlook_on(self, map: Layout, walker: Junction) -> Int {
  exits = map.exits(walker)
  if exits.is_empty() { return -1 }
  rounded_mean(exits.sum(exit => @chance_after_reply(map, exit)), exits.size)
}

spec fn rounded_mean(total: Int, count: Int) -> Int {
  require count > 0

  nearest = total / count + if 2 * (total % count) >= count { 1 } else { 0 }
  if nearest < 1 { 1 } else if nearest >= certain { certain - 1 } else { nearest }
}

pub spec fn Board.outlook(self, move: Move, walker: Junction) -> Int {
  @outlook_on(move.applied_to(@town.layout), walker)
}

pub spec fn Board.allows(self, move: Move) -> Bool { move.is_allowed(@town.layout, @stock) }

// The move is allowed, and no allowed move has a better outlook.
pub spec fn Board.is_shrewdest(self, move: Move, walker: Junction) -> Bool {
  @allows(move) and every other: Move {
    if @allows(other) { @outlook(other, walker) <= @outlook(move, walker) }
  }
}

// The rival's best move with him at some junction, and the mover's chance from there on either side
// of it. At an inn nothing can change that chance, so the move is a pass.
pub data Reply { move: Move, before: Chance, after: Chance }

// The rival may make this reply, its figures are true, and no other would leave the mover less.
pub spec fn Reply.is_best(self, board: Board, map: Layout, at: Junction) -> Bool {
  @is_true_of(board, map, at) and every other: Move {
    if other.is_allowed(map, board.rival_stock) {
      @after <= true_chance(other.applied_to(map), board.mover, at)
    }
  }
}

spec fn Reply.is_true_of(self, board: Board, map: Layout, at: Junction) -> Bool {
  @move.is_allowed(map, board.rival_stock)
    and @before == true_chance(map, board.mover, at)
    and @after == true_chance(@move.applied_to(map), board.mover, at)
}

// A move, the map that it leaves, and the reply at each junction. Solving a map gives the odds at
// every junction at once, so covering them all costs little more than covering one.
pub data Forecast { move: Move, map: Layout, replies: [Reply; junction_count] }

pub spec fn Forecast.is_true_of(self, board: Board) -> Bool {
  board.allows(@move) and @map == @move.applied_to(board.town.layout) and every at: Junction {
    @replies[at].is_best(board, @map, at)
      and @replies[at].after == board.chance_after_reply(@map, at)
  }
}

pub fn Board.forecast(self, move: Move) -> Forecast uses nothing {
  claim succeeds == @allows(move)
  claim if succeeds { result.move == move and result.is_true_of(self) }

  @forecast_of(Choice { move, town: move.try_on(@town, @stock) })
}

fn Board.forecast_of(self, choice: Choice) -> Forecast {
  proved require choice.is_true_of(@town.layout, @stock)

  claim result.move == choice.move, result.is_true_of(self)

  Choice { move, town } = choice
  replies = @best_replies(town)
  prove every at: Junction { replies[at].after == @chance_after_reply(town.layout, at) } by {
    leaves_the_least(replies[at], self, town.layout, at)
  }

  Forecast { move, map: town.layout, replies }
}

// The inns' chances add up to 100%, so the rival's best move leaves the mover the least.
fn Board.best_replies(self, town: Town) -> [Reply; junction_count] {
  claim every at: Junction { result[at].is_best(self, town.layout, at) }

  unanswered = Odds.of(town)
  var replies = [Reply { move: :pass, before: 0, after: 0 }; junction_count]
  for at in 0..junction_count {
    invariant every done in 0..at { replies[done].is_true_of(self, town.layout, done) }

    chance = unanswered.chance(@mover, at)
    replies[at] = Reply { move: :pass, before: chance, after: chance }
  }

  choices = moves.allowed(town, @rival_stock)
  for index, choice in choices {
    invariant every at: Junction { replies[at].is_true_of(self, town.layout, at) }
    invariant every at: Junction {
      every tried in 0..index {
        replies[at].after <= true_chance(choices[tried].town.layout, @mover, at)
      }
    }

    odds = Odds.of(choice.town)
    for at in 0..junction_count {
      after = odds.chance(@mover, at)
      if after < replies[at].after {
        replies[at] = Reply { move: choice.move, before: replies[at].before, after }
      }
    }
  }

  replies
}

// A move's figures from one corner: the mover's chance once it's made, and the average of their
// chances after the reply at each exit.
pub data Prospect { move: Move, chance: Chance, outlook: Chance }

pub spec fn Prospect.is_true_of(self, board: Board, walker: Junction) -> Bool {
  board.allows(@move)
    and @chance == true_chance(@move.applied_to(board.town.layout), board.mover, walker)
    and @outlook == board.outlook(@move, walker)
}

pub fn Forecast.prospect(self, walker: Junction) -> Prospect {
  claim result.move == @move, 0 < result.outlook < certain
  claim every board: Board {
    if @is_true_of(board) { result.is_true_of(board, walker) }
  }

  exits = @map.exits(walker)
  outlook = average(exits.sum(exit => Int(@replies[exit].after)), exits.size)
  Prospect { move: @move, chance: @replies[walker].before, outlook }
}

proof fn leaves_the_least(reply: Reply, board: Board, map: Layout, at: Junction) {
  require reply.is_best(board, map, at)

  claim board.chance_after_reply(map, at) == reply.after

  prove board.can_leave(reply.after, map, at)
}

// Rounds to the nearest tenth of a percent, with halves going up, but never to 0% or 100%.
fn average(total: Int, count: Int) -> Chance {
  require total >= 0, 0 < count <= 4

  claim result == rounded_mean(total, count)

  ((2 * total + count) / (2 * count)).clamp(1, certain - 1)
}

// A forecast for each allowed move. It's slow to make, and then serves wherever he stands.
pub type Plan { pub readonly board: Board, forecasts: List<Forecast> }
  claim every forecast in @forecasts { forecast.is_true_of(@board) }
  claim every move: Move {
    if @board.allows(move) {
      @forecasts.any(forecast => forecast.map == move.applied_to(@board.town.layout))
    }
  }

pub fn Plan.of(board: Board) -> Plan uses nothing {
  claim result.board == board

  forecasts = moves.allowed(board.town, board.stock).map(choice => board.forecast_of(choice))
  Plan { board, forecasts }
}

// Highest outlook first, and among equals in the order of a hint.
pub fn Plan.ranked(self, walker: Junction) -> List<Prospect> {
  claim every prospect in result { prospect.is_true_of(@board, walker) }
  claim every later in 0..result.size {
    every earlier in 0..later { result[earlier].outlook >= result[later].outlook }
  }

  claim every move: Move {
    if @board.allows(move) {
      result.any(prospect => {
        prospect.move.applied_to(@board.town.layout) == move.applied_to(@board.town.layout)
      })
    }
  }

  claim result.size > 0 and @board.is_shrewdest(result[0].move, walker)

  prove @board.allows(:pass)
  var ranked = @forecasts.map(forecast => forecast.prospect(walker))
  ranked.sort_by(prospect => (-prospect.outlook, -prospect.chance))
  ranked
}

pub spec fn Board.is_shrewdest_everywhere(self, moves: [Move]) -> Bool {
  moves.size == junction_count and every at: Junction {
    if @town.layout.inn_at(at) is none { @is_shrewdest(moves[at], at) }
  }
}

// The move that a plan would list first, for each corner that he could be at.
pub fn choose_everywhere(board: Board) -> List<Move> uses nothing {
  claim board.is_shrewdest_everywhere(result)

  plan = Plan.of(board)
  List.filled_by(junction_count, at => {
    if board.town.layout.inn_at(at) is none { plan.ranked(at)[0].move } else { Move.pass }
  })
}
