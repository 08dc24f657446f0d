// The rules of a duel: whose turn it is, which moves are allowed, and where the sleepwalker goes.
// This is all public knowledge. The dice are kept elsewhere, and each turn is handed one roll.
import ./dice { Roll }
import ./grid { Junction }
import ./layout { Inn, Layout, Street }
import ./town { Town, Unfit, is_fit }

pub type Piece = gate | sign

// A sign allows walking only from `from` to `to`. For a gate, their order makes no difference.
pub data Placement { piece: Piece, from: Junction, to: Junction }
pub type Move = place(Placement) | pass

pub type Refusal = none_left(Piece) | no_street | street_taken | inn_door | unfit(Unfit)

// The pieces that an innkeeper has left.
pub data Stock { gates: Size = 2, signs: Size = 3 }

pub fn Stock.count(self, piece: Piece) -> Size {
  if piece is :gate { @gates } else { @signs }
}

pub fn Stock.is_empty(self) -> Bool { @gates == 0 and @signs == 0 }

pub type Duel {
  pub readonly town: Town,
  pub readonly walker: Junction = grid.center,
  pub readonly turn: Inn = :swan,
  pub readonly swan_stock: Stock = Stock {},
  pub readonly bear_stock: Stock = Stock {},
}

pub fn Duel.new(town: Town) -> Duel { Duel { town } }

pub fn Duel.stock(self, inn: Inn) -> Stock {
  if inn is :swan { @swan_stock } else { @bear_stock }
}

// The inn where he has lain down, if he has.
pub fn Duel.winner(self) -> Inn? {
  claim (result is none) == (@walker != @town.layout.swan and @walker != @town.layout.bear)

  @town.layout.inn_at(@walker)
}

// The map as it would be after a move, whether or not that's allowed.
pub spec fn Move.applied_to(self, map: Layout) -> Layout {
  :place(placed) = self else return map
  block = grid.block_between(placed.from, placed.to) else return map
  var changed = map
  changed.streets[block] = if placed.piece is :gate { :gated } else { :one_way(placed.to) }
  changed
}

// What the map asks of a piece, whether an innkeeper places it or it's part of a head start.
pub spec fn Placement.can_stand_on(self, map: Layout) -> Bool {
  map.street(@from, @to) == :open
    and map.inn_at(@from) is none
    and map.inn_at(@to) is none
    and is_fit(Move.place(self).applied_to(map))
}

// What an innkeeper may do depends only on the map, and on the pieces that they have left.
pub spec fn Move.is_allowed(self, map: Layout, stock: Stock) -> Bool {
  :place(placed) = self else return true
  stock.count(placed.piece) > 0 and placed.can_stand_on(map)
}

pub spec fn Duel.map_after(self, move: Move) -> Layout { move.applied_to(@town.layout) }

pub spec fn Duel.allows(self, move: Move) -> Bool { move.is_allowed(@town.layout, @stock(@turn)) }

spec fn Refusal.is_true_of(self, move: Move, map: Layout, stock: Stock) -> Bool {
  :place(Placement { piece, from, to }) = move else return false
  match self {
    :none_left(wanted) => wanted == piece and stock.count(piece) == 0
    :no_street => map.street(from, to) is :missing
    :street_taken => map.street(from, to) is :gated | :one_way(_)
    :inn_door => map.inn_at(from) is not none or map.inn_at(to) is not none
    :unfit(why) => why.is_true_of(move.applied_to(map))
  }
}

// Tries a move out for the innkeeper whose turn it is, without making it.
pub fn Duel.town_after(self, move: Move) -> Town {
  claim succeeds == @allows(move)
  claim if succeeds { result.layout == @map_after(move) }
  claim if fails reason { reason.is_true_of(move, @town.layout, @stock(@turn)) }

  move.try_on(@town, @stock(@turn))
}

// Tries a move out on any town, for an innkeeper who has these pieces.
pub fn Move.try_on(self, town: Town, stock: Stock) -> Town {
  claim succeeds == @is_allowed(town.layout, stock)
  claim if succeeds { result.layout == @applied_to(town.layout) }
  claim if fails reason { reason.is_true_of(self, town.layout, stock) }

  :place(placed) = self else return town
  if stock.count(placed.piece) == 0 { fail Refusal.none_left(placed.piece) }
  changed = placed.put_on(town.layout)
  Town.of(changed) catch why { fail Refusal.unfit(why) }
}

// Adds a piece to a map, if its street can hold one. The map that it leaves may be unfit.
pub fn Placement.put_on(self, map: Layout) -> Layout {
  match map.street(@from, @to) {
    :missing => fail Refusal.no_street
    :gated | :one_way(_) => fail Refusal.street_taken
    :open => {}
  }

  if map.inn_at(@from) is not none or map.inn_at(@to) is not none { fail Refusal.inn_door }
  street: Street = if @piece is :gate { :gated } else { :one_way(@to) }
  map.with_street(@from, @to, street)
}

spec fn pieces_used(move: Move, piece: Piece) -> Int {
  if move is :place(placed) and placed.piece == piece { 1 } else { 0 }
}

// Plays one turn: the move is made, and then the sleepwalker wanders a block.
pub fn Duel.play(edit self, move: Move, roll: Roll) {
  proved require @winner() is none

  spec before = old self
  claim never panics
  claim succeeds == before.allows(move)
  claim if fails { self == before }
  claim if succeeds {
    @town.layout == before.map_after(move)
      and @town.layout.may_walk(before.walker, @walker)
      and @walker == dice.pick(@town.layout.exits(before.walker), roll)
      and @turn != before.turn
      and @stock(@turn) == before.stock(@turn)
      and every piece: Piece {
        @stock(before.turn).count(piece)
          == before.stock(before.turn).count(piece) - pieces_used(move, piece)
      }
  }

  // The rival may then make just the replies that a plan allows for.
  claim every reply: Move {
    if succeeds {
      @allows(reply) == reply.is_allowed(before.map_after(move), before.stock(before.turn.rival()))
    }
  }

  @town = @town_after(move)
  if move is :place(placed) {
    edit stock = if @turn is :swan { @swan_stock } else { @bear_stock }
    match placed.piece {
      :gate => stock.gates -= 1
      :sign => stock.signs -= 1
    }
  }

  @walker = dice.pick(@town.layout.exits(@walker), roll)
  @turn = @turn.rival()
}
