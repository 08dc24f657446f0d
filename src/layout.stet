// A map of streets and inns, and where the sleepwalker can get to on it. A layout may be unfit to
// play on, as when it's a move that's being tried out. One that's fit is a Town.
import ./grid { Direction, Junction, are_adjacent, block_count, junction_count }

pub table Inn | title: Str {
  swan        | "Swan"
  bear        | "Bear"
}

pub fn Inn.rival(self) -> Inn {
  claim result != self

  if self is :swan { :bear } else { :swan }
}

// What lies along a block. A one-way street holds the junction that it leads to.
pub type Street = missing | open | gated | one_way(Junction)

pub data Layout { swan: Junction, bear: Junction, streets: [Street; block_count] }
  where swan != bear

pub fn Layout.address(self, inn: Inn) -> Junction {
  match inn {
    :swan => @swan
    :bear => @bear
  }
}

pub fn Layout.inn_at(self, junction: Junction) -> Inn? {
  claim (result is none) == (junction != @swan and junction != @bear)
  claim if result is some(inn) { @address(inn) == junction }

  if junction == @swan { :swan } else if junction == @bear { :bear } else { none }
}

pub fn Layout.street(self, a: Junction, b: Junction) -> Street {
  block = grid.block_between(a, b) else return :missing
  @streets[block]
}

pub fn Layout.with_street(self, a: Junction, b: Junction, street: Street) -> Layout {
  // The street then reads the same from both ends, and no other has changed.
  claim every c: Junction, d: Junction {
    result.street(c, d) == if (c, d) == (a, b) or (c, d) == (b, a) { street } else { @street(c, d) }
  }

  var changed = self
  changed.streets[grid.block_between(a, b) else panic("a street joins two neighbors")] = street
  changed
}

// The rule for a step: it's one block long, it doesn't leave an inn, and its street is open or
// points his way.
pub spec fn Layout.may_walk(self, from: Junction, to: Junction) -> Bool {
  are_adjacent(from, to)
    and from != @swan
    and from != @bear
    and (@street(from, to) == :open or @street(from, to) == :one_way(to))
}

// Where he gets to by leaving a junction in this direction, if he can.
pub fn Layout.exit(self, from: Junction, direction: Direction) -> Junction? {
  if @inn_at(from) is not none { return none }
  to = try grid.neighbor(from, direction)
  match @street(from, to) {
    :open => to
    :one_way(end) => if end == to { to } else { none }
    :missing | :gated => none
  }
}

pub fn Layout.exits(self, from: Junction) -> List<Junction> {
  // Each open exit is listed once, and nothing else is.
  claim every to: Junction {
    result.count_of(to) == if @may_walk(from, to) { 1 } else { 0 }
  }

  claim result.size <= 4

  var exits = List<Junction>()
  if @exit(from, :north) is some(to) { exits.push(to) }
  if @exit(from, :east) is some(to) { exits.push(to) }
  if @exit(from, :south) is some(to) { exits.push(to) }
  if @exit(from, :west) is some(to) { exits.push(to) }
  exits
}

// Whether some walk of at most this many blocks leads from one junction to another.
pub spec fn Layout.has_walk(self, from: Junction, goal: Junction, blocks: Int) -> Bool {
  decreases blocks

  if from == goal { return true }
  blocks > 0 and any next: Junction { @may_walk(from, next) and @has_walk(next, goal, blocks - 1) }
}

// The shortest walk never repeats a junction, so there's no need to look at longer ones than this.
pub spec fn Layout.can_reach(self, from: Junction, inn: Inn) -> Bool {
  @has_walk(from, @address(inn), junction_count)
}

// For each junction, whether he could get from there to this inn.
pub fn Layout.reaching(self, inn: Inn) -> [Bool; junction_count] {
  claim every from: Junction { result[from] == @can_reach(from, inn) }

  goal = @address(inn)
  exits = List.filled_by(junction_count, from => @exits(from))
  var reaches = [false; junction_count]
  reaches[goal] = true
  for blocks in 0..junction_count {
    invariant every from: Junction { reaches[from] == @has_walk(from, goal, blocks) }

    shorter = reaches
    for from in 0..junction_count {
      invariant every done in 0..from { reaches[done] == @has_walk(done, goal, blocks + 1) }

      reaches[from] = from == goal or exits[from].any(next => shorter[next])
    }
  }

  reaches
}
