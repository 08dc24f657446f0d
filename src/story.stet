// The sentences that tell the players what's going on.
import ./commands
import ./drawing { percent }
import ./duel { Move, Placement, Refusal, Stock }
import ./grid { Junction, name }
import ./head_start
import ./layout { Inn }
import ./odds { Chance }

pub const introduction = """
  A wealthy sleepwalker is out in the streets, and the Swan and the Bear each have
  a bed for him. Take turns to place a gate or a one-way sign. After each turn he
  wanders a block, picking evenly among the open exits, until he comes to an inn.
  """

pub fn help() -> Text {
  """
    {commands.help}

    A street holds one piece, for good, and a street to an inn's door holds none.
    Every corner has to keep a way to each inn.
    On the map:   {drawing.legend}
    """
}

pub fn prompt(inn: Inn, stock: Stock) -> Text {
  "{inn.title}, your move ({stock.gates.with_noun("gate")} and {stock.signs.with_noun("sign")} left):"
}

pub fn move_made(mover: Inn, move: Move) -> Text {
  :place(Placement { piece, from, to }) = move else return "The {mover.title} passes."
  match piece {
    :gate => "The {mover.title} puts a gate between {name(from)} and {name(to)}."
    :sign => "The {mover.title} makes {name(from)} to {name(to)} one-way."
  }
}

pub fn step(from: Junction, to: Junction) -> Text { "He wanders from {name(from)} to {name(to)}." }

pub fn stroll(blocks: Int, to: Junction) -> Text {
  "He wanders on for {blocks.with_noun("block")}, to {name(to)}."
}

// Adds to a sentence how it shifted an inn's chance.
pub fn with_shift(sentence: Str, inn: Inn, before: Chance, after: Chance) -> Text {
  "{sentence.pad_end(42)}{inn.title} {percent(before).pad_start(5)} -> {percent(after)}"
}

pub fn with_outlook(rating: Str, outlook: Chance) -> Text { "{rating}, outlook {percent(outlook)}" }

pub fn best_reply(exit: Junction, rival: Inn, reply: Move) -> Text {
  "At {name(exit)}, the {rival.title}'s best is {commands.spell(reply)}"
}

pub fn bedtime(exit: Junction, inn: Inn) -> Text {
  "At {name(exit)}, he lies down at the {inn.title}"
}

pub fn refusal(reason: Refusal) -> Text {
  match reason {
    :none_left(piece) => "You have no {piece.name}s left."
    :no_street => "No street joins those two. Name the ends of a single block."
    :street_taken => "That street already has a gate or a sign."
    :inn_door => "A street to an inn's door has to stay clear."
    :unfit(:strands(corner)) => "That would leave no way to a bed from {name(corner)}."
    :unfit(:cuts_off(corner, inn)) =>
      "That would leave no way to the {inn.title} from {name(corner)}."
  }
}

pub const town_needed = "A head start needs --town, since streets differ from town to town."

pub fn bad_head_start(mistake: head_start.Mistake) -> Text {
  match mistake {
    :too_many => "The head start has too many entries: four is the most."
    :not_a_piece(entry) =>
      "\"{entry}\" in the head start: That isn't a gate or a sign with two junctions (A1 to G5)."
    :refused(entry, reason) => "\"{entry}\" in the head start: {refusal(reason)}"
  }
}

pub fn ending(winner: Inn, blocks: Int) -> Text {
  "After {blocks.with_noun("block")} he lies down at the {winner.title}. The {winner.title} wins!"
}
