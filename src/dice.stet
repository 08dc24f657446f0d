// The sleepwalker's choices. They come from a secret seed, which has nothing to do with the map's.
import siphash
import ./grid { Junction }

// A corner has one to four exits, and each of those counts divides twelve.
const faces = 12
pub type Roll = Int where 0 <= it < faces

// Only this module can look inside a Hidden, and it can't be printed, logged or sent.
sealed Hidden

// Dice can't be copied, so nobody can roll a spare set to see what's coming.
pub unique type Dice { seed: Hidden<[u8; 16]>, draws: u64 = 0 }

// Dice that repeat, for tests. package.stet keeps the game's other modules from calling this.
pub fn Dice.new(seed: [u8; 16]) -> Dice { Dice { seed: Hidden(seed) } }

pub fn Dice.secret() -> Dice {
  // All sixteen bytes come from the system, so there are too many seeds to try.
  claim any Dice.new(_) returned made { identical(result, made) }
  claim before Dice.new(key) {
    any Random.bytes(_) returned drawn { key[..] == drawn }
  }

  bytes = Random.bytes(16)
  var seed = [u8(0); 16]
  for index, byte in bytes { seed[index] = byte }
  Dice.new(seed)
}

// This uses a keyed hash and not the `random` module, whose past output gives away what comes next.
pub fn Dice.roll(edit self) -> Roll {
  loop {
    four_bits = siphash.siphash(reveal @seed, @draws.le_bytes()) % 16
    @draws += 1
    if four_bits < faces { return Int(four_bits) }  // Drawing again keeps the faces equally likely.
  }
}

pub fn pick(exits: [Junction], roll: Roll) -> Junction {
  require 1 <= exits.size <= 4

  claim exits.has(result)

  exits[roll % exits.size]
}

// Each exit is picked by the same share of the twelve rolls.
pub proof fn picks_evenly(exits: [Junction], exit: Junction) {
  require 1 <= exits.size <= 4, exits.count_of(exit) == 1

  claim range_list(0, faces).count(roll => pick(exits, roll) == exit) * exits.size == faces

  place = exits.find(exit) else 0
  prove every at in 0..exits.size { (exits[at] == exit) == (at == place) }
  prove range_list(0, faces).count(roll => pick(exits, roll) == exit)
    == range_list(0, faces).count(roll => roll % exits.size == place)
  rolls_divide_evenly(exits.size, place)
}

proof fn rolls_divide_evenly(size: Int, place: Int) {
  require 0 <= place < size <= 4

  claim range_list(0, faces).count(roll => roll % size == place) * size == faces by {
    cases size   // Each size is simply counted out,
    cases place  // for each of its places.
  }
}
