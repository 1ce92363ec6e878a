// Gives a stone another number, in one reading or one field.
import ./field { Field }
import ./reading { Ends, Reading, Stone, ends_of }

pub data Renumbering { old_number: Stone, new_number: Stone } where old_number != new_number

fn Renumbering.stone(self, stone: Stone) -> Stone {
  if stone == @old_number { @new_number } else { stone }
}

// Where a line is kept afterward. Its lower stone may have become its higher one.
pub fn Renumbering.ends(self, ends: Ends) -> Ends { ends_of(@stone(ends.0), @stone(ends.1)) }

// The reading still starts from the same end, so its figures stay as they are.
pub fn Renumbering.reading(self, sent: Reading) -> Reading {
  require sent.ends() != ends_of(@old_number, @new_number)

  Reading { ..sent, from: @stone(sent.from), to: @stone(sent.to) }
}

pub fn Renumbering.field(self, named: Field) -> Field {
  claim @gives_field(named, result)

  Field { stones: named.stones.map(stone => @stone(stone)) }
}

// ## What a renumbering means, for claims

spec fn Renumbering.gives_stone(self, was: Stone, now: Stone) -> Bool {
  (was == @old_number and now == @new_number) or (was != @old_number and now == was)
}

pub spec fn Renumbering.gives_reading(self, was: Reading, now: Reading) -> Bool {
  @gives_stone(was.from, now.from)
    and @gives_stone(was.to, now.to)
    and now.distance == was.distance
    and now.bearing == was.bearing
}

pub spec fn Renumbering.gives_field(self, was: Field, now: Field) -> Bool {
  now.stones.size == was.stones.size
    and every at, stone in was.stones { @gives_stone(stone, now.stones[at]) }
}
