// Gives a stone another number, in one reading or one field.
import ./field { Field }
import ./reading { Ends, Reading, Stone, ends_of }

pub data Renumbering { old_number: Stone, new_number: Stone } where old_number != new_number

fn Renumbering.stone(self, stone: Stone) -> Stone {
  if stone == @old_number { @new_number } else { stone }
}

// Whether the line has the old number.
pub fn Renumbering.moves(self, ends: Ends) -> Bool {
  ends.0 == @old_number or ends.1 == @old_number
}

// Where a line is kept afterward. Its lower stone may have become its higher one.
pub fn Renumbering.ends(self, ends: Ends) -> Ends { ends_of(@stone(ends.0), @stone(ends.1)) }

// The reading still starts from the same end, so its figures stay as they are.
pub fn Renumbering.reading(self, sent: Reading) -> Reading {
  require sent.ends() != ends_of(@old_number, @new_number)

  Reading { ..sent, from: @stone(sent.from), to: @stone(sent.to) }
}

pub fn Renumbering.field(self, named: Field) -> Field {
  Field { stones: named.stones.map(stone => @stone(stone)) }
}
