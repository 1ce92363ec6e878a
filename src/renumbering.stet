// Gives a stone another number, in every line and field that has it.
part of state

pub data Renumbering { old_number: Stone, new_number: Stone } where old_number != new_number

// How many lines and fields had the old number.
pub data Renumbered { lines: Size, fields: Size }

pub fn State.renumber(edit self, change: Renumbering) -> Renumbered {
  spec stone = change.old_number
  spec wanted = change.new_number

  // It's refused only if nothing has the old number, or the two clash. That changes nothing.
  claim (fails Rejection(:missing)) == not (old self).has_stone(stone)
  claim succeeds == ((old self).has_stone(stone) and not (old self).has_clash(stone, wanted))
  claim if fails { identical(self, old self) }

  // A clash names what's really in the way, and that's a field only if no line is.
  claim (fails Clash) == (old self).has_clash(stone, wanted)
  claim if fails Clash(:line(ends)) {
    (old self).line(ends) is not none and any other: Stone {
      ends == ends_of(stone, other)
        and (other == wanted or (old self).line(ends_of(wanted, other)) is not none)
    }
  }

  claim if fails Clash(:field(name)) {
    (old self).field(name) is some(field)
      and field.stones.has(stone)
      and field.stones.has(wanted)
      and not (old self).has_line_clash(stone, wanted)
  }

  // No measurement is lost. Each line of the stone keeps all but that number.
  claim if succeeds {
    every other: Stone {
      if (old self).line(ends_of(stone, other)) is some(was) {
        @line(ends_of(wanted, other)) is some(kept) and change.gives_line(was, kept)
      }
    }
  }

  // A line that didn't have the old number is untouched.
  claim every ends: Ends {
    if (old self).line(ends) is some(was) and ends.0 != stone and ends.1 != stone {
      @line(ends) == was
    }
  }

  // No line is made up.
  claim every ends: Ends {
    if @line(ends) is not none and (old self).line(ends) is none {
      any other: Stone {
        ends == ends_of(wanted, other) and (old self).line(ends_of(stone, other)) is not none
      }
    }
  }

  // Each field keeps its name and the order of its corners, and only the old number changes.
  claim if succeeds {
    every name: Text {
      match (old self).field(name) {
        none => @field(name) is none
        some(was) => @field(name) is some(kept) and change.gives_field(was, kept)
      }
    }
  }

  // The old number is then free, and no serial or correction changes.
  claim if succeeds { not @has_stone(stone) }
  claim identical(self, State { ..old self, lines: @lines, fields: @fields })

  // The store's rule holds of each line that's moved.
  claim every ends: Ends {
    @line(ends) is none
      or @line(ends) == (old self).line(ends)
      or @line(ends)?.latest.ends() == ends
  }

  (lines, fields) = (@lines_at(change.old_number), @fields_at(change.old_number))
  if lines.is_empty() and fields.is_empty() { fail Rejection.missing }
  if lines.first_where(((ends, _)) => @would_lose_line(change, ends)) is some((lost, _)) {
    fail Clash.line(lost)
  }

  if fields.first_where(((_, field)) => field.stones.has(change.new_number)) is some((spoiled, _)) {
    fail Clash.field(spoiled)
  }

  for done, (ends, measured) in lines {
    invariant every (moved, was) in lines[..done] {
      @line(moved) is none
        and @line(change.ends(moved)) is some(kept)
        and change.gives_line(was, kept)
    }

    @lines.remove(ends)
    @lines.put(change.ends(ends), change.line(measured))
  }

  for done, (name, field) in fields {
    invariant every (changed, was) in fields[..done] {
      @field(changed) is some(kept) and change.gives_field(was, kept)
    }

    invariant every other: Text {
      @field(other) == (old self).field(other) or fields[..done].any(row => row.0 == other)
    }

    @fields.put(name, change.field(field))
  }

  Renumbered { lines: lines.size, fields: fields.size }
}

fn State.lines_at(self, stone: Stone) -> List<(Ends, Measured)> {
  claim every (ends, measured) in result {
    @line(ends) == measured
      and measured.latest.ends() == ends
      and (ends.0 == stone or ends.1 == stone)
  }

  claim every ends: Ends {
    if @line(ends) is some(measured) and (ends.0 == stone or ends.1 == stone) {
      result.has((ends, measured))
    }
  }

  found = @lines.all().to_list().filter(((ends, _)) => ends.0 == stone or ends.1 == stone)
  if found.any(((ends, measured)) => measured.latest.ends() != ends) {
    panic("a line is kept under its own stones")
  }

  found
}

fn State.fields_at(self, stone: Stone) -> List<(Text, Field)> {
  claim every (name, field) in result { @field(name) == field and field.stones.has(stone) }
  claim every name: Text {
    if @field(name) is some(field) and field.stones.has(stone) { result.has((name, field)) }
  }

  @all_fields().filter(((_, field)) => field.stones.has(stone))
}

// A line that's moved can't run from a stone to itself, or take the place of another.
fn State.would_lose_line(self, change: Renumbering, ends: Ends) -> Bool {
  moved = change.ends(ends)
  moved.0 == moved.1 or @lines.has(moved)
}

// ## One line or one field

fn Renumbering.stone(self, stone: Stone) -> Stone {
  if stone == @old_number { @new_number } else { stone }
}

// Where a line is kept afterward. Its lower stone may have become its higher one.
fn Renumbering.ends(self, ends: Ends) -> Ends { ends_of(@stone(ends.0), @stone(ends.1)) }

// The reading still starts from the same end, so its figures stay as they are.
fn Renumbering.reading(self, sent: Reading) -> Reading {
  require sent.ends() != ends_of(@old_number, @new_number)

  Reading { ..sent, from: @stone(sent.from), to: @stone(sent.to) }
}

fn Renumbering.line(self, measured: Measured) -> Measured {
  claim @gives_line(measured, result)

  Measured {
    ..measured,
    latest: @reading(measured.latest),
    previous: measured.previous.map(earlier => @reading(earlier)),
  }
}

fn Renumbering.field(self, named: Field) -> Field {
  claim @gives_field(named, result)

  Field { stones: named.stones.map(stone => @stone(stone)) }
}

// ## What a renumbering means, for claims

spec fn State.has_stone(self, stone: Stone) -> Bool {
  (any ends: Ends {
    @line(ends) is not none and (ends.0 == stone or ends.1 == stone)
  }) or any name: Text { @field(name) is some(field) and field.stones.has(stone) }
}

// Whether a line joins the two stones, or both have one to the same third.
spec fn State.has_line_clash(self, a: Stone, b: Stone) -> Bool {
  @line(ends_of(a, b)) is not none or any third: Stone {
    @line(ends_of(a, third)) is not none and @line(ends_of(b, third)) is not none
  }
}

// Whether their lines clash, or a field has both.
spec fn State.has_clash(self, a: Stone, b: Stone) -> Bool {
  @has_line_clash(a, b) or any name: Text {
    @field(name) is some(field) and field.stones.has(a) and field.stones.has(b)
  }
}

spec fn Renumbering.gives_stone(self, was: Stone, now: Stone) -> Bool {
  (was == @old_number and now == @new_number) or (was != @old_number and now == was)
}

spec fn Renumbering.gives_reading(self, was: Reading, now: Reading) -> Bool {
  @gives_stone(was.from, now.from)
    and @gives_stone(was.to, now.to)
    and now.distance == was.distance
    and now.bearing == was.bearing
}

spec fn Renumbering.gives_line(self, was: Measured, now: Measured) -> Bool {
  now.crew == was.crew
    and now.instrument() == was.instrument()
    and now.previous_instrument() == was.previous_instrument()
    and @gives_reading(was.latest, now.latest)
    and match was.previous {
      none => now.previous is none
      some(earlier) => now.previous is some(kept) and @gives_reading(earlier, kept)
    }
}

spec fn Renumbering.gives_field(self, was: Field, now: Field) -> Bool {
  now.stones.size == was.stones.size
    and every at, stone in was.stones { @gives_stone(stone, now.stones[at]) }
}
