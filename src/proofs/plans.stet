// What a compiled program holds.
part of shuffles

spec fn Shuffle.is_idle(self, lane: Int) -> Bool {
  not (0 <= lane < lanes) or (@picks[lane] == no_pick and @fixed[lane] == 0)
}

// Whether it writes some of a move's columns, for a value of `size` bytes that's at `start`.
spec fn Shuffle.is_part_of(self, move: Move, size: Int, start: Int) -> Bool {
  move.fits(size)
    and move.at <= @to
    and @to + @width <= move.at + move.width
    and @width <= lanes
    and (every lane in @width..lanes { @is_idle(lane) })
    and every lane in 0..@width {
      match move.origin(size, @to - move.at + lane) {
        :moved(offset) => offset < size
          and @picks[lane] < lanes
          and @from + @picks[lane] == start + offset
          and @fixed[lane] == 0
        :fixed(byte) => @picks[lane] == no_pick and @fixed[lane] == byte
      }
    }
}

// The column that a plan's first `count` shuffles get to.
spec fn reached(plan: [Shuffle], move: Move, count: Int) -> Int {
  last = plan.get(count - 1) else return move.at
  last.to + last.width
}

// Whether a plan writes the move's columns up to `end`, one after another.
spec fn fills(plan: [Shuffle], move: Move, size: Int, end: Int) -> Bool {
  reached(plan, move, plan.size) == end and every i, shuffle in plan {
    shuffle.is_part_of(move, size, 0) and shuffle.to == reached(plan, move, i)
  }
}

spec fn is_plan(plan: [Shuffle], move: Move, size: Int) -> Bool {
  if move.fits(size) { fills(plan, move, size, move.at + move.width) } else { plan.size == 0 }
}

spec fn aligned_start(move: Move, size: Int) -> Int {
  if move.field.kind.is_numeric { move.field.width - size } else { 0 }
}

spec fn is_direct(shuffle: Shuffle, plan: [Shuffle], move: Move, size: Int) -> Bool {
  shuffle.from == 0
    and shuffle.to == move.at
    and if plan.size == 1 {
      shuffle.width == move.width and shuffle.is_part_of(move, size, aligned_start(move, size))
    } else {
      shuffle.width == 0 and every lane in 0..lanes { shuffle.is_idle(lane) }
    }
}

spec fn form_byte(mapping: Mapping, column: Int) -> u8 {
  if mapping.is_moved(column) { 0 } else { mapping.blank_line().get(column) else 0 }
}

spec fn is_form(form: [u8], mapping: Mapping) -> Bool {
  form.size == mapping.blank_line().size
    and every column, byte in form { byte == form_byte(mapping, column) }
}

spec fn are_forms(forms: [u8], mapping: Mapping, count: Int) -> Bool {
  size = mapping.blank_line().size
  forms.size == count * size and every row in 0..count {
    every column in 0..size {
      byte_at(forms, size, row, column) == form_byte(mapping, column)
    }
  }
}
