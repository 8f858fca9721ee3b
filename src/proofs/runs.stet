// Why running a program gives each record its line. A stage merges bytes into the output, so each
// of its columns holds either zero or its final byte. Of a cut text, only the columns are followed.
part of shuffles

spec fn Shuffle.byte(self, loaded: [u8], lane: Int) -> u8 {
  if not (0 <= lane < lanes) { return 0 }
  picked: u8 = if @picks[lane] < no_pick { loaded.get(Int(@picks[lane] & 15)) else 0 } else { 0 }
  picked | @fixed[lane]
}

spec fn Shuffle.merges(self, loaded: [u8], before: [u8], after: [u8], to: Int) -> Bool {
  after.size == before.size and every at in 0..after.size {
    after[at]
      == if to <= at < to + lanes { before[at] | @byte(loaded, at - to) } else { before[at] }
  }
}

spec fn Stage.cell(self, lines: Lines, row: Int) -> [u8] {
  lines.part(row, @move.field.at, @move.field.width)
}

spec fn Stage.suits(self, shape: Shape, lines: Lines) -> Bool {
  every row in 0..lines.count { shape.suits(@move, @cell(lines, row)) }
}

// What a column of a row has to end up with.
spec fn Stage.wanted(self, lines: Lines, row: Int, column: Int) -> u8 {
  opaque

  @move.byte_for(@cell(lines, row), column - @move.at)
}

spec fn Stage.owns(self, column: Int) -> Bool { @move.at <= column < @move.at + @move.width }

spec fn Stage.is_clean(self, lines: Lines, output: [u8]) -> Bool {
  @move.is_cut or every row in 0..lines.count {
    every column in @move.at..@move.at + @move.width {
      byte = byte_at(output, @line_size, row, column)
      byte == 0 or byte == @wanted(lines, row, column)
    }
  }
}

// Whether only the stage's own columns have changed, and to their final bytes.
spec fn Stage.advances(self, lines: Lines, before: [u8], after: [u8]) -> Bool {
  after.size == before.size and every row in 0..lines.count {
    every column in 0..@line_size {
      byte = byte_at(after, @line_size, row, column)
      byte == byte_at(before, @line_size, row, column)
        or (@owns(column) and (@move.is_cut or byte == @wanted(lines, row, column)))
    }
  }
}

spec fn Stage.has_columns(
  self,
  lines: Lines,
  output: [u8],
  row: Int,
  start: Int,
  end: Int,
) -> Bool {
  @move.is_cut or every column in start..end {
    byte_at(output, @line_size, row, column) == @wanted(lines, row, column)
  }
}

spec fn Stage.has_row(self, lines: Lines, output: [u8], row: Int) -> Bool {
  (@move.is_cut or @move.takes(@cell(lines, row)))
    and @has_columns(lines, output, row, @move.at, @move.at + @move.width)
}

spec fn Stage.is_done(self, lines: Lines, output: [u8], count: Int) -> Bool {
  every row in 0..count { @has_row(lines, output, row) }
}

spec fn Stage.all_fit(self, sizes: u64) -> Bool {
  every size, plan in @plans { not has_bit(sizes, size) or plan.size == 1 }
}

// What a shuffle loads, for a value that's at `start` in a row's cell.
spec fn Stage.loaded(self, shuffle: Shuffle, lines: Lines, row: Int, start: Int) -> [u8] {
  lines.part(row, @move.field.at + start + shuffle.from, lanes)
}

// Whether a shuffle makes the final bytes of its columns, and zeros in its other lanes.
spec fn Stage.supplies(self, shuffle: Shuffle, lines: Lines, row: Int, start: Int) -> Bool {
  @move.at <= shuffle.to
    and shuffle.to + shuffle.width <= @move.at + @move.width
    and shuffle.width <= lanes
    and every lane in 0..lanes {
      byte = shuffle.byte(@loaded(shuffle, lines, row, start), lane)
      if lane < shuffle.width {
        @move.is_cut or byte == @wanted(lines, row, shuffle.to + lane)
      } else {
        byte == 0
      }
    }
}

proof fn cell_is_slice(stage: Stage, lines: Lines, row: Size) {
  spec at = row * lines.stride + stage.move.field.at
  spec end = at + stage.move.field.width
  claim if end <= lines.bytes.size { lines.bytes[at..end] == stage.cell(lines, row) }
}

proof fn part_supplies(
  stage: Stage,
  shuffle: Shuffle,
  lines: Lines,
  row: Size,
  span: Span,
  start: Size,
) {
  require start <= span.start, shuffle.is_part_of(stage.move, span.size(), span.start - start)
  require stage.move.is_cut or shapes.serves(span, stage.move, stage.cell(lines, row))
  claim stage.supplies(shuffle, lines, row, start)
}

proof fn direct_supplies(stage: Stage, shape: Shape, lines: Lines, row: Size, size: Size) {
  spec cell = stage.cell(lines, row)

  require shape is :left_aligned | :zero_filled, shape.suits(stage.move, cell)
  require if shape is :zero_filled {
    scanning.starts_number(cell, cell.size - size)
  } else {
    size == values.value_end(cell)
  }

  claim if size < stage.direct.size { stage.supplies(stage.direct[size], lines, row, 0) }
  claim if size < stage.plans.size and stage.plans[size].size == 1 { stage.move.takes(cell) }

  spec start = aligned_start(stage.move, size)
  spec span = Span { start, end: start + size }
  prove values.is_value(stage.move.field, cell, span)
  if size < stage.direct.size and stage.plans[size].size == 1 {
    part_supplies(stage, stage.direct[size], lines, row, span, 0)
  }
}

proof fn other_columns_stay(
  before: [u8],
  after: [u8],
  stride: Int,
  row: Int,
  start: Int,
  end: Int,
) {
  require after.size == before.size, 0 <= start <= end <= stride
  require every at in 0..after.size {
    row * stride + start <= at < row * stride + end or after[at] == before[at]
  }

  claim every other: Size {
    every column in 0..stride {
      (other == row and start <= column < end)
        or byte_at(after, stride, other, column) == byte_at(before, stride, other, column)
    }
  }
}

proof fn merge_advances(
  stage: Stage,
  shuffle: Shuffle,
  lines: Lines,
  row: Size,
  start: Size,
  before: [u8],
  after: [u8],
) {
  spec from = row * lines.stride + stage.move.field.at + start + shuffle.from
  spec to = row * stage.line_size + shuffle.to

  require row < lines.count, from + lanes <= lines.bytes.size, to + lanes <= before.size
  require stage.is_clean(lines, before), stage.supplies(shuffle, lines, row, start)
  require shuffle.merges(lines.bytes[from..from + lanes], before, after, to)

  claim stage.advances(lines, before, after)
  claim stage.has_columns(lines, after, row, shuffle.to, shuffle.to + shuffle.width)

  prove lines.bytes[from..from + lanes] == stage.loaded(shuffle, lines, row, start)
  other_columns_stay(before, after, stage.line_size, row, shuffle.to, shuffle.to + shuffle.width)
  prove every column in shuffle.to..shuffle.to + shuffle.width {
    stage.move.is_cut
      or byte_at(after, stage.line_size, row, column) == stage.wanted(lines, row, column)
  } by {
    spec byte = shuffle.byte(stage.loaded(shuffle, lines, row, start), column - shuffle.to)
    spec had = byte_at(before, stage.line_size, row, column)
    prove stage.move.is_cut or byte == stage.wanted(lines, row, column)
    prove stage.move.is_cut or had == 0 or had == byte
    prove byte_at(after, stage.line_size, row, column) == had | byte
  }
}

// The output, once the first `count` stages have run. It's whole if they refused nothing.
spec fn Program.has_run(self, lines: Lines, output: [u8], count: Int, is_whole: Bool) -> Bool {
  (every row in 0..lines.count {
    every column in 0..@line_size {
      byte_at(output, @line_size, row, column) == form_byte(@mapping, column)
        or any i, stage in @stages { i < count and stage.owns(column) }
    }
  })
    and every i, stage in @stages {
      i >= count or not is_whole or stage.is_done(lines, output, lines.count)
    }
}

proof fn ends_as_lines(program: Program, lines: Lines, output: [u8], is_whole: Bool) {
  spec size = program.line_size

  require lines.count * size + lanes == output.size,
    program.has_run(lines, output, program.stages.size, is_whole)

  claim if is_whole {
    every row in 0..lines.count {
      program.mapping.gives(
        lines.part(row, 0, program.mapping.source_width),
        part_at(output[..output.size - lanes], size, row, 0, size),
      )
    }
  }

  if is_whole {
    prove every row in 0..lines.count {
      program.mapping.gives(
        lines.part(row, 0, program.mapping.source_width),
        part_at(output[..output.size - lanes], size, row, 0, size),
      )
    } by {
      row_is_line(program, lines, output, row)
      prove part_at(output[..output.size - lanes], size, row, 0, size)
        == part_at(output, size, row, 0, size)
    }
  }
}

proof fn row_is_line(program: Program, lines: Lines, output: [u8], row: Size) {
  require row < lines.count, program.has_run(lines, output, program.stages.size, true)

  spec record = lines.part(row, 0, program.mapping.source_width)
  spec line = part_at(output, program.line_size, row, 0, program.line_size)
  claim program.mapping.gives(record, line)

  prove every i, move in program.mapping.moves {
    move.is_cut
      or move.writes(record[move.field.at..][..move.field.width], line[move.at..][..move.width])
  } by {
    prove record[move.field.at..][..move.field.width] == program.stages[i].cell(lines, row)
    prove program.stages[i].has_row(lines, output, row)
  }
}
