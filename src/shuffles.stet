// Compiles a mapping into byte shuffles, and runs them over many records.
//
// Where a value's bytes go depends only on its size. So each move has a plan for each size, which
// writes the value, its padding and its point, 16 bytes at a time. Records go through in batches,
// one move at a time, so that each loop does one small thing.
part proofs/plans

import arrays
import masks
import ./mapping { Mapping }
import ./moves { Move }
import ./scanning { reach }
import ./shapes
import ./survey { Lines, Survey, byte_at }
import ./values { Span }

const lanes = 16
const no_pick: u8 = 0x80  // The shuffle instruction puts a zero in such a lane.

// A batch's source lines and the provider's take about this much, so they stay in the fastest
// cache.
const batch_bytes = 20 * 1024

// One load, at `from` in the value, which fills `width` columns of the line from `to` on. The other
// lanes are zeros.
type Shuffle {
  from: Size,
  to: Size,
  width: Size = 0,
  picks: [u8; lanes] = [no_pick; lanes],
  fixed: [u8; lanes] = [0; lanes],
}

// Both lists are indexed by the value's size.
type Stage {
  move: Move,
  line_size: Size,
  plans: List<List<Shuffle>>,  // A size that doesn't fit has an empty plan.
  // If one vector holds the cell and the move, each plan for an aligned cell.
  direct: List<Shuffle>,
}
  claim @move.end() <= @line_size
  claim @plans.size == @move.field.width + 1
  claim every size, plan in @plans { is_plan(plan, @move, size) }
  claim every size, shuffle in @direct {
    size < @plans.size and is_direct(shuffle, @plans[size], @move, size)
  }
  claim @direct.is_empty() or @move.field.width <= lanes

pub type Program {
  pub readonly mapping: ProofOnly<Mapping>,
  stages: List<Stage>,
  line_size: Size,
  pub readonly batch_size: Size,  // The most records that one run takes.
  forms: List<u8>,  // That many lines of fixed text, with zero bytes where the values go.
}
  claim @line_size == @mapping.blank_line().size and @stages.size == @mapping.moves.size
  claim every i, stage in @stages {
    stage.move == @mapping.moves[i] and stage.line_size == @line_size
  }
  claim are_forms(@forms, @mapping, @batch_size)

pub fn compile(mapping: Mapping) -> Program {
  claim result.mapping == mapping

  form = form_for(mapping)
  batch_size = batch_bytes.ceil_div(mapping.source_width + form.size)
  var forms = List<u8>()
  for row in 0..batch_size {
    invariant are_forms(forms, mapping, row)

    proof one_more_form(forms, form, mapping, row)
    forms.extend(form)
  }

  Program {
    mapping: proof_only(mapping),
    stages: mapping.moves.map(move => stage_for(move, form.size)),
    line_size: form.size,
    batch_size,
    forms,
  }
}

fn form_for(mapping: Mapping) -> List<u8> {
  claim is_form(result, mapping)

  var form = concat([mapping.template, mapping.ending.bytes])
  for index, move in mapping.moves {
    invariant form.size == mapping.blank_line().size
    invariant every column in 0..form.size {
      mapping.is_moved(column) or form[column] == mapping.blank_line()[column]
    }

    invariant every done in mapping.moves[..index] {
      every column in done.at..done.end() { form[column] == 0 }
    }

    form[move.at..move.end()].fill(0)
  }

  form
}

fn stage_for(move: Move, line_size: Size) -> Stage {
  require move.end() <= line_size
  claim result.move == move and result.line_size == line_size

  plans = List.filled_by(move.field.width + 1, size => plan_for(move, size))
  is_small = move.field.width <= lanes and move.width <= lanes
  direct = List.filled_by(if is_small { plans.size } else { 0 }, size => {
    from_cell_start(plans[size], move, size)
  })

  Stage { move, line_size, plans, direct }
}

// Gives each shuffle as many columns as one load can supply.
fn plan_for(move: Move, size: Size) -> List<Shuffle> {
  require size <= move.field.width
  claim is_plan(result, move, size)

  var plan = List<Shuffle>(), done: Size = 0
  if move.misfit(size) is not none { return plan }
  while done < move.width {
    invariant done <= move.width and fills(plan, move, size, move.at + done)

    shuffle = shuffle_for(move, size, done)
    plan.push(shuffle)
    done += shuffle.width
  }

  plan
}

// A move's bytes are in order, so the load can start at the first of them.
fn shuffle_for(move: Move, size: Size, column: Size) -> Shuffle {
  require size <= move.field.width, move.misfit(size) is none, column < move.width
  claim result.is_part_of(move, size, 0) and result.to == move.at + column

  origins =
    List.filled_by(min(move.width - column, lanes), lane => move.origin(size, column + lane))
  first = origins.first_where(origin => origin is :moved(_))
  var shuffle = Shuffle {
    from: if first is some(:moved(offset)) { offset } else { 0 },
    to: move.at + column,
  }

  for lane, origin in origins {
    invariant shuffle.is_part_of(move, size, 0)
      and shuffle.to == move.at + column
      and shuffle.width == lane

    match origin {
      :fixed(byte) => shuffle.fixed[lane] = byte
      :moved(offset) if offset - shuffle.from < lanes =>
        shuffle.picks[lane] = u8(offset - shuffle.from)
      :moved(_) => break
    }

    shuffle.width += 1
  }

  shuffle
}

// Makes a plan of one shuffle load from the start of an aligned cell. Any other gets an idle one.
fn from_cell_start(plan: [Shuffle], move: Move, size: Size) -> Shuffle {
  require size <= move.field.width <= lanes
  proved require is_plan(plan, move, size)
  claim is_direct(result, plan, move, size)

  [shuffle] = plan else return Shuffle { from: 0, to: move.at }
  start = if move.field.kind.is_numeric { move.field.width - size } else { 0 }
  picks = arrays.map(shuffle.picks, pick => if pick == no_pick {
    pick
  } else {
    u8(start + shuffle.from + pick)
  })

  Shuffle { ..shuffle, from: 0, picks }
}

// Adds a line to `output` for each record. Returns the rows that the mapping refuses, in order,
// whose lines are left unfinished.
pub fn Program.run(self, lines: Lines, survey: Survey, edit output: List<u8>) -> List<Size> {
  start = output.size
  output.extend(@forms[..lines.count * @line_size])
  output.grow_by(lanes, 0)

  var refused = List<Size>()
  for stage in @stages { stage.run(lines, survey, edit output[start..], edit refused) }

  output.truncate(output.size - lanes)
  refused.sort()
  refused.dedup()
  refused
}

fn Stage.run(self, lines: Lines, survey: Survey, edit output: [u8], edit refused: List<Size>) {
  field = @move.field
  width = field.width
  shape = shapes.shape_of(@move, survey)

  // If a value doesn't fit, the general loop finds it. Merging the others again changes nothing.
  if shape is :left_aligned | :zero_filled
      and not @direct.is_empty()
      and @run_direct(lines, edit output) {
    return
  }

  match shape {
    :same(span) => {
      for shuffle in @plans[span.size()] {
        input = lines.bytes[field.at + span.start + shuffle.from..]
        shuffle.repeat(lines.count, input, lines.stride, edit output[shuffle.to..], @line_size)
      }

      if @move.is_cut and span.end < width and survey.high[field.at + span.end] >= 0x80 {
        @blank_split_characters(lines, edit output)
      }
    }
    :left_aligned => @run_each(
      lines,
      edit output,
      edit refused,
      cell => scanning.find_left_aligned(width, cell[..reach]),
    )
    :zero_filled => @run_each(
      lines,
      edit output,
      edit refused,
      cell => scanning.find_zero_filled(width, cell[..reach]),
    )
    :ragged if width <= reach => @run_each(
      lines,
      edit output,
      edit refused,
      cell => scanning.find_narrow(field, cell[..reach]),
    )
    :ragged => @run_each(lines, edit output, edit refused, cell => scanning.find(field, cell, 0))
  }
}

// Moves aligned values with one load each, and returns whether they all fit.
fn Stage.run_direct(self, lines: Lines, edit output: [u8]) -> Bool {
  width = @move.field.width
  cells = lines.bytes[@move.field.at..]
  edit columns = output[@move.at..]
  last = u32(1) << (width - 1)
  sizes = if @move.field.kind.is_numeric {
    shuffle_by_size(@direct, lines.count, cells, lines.stride, edit columns, @line_size, cell => {
      width - (u32(masks.bitmask_x16(lane => cell[lane] > '0')) | last).trailing_zeros()
    })
  } else {
    in_field = last | (last - 1)
    shuffle_by_size(@direct, lines.count, cells, lines.stride, edit columns, @line_size, cell => {
      (~u32(masks.bitmask_x16(lane => cell[lane] == ' ')) & in_field).bit_width()
    })
  }

  for size, plan in @plans {
    if plan.size != 1 and (sizes >> size) & 1 == 1 { return false }
  }

  true
}

// Applies to each cell the shuffle for its value's size. Returns a bit for each size that came up.
simd fn shuffle_by_size(
  shuffles: [Shuffle],
  count: Size,
  cells: [u8],
  stride: Size,
  edit output: [u8],
  line_size: Size,
  size_of: fn([u8]) -> Int,
) -> u64 {
  require (count - 1) * stride + lanes <= cells.size, (count - 1) * line_size + lanes <= output.size
  require shuffles.size <= lanes + 1

  var sizes: u64 = 0
  for row in 0..count {
    size = size_of(cells[row * stride..row * stride + lanes])
    shuffles[size].apply(cells, row * stride, edit output, row * line_size)
    sizes |= u64(1) << size
  }

  sizes
}

// `find` is given the bytes from the start of a cell onward.
simd fn Stage.run_each(
  self,
  lines: Lines,
  edit output: [u8],
  edit refused: List<Size>,
  find: fn([u8]) -> Span?,
) {
  for row in 0..lines.count {
    cell = lines.bytes[row * lines.stride + @move.field.at..]
    span = find(cell) else {
      refused.push(row)
      continue
    }

    plan = @plans[@kept_size(cell, span.start, span.size())]
    if plan.is_empty() { refused.push(row) }
    for shuffle in plan {
      shuffle.apply(cell, span.start + shuffle.from, edit output, row * @line_size + shuffle.to)
    }
  }
}

inline fn Stage.kept_size(self, input: [u8], value: Size, size: Size) -> Size {
  if not @move.is_cut { return size }

  kept = min(size, @move.width)
  if is_inside_character(input[value + kept]) {
    moves.cut_size(input[value..value + size], @move.width)
  } else {
    kept
  }
}

inline fn is_inside_character(byte: u8) -> Bool { (byte & 0xc0) == 0x80 }

// Mends the lines where cutting a left-aligned text at the move's width has split a character.
fn Stage.blank_split_characters(self, lines: Lines, edit output: [u8]) {
  field = @move.field
  for first in 0..lines.count by 64 {
    after_cuts = lines.bytes[first * lines.stride + field.at + @move.width..]
    var rows = rows_inside_characters(after_cuts, lines.stride, min(lines.count - first, 64))
    while rows != 0 {
      row = first + masks.first_set_bit(rows)
      rows = masks.clear_first_set_bit(rows)
      kept = moves.cut_size(field.cell(lines.bytes[row * lines.stride..]), @move.width)
      output[row * @line_size + @move.at..][kept..@move.width].fill(' ')
    }
  }
}

// Has a bit for each row that starts inside a character. Those come at random, so this doesn't
// branch.
simd fn rows_inside_characters(bytes: [u8], stride: Size, count: Size) -> u64 {
  require count <= 64, (count - 1) * stride < bytes.size

  var rows: u64 = 0
  for row in reverse 0..count {
    rows = (rows <<% 1) | u64(is_inside_character(bytes[row * stride]))
  }

  rows
}

simd fn Shuffle.repeat(
  self,
  count: Size,
  input: [u8],
  stride: Size,
  edit output: [u8],
  line_size: Size,
) {
  require (count - 1) * stride + lanes <= input.size, (count - 1) * line_size + lanes <= output.size

  for row in 0..count { @apply(input, row * stride, edit output, row * line_size) }
}

// Each loop is one instruction. On x86-64 the second is vpshufb.
inline fn Shuffle.apply(self, input: [u8], from: Size, edit output: [u8], to: Size) {
  require from + lanes <= input.size, to + lanes <= output.size

  var loaded = [u8(0); lanes], picked = [u8(0); lanes]
  for lane in 0..lanes { loaded[lane] = input[from + lane] }
  for lane in 0..lanes {
    picked[lane] = if @picks[lane] < no_pick { loaded[Int(@picks[lane] & 15)] } else { 0 }
  }

  for lane in 0..lanes { picked[lane] |= @fixed[lane] }
  for lane in 0..lanes { output[to + lane] |= picked[lane] }
}
