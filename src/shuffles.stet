// Compiles a mapping into byte shuffles, and runs them over many records.
//
// Where a value's bytes go depends only on its size. So each move has a plan for each size, which
// writes the value, its padding and its point, 16 bytes at a time. Records go through in batches,
// one move at a time, so that each loop does one small thing.
part proofs/plans, proofs/runs

import masks
import ./mapping { Mapping }
import ./moves { Move }
import ./scanning { reach }
import ./shapes { Shape }
import ./survey { Lines, Survey, byte_at, part_at }
import ./values { Span }

const lanes = 16
const no_pick: u8 = 0x80  // The shuffle instruction puts a zero in such a lane.

// A batch's source lines and the provider's take about this much, so they stay in the fastest
// cache.
const batch_bytes = 20 * 1024

// One load, at `from` in the value, which fills `width` columns of the line from `to` on. The other
// lanes are zeros.
type Shuffle {
  from: Size,
  to: Size,
  width: Size = 0,
  picks: [u8; lanes] = [no_pick; lanes],
  fixed: [u8; lanes] = [0; lanes],
}

// Both lists are indexed by the value's size.
type Stage {
  move: Move,
  line_size: Size,
  plans: List<List<Shuffle>>,  // A size that doesn't fit has an empty plan.
  // If one vector holds the cell and the move, each plan for an aligned cell.
  direct: List<Shuffle>,
}
  claim @move.end() <= @line_size
  claim @plans.size == @move.field.width + 1
  claim every size, plan in @plans { is_plan(plan, @move, size) }
  claim every size, shuffle in @direct {
    size < @plans.size and is_direct(shuffle, @plans[size], @move, size)
  }
  claim @direct.is_empty() or @move.field.width <= lanes

pub type Program {
  pub readonly mapping: ProofOnly<Mapping>,
  stages: List<Stage>,
  line_size: Size,
  pub readonly batch_size: Size,  // The most records that one run takes.
  forms: List<u8>,  // That many lines of fixed text, with zero bytes where the values go.
}
  claim @line_size == @mapping.blank_line().size and @stages.size == @mapping.moves.size
  claim every i, stage in @stages {
    stage.move == @mapping.moves[i] and stage.line_size == @line_size
  }
  claim are_forms(@forms, @mapping, @batch_size)

pub fn compile(mapping: Mapping) -> Program {
  claim result.mapping == mapping

  form = form_for(mapping)
  batch_size = batch_bytes.ceil_div(mapping.source_width + form.size)
  var forms = List<u8>()
  for row in 0..batch_size {
    invariant are_forms(forms, mapping, row)

    forms.extend(form)
  }

  Program {
    mapping: proof_only(mapping),
    stages: mapping.moves.map(move => stage_for(move, form.size)),
    line_size: form.size,
    batch_size,
    forms,
  }
}

fn form_for(mapping: Mapping) -> List<u8> {
  claim is_form(result, mapping)

  var form = concat([mapping.template, mapping.ending.bytes])
  for index, move in mapping.moves {
    invariant every column in 0..form.size {
      mapping.is_moved(column) or form[column] == mapping.blank_line()[column]
    }

    invariant every done in mapping.moves[..index] {
      every column in done.at..done.end() { form[column] == 0 }
    }

    form[move.at..move.end()].fill(0)
  }

  form
}

fn stage_for(move: Move, line_size: Size) -> Stage {
  require move.end() <= line_size
  claim result.move == move and result.line_size == line_size

  plans = List.filled_by(move.field.width + 1, size => plan_for(move, size))
  is_small = move.field.width <= lanes and move.width <= lanes
  direct = List.filled_by(if is_small { plans.size } else { 0 }, size => {
    from_cell_start(plans[size], move, size)
  })

  Stage { move, line_size, plans, direct }
}

// Gives each shuffle as many columns as one load can supply.
fn plan_for(move: Move, size: Size) -> List<Shuffle> {
  require size <= move.field.width
  claim is_plan(result, move, size)

  var plan = List<Shuffle>(), done: Size = 0
  if move.misfit(size) is not none { return plan }
  while done < move.width {
    shuffle = shuffle_for(move, size, done)
    plan.push(shuffle)
    done += shuffle.width
  }

  plan
}

// A move's bytes are in order, so the load can start at the first of them.
fn shuffle_for(move: Move, size: Size, column: Size) -> Shuffle {
  require size <= move.field.width, move.misfit(size) is none, column < move.width
  claim result.is_part_of(move, size, 0) and result.to == move.at + column

  origins =
    List.filled_by(min(move.width - column, lanes), lane => move.origin(size, column + lane))
  first = origins.first_where(origin => origin is :moved(_))
  var shuffle = Shuffle {
    from: if first is some(:moved(offset)) { offset } else { 0 },
    to: move.at + column,
  }

  for lane, origin in origins {
    invariant shuffle.is_part_of(move, size, 0)
      and shuffle.to == move.at + column
      and shuffle.width == lane

    match origin {
      :fixed(byte) => shuffle.fixed[lane] = byte
      :moved(offset) if offset - shuffle.from < lanes =>
        shuffle.picks[lane] = u8(offset - shuffle.from)
      :moved(_) => break
    }

    shuffle.width += 1
  }

  shuffle
}

// Makes a plan of one shuffle load from the start of an aligned cell. Any other gets an idle one.
fn from_cell_start(plan: [Shuffle], move: Move, size: Size) -> Shuffle {
  require size <= move.field.width <= lanes
  proved require is_plan(plan, move, size)
  claim is_direct(result, plan, move, size)

  [shuffle] = plan else return Shuffle { from: 0, to: move.at }
  start = if move.field.kind.is_numeric { move.field.width - size } else { 0 }
  var picks = shuffle.picks
  for lane, pick in shuffle.picks {
    if pick != no_pick { picks[lane] = u8(start + shuffle.from + pick) }
  }

  Shuffle { ..shuffle, from: 0, picks }
}

// Adds a line to `output` for each record. Returns the rows that the mapping refuses, in order,
// whose lines are left unfinished.
pub fn Program.run(self, lines: Lines, survey: Survey, edit output: List<u8>) -> List<Size> {
  require lines.count <= @batch_size
  proved require @mapping.source_width < lines.stride and survey.bounds(lines, lines.stride)

  spec size = @mapping.blank_line().size
  claim output.size == old output.size + lines.count * size
    and output[..old output.size] == old output
  claim if result.is_empty() {
    every row in 0..lines.count {
      @mapping.gives(
        lines.part(row, 0, @mapping.source_width),
        part_at(output[old output.size..], size, row, 0, size),
      )
    }
  }

  start = output.size
  output.extend(@forms[..lines.count * @line_size])
  output.grow_by(lanes, 0)
  var refused = @run_stages(lines, survey, edit output[start..])

  proof ends_as_lines(self, lines, output[start..], refused.is_empty())
  output.truncate(output.size - lanes)
  refused.sort()
  refused.dedup()
  refused
}

fn Program.run_stages(self, lines: Lines, survey: Survey, edit output: [u8]) -> List<Size> {
  proved require @mapping.source_width < lines.stride and survey.bounds(lines, lines.stride)
  proved require @has_run(lines, output, 0, true)
  claim @has_run(lines, output, @stages.size, result.is_empty())

  var refused = List<Size>()
  for index, stage in @stages {
    // The stages so far have finished their columns, and the rest of each line is as it began.
    invariant @has_run(lines, output, index, refused.is_empty())

    stage.run(lines, survey, edit output, edit refused)
  }

  refused
}

fn Stage.run(self, lines: Lines, survey: Survey, edit output: [u8], edit refused: List<Size>) {
  proved require @move.field.at + @move.field.width < lines.stride
    and survey.bounds(lines, lines.stride)
  proved require @is_clean(lines, output)
  claim @advances(lines, old output, output)
  claim if refused.is_empty() {
    (old refused).is_empty() and @is_done(lines, output, lines.count)
  }

  field = @move.field
  shape = shapes.shape_of(@move, survey)

  if shape is :same(span) {
    @run_same(span, lines, edit output)
    if @move.is_cut and span.end < field.width and survey.high[field.at + span.end] >= 0x80 {
      @blank_split_characters(lines, edit output)
    }

    return
  }

  // If a value doesn't fit, the general loop finds it. Merging the others again changes nothing.
  if shape is not :ragged and not @direct.is_empty() and @run_direct(shape, lines, edit output) {
    return
  }

  @run_each(shape, lines, edit output, edit refused)
}

// Moves the same span of every cell.
fn Stage.run_same(self, span: Span, lines: Lines, edit output: [u8]) {
  proved require @is_clean(lines, output) and @suits(:same(span), lines)
  claim @advances(lines, old output, output) and @is_done(lines, output, lines.count)

  plan = @plans[span.size()]
  for index, shuffle in plan {
    invariant every row in 0..lines.count {
      @has_columns(lines, output, row, @move.at, reached(plan, @move, index))
    }

    prove every row in 0..lines.count { @supplies(shuffle, lines, row, span.start) } by {
      part_supplies(self, shuffle, lines, row, span, span.start)
    }

    @repeat(shuffle, span.start, lines, edit output)
  }
}

// Applies one shuffle to the value that's at `start` in every cell.
simd fn Stage.repeat(self, shuffle: Shuffle, start: Size, lines: Lines, edit output: [u8]) {
  require (lines.count - 1) * lines.stride + @move.field.at + start + shuffle.from + lanes
    <= lines.bytes.size
  require (lines.count - 1) * @line_size + shuffle.to + lanes <= output.size
  proved require @is_clean(lines, output)
  proved require every row in 0..lines.count { @supplies(shuffle, lines, row, start) }
  claim @advances(lines, old output, output)
  claim every row in 0..lines.count {
    @has_columns(lines, output, row, shuffle.to, shuffle.to + shuffle.width)
  }

  for row in 0..lines.count {
    spec before = output
    shuffle.apply(
      lines.bytes,
      row * lines.stride + @move.field.at + start + shuffle.from,
      edit output,
      row * @line_size + shuffle.to,
    )
    proof merge_advances(self, shuffle, lines, row, start, before, output)
  }
}

// Moves aligned values with one load each, and returns whether they all fit.
simd fn Stage.run_direct(self, shape: Shape, lines: Lines, edit output: [u8]) -> Bool {
  require @move.field.width <= lanes
  proved require @is_clean(lines, output)
    and @suits(shape, lines)
    and shape is :left_aligned | :zero_filled
  claim @advances(lines, old output, output)
  claim if result { @is_done(lines, output, lines.count) }

  sizes = if shape is :zero_filled {
    @shuffle_by_size(:zero_filled, lines, edit output)
  } else {
    @shuffle_by_size(:left_aligned, lines, edit output)
  }

  for size, plan in @plans {
    if plan.size != 1 and (sizes >> size) & 1 == 1 { return false }
  }

  true
}

// Applies to each cell the shuffle for its value's size. Returns a bit for each size that came up.
inline fn Stage.shuffle_by_size(self, shape: Shape, lines: Lines, edit output: [u8]) -> u64 {
  require (lines.count - 1) * lines.stride + @move.field.at + lanes <= lines.bytes.size
  require (lines.count - 1) * @line_size + @move.at + lanes <= output.size
  require @move.field.width <= lanes
  proved require @is_clean(lines, output)
    and @suits(shape, lines)
    and shape is :left_aligned | :zero_filled
  claim @advances(lines, old output, output)
  claim if @all_fit(result) { @is_done(lines, output, lines.count) }

  var sizes: u64 = 0
  for row in 0..lines.count {
    invariant @advances(lines, old output, output)
    invariant if @all_fit(sizes) { @is_done(lines, output, row) }

    at = row * lines.stride + @move.field.at
    size =
      scanning.aligned_size(shape is :zero_filled, @move.field.width, lines.bytes[at..at + lanes])
    proof direct_supplies(self, shape, lines, row, size)
    spec before = output
    @direct[size].apply(lines.bytes, at, edit output, row * @line_size + @move.at)
    proof merge_advances(self, @direct[size], lines, row, 0, before, output)
    sizes = scanning.with_bit(sizes, size)
  }

  sizes
}

// Each shape gets a loop of its own.
simd fn Stage.run_each(
  self,
  shape: Shape,
  lines: Lines,
  edit output: [u8],
  edit refused: List<Size>,
) {
  proved require @is_clean(lines, output) and @suits(shape, lines)
  claim @advances(lines, old output, output)
  claim if refused.is_empty() {
    (old refused).is_empty() and @is_done(lines, output, lines.count)
  }

  match shape {
    :left_aligned => @search_rows(:left_aligned, lines, edit output, edit refused)
    :zero_filled => @search_rows(:zero_filled, lines, edit output, edit refused)
    else => @search_rows(:ragged, lines, edit output, edit refused)
  }
}

inline fn Stage.search_rows(
  self,
  shape: Shape,
  lines: Lines,
  edit output: [u8],
  edit refused: List<Size>,
) {
  proved require @is_clean(lines, output) and @suits(shape, lines)
  claim @advances(lines, old output, output)
  claim if refused.is_empty() {
    (old refused).is_empty() and @is_done(lines, output, lines.count)
  }

  for row in 0..lines.count {
    if not @move_cell(shape, lines, row, edit output) { refused.push(row) }
  }
}

// Returns false if the row's cell is refused.
inline fn Stage.move_cell(self, shape: Shape, lines: Lines, row: Size, edit output: [u8]) -> Bool {
  require row < lines.count
  proved require @is_clean(lines, output) and shape.suits(@move, @cell(lines, row))
  claim @advances(lines, old output, output)
  claim if result { @has_row(lines, output, row) }

  cell = lines.bytes[row * lines.stride + @move.field.at..]
  proof cell_is_slice(self, lines, row)
  whole = shape.find(@move, cell) else return false
  size = @kept_size(cell, whole.start, whole.size())
  plan = @plans[size]
  for index, shuffle in plan {
    invariant @has_columns(lines, output, row, @move.at, reached(plan, @move, index))

    proof part_supplies(
      self,
      shuffle,
      lines,
      row,
      Span { start: whole.start, end: whole.start + size },
      whole.start,
    )
    spec before = output
    shuffle.apply(cell, whole.start + shuffle.from, edit output, row * @line_size + shuffle.to)
    proof merge_advances(self, shuffle, lines, row, whole.start, before, output)
  }

  not plan.is_empty()
}

inline fn Stage.kept_size(self, input: [u8], value: Size, size: Size) -> Size {
  claim result <= size and (@move.is_cut or result == size)

  if not @move.is_cut { return size }

  kept = min(size, @move.width)
  if is_inside_character(input[value + kept]) {
    moves.cut_size(input[value..value + size], @move.width)
  } else {
    kept
  }
}

inline fn is_inside_character(byte: u8) -> Bool { (byte & 0xc0) == 0x80 }

// Mends the lines where cutting a left-aligned text at the move's width has split a character.
fn Stage.blank_split_characters(self, lines: Lines, edit output: [u8]) {
  require @move.is_cut
  claim @advances(lines, old output, output)

  field = @move.field
  for first in 0..lines.count by 64 {
    after_cuts = lines.bytes[first * lines.stride + field.at + @move.width..]
    var rows = rows_inside_characters(after_cuts, lines.stride, min(lines.count - first, 64))
    while rows != 0 {
      row = first + masks.first_set_bit(rows)
      rows = masks.clear_first_set_bit(rows)
      kept = moves.cut_size(field.cell(lines.bytes[row * lines.stride..]), @move.width)
      at = row * @line_size + @move.at
      spec before = output
      output[at + kept..at + @move.width].fill(' ')
      proof other_columns_stay(before, output, @line_size, row, @move.at, @move.end())
    }
  }
}

// Has a bit for each row that starts inside a character. Those come at random, so this doesn't
// branch.
simd fn rows_inside_characters(bytes: [u8], stride: Size, count: Size) -> u64 {
  require count <= 64, (count - 1) * stride < bytes.size

  var rows: u64 = 0
  for row in reverse 0..count {
    rows = (rows <<% 1) | u64(is_inside_character(bytes[row * stride]))
  }

  rows
}

// Each loop is one instruction. On x86-64 the second is vpshufb.
inline fn Shuffle.apply(self, input: [u8], from: Size, edit output: [u8], to: Size) {
  require from + lanes <= input.size, to + lanes <= output.size
  claim @merges(input[from..from + lanes], old output, output, to)

  var loaded = [u8(0); lanes], picked = [u8(0); lanes]
  for lane in 0..lanes { loaded[lane] = input[from + lane] }
  for lane in 0..lanes {
    picked[lane] = if @picks[lane] < no_pick { loaded[Int(@picks[lane] & 15)] } else { 0 }
  }

  for lane in 0..lanes { picked[lane] |= @fixed[lane] }
  for lane in 0..lanes { output[to + lane] |= picked[lane] }
}
