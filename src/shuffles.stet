// Compiles a mapping into byte shuffles, and runs them over many records.
//
// Where a value's bytes go depends only on its size. So each move has a plan for each size, which
// writes the value, its padding and its point, 16 bytes at a time. Records go through in batches,
// one move at a time, so that each loop does one small thing.
import ./mapping { Mapping }
import ./moves { Move, Origin }
import ./scanning
import ./survey { Lines }

const lanes = 16
const no_pick: u8 = 0x80  // The shuffle instruction puts a zero in such a lane.

// A batch's source lines and the provider's take about this much, so they stay in the fastest
// cache.
const batch_bytes = 20 * 1024

// One load, at `from` in the value, which is merged into the line at `to`. Unused lanes are zeros.
type Shuffle { from: Size, to: Size, picks: [u8; lanes], fixed: [u8; lanes] }

// `plans` is indexed by the value's size. A size that doesn't fit has an empty plan.
type Stage { move: Move, plans: List<List<Shuffle>> }

pub type Program {
  stages: List<Stage>,
  line_size: Size,
  pub readonly batch_size: Size,  // The most records that one run takes.
  forms: List<u8>,  // That many lines of fixed text, with zero bytes where the values go.
}

pub fn compile(mapping: Mapping) -> Program {
  var form = concat([mapping.template, mapping.ending.bytes])
  for move in mapping.moves { form[move.at..move.end()].fill(0) }

  batch_size = batch_bytes.ceil_div(mapping.source_width + form.size)
  var forms = List<u8>()
  for _ in 0..batch_size { forms.extend(form) }

  Program { stages: mapping.moves.map(stage_for), line_size: form.size, batch_size, forms }
}

fn stage_for(move: Move) -> Stage {
  plans = List.filled_by(move.field.width + 1, size => {
    if move.misfit(size) is not none { return List<Shuffle>() }
    pack(List.filled_by(move.width, column => move.origin(size, column)), move.at)
  })

  Stage { move, plans }
}

// Gives each shuffle as many columns as one load can supply. It relies on a move's bytes being in
// order, so that the load can start at the first of them.
fn pack(origins: [Origin], first_column: Size) -> List<Shuffle> {
  var plan = List<Shuffle>(), done: Size = 0
  while done < origins.size {
    next = origins[done..].first_items(lanes)
    from = if next.first_where(origin => origin is :moved(_)) is some(:moved(offset)) {
      offset
    } else {
      0
    }

    var shuffle = Shuffle {
      from,
      to: first_column + done,
      picks: [no_pick; lanes],
      fixed: [u8(0); lanes],
    }

    for lane, origin in next {
      match origin {
        :fixed(byte) => shuffle.fixed[lane] = byte
        :moved(offset) if offset - from < lanes => shuffle.picks[lane] = u8(offset - from)
        :moved(_) => break
      }

      done += 1
    }

    plan.push(shuffle)
  }

  plan
}

// Adds a line to `output` for each record. Returns the rows that the mapping refuses, in order,
// whose lines are left unfinished.
pub fn Program.run(self, lines: Lines, edit output: List<u8>) -> List<Size> {
  start = output.size
  output.extend(@forms[..lines.count * @line_size])
  output.grow_by(lanes, 0)

  var refused = List<Size>()
  for stage in @stages {
    stage.run(lines, edit output[start..], @line_size, edit refused)
  }

  output.truncate(output.size - lanes)
  refused.sort()
  refused.dedup()
  refused
}

simd fn Stage.run(
  self,
  lines: Lines,
  edit output: [u8],
  line_size: Size,
  edit refused: List<Size>,
) {
  for row in 0..lines.count {
    cell = row * lines.stride + @move.field.at
    span = scanning.find(@move.field, lines.bytes, cell) else {
      refused.push(row)
      continue
    }

    value = cell + span.start
    plan = @plans[@kept_size(lines.bytes, value, span.size())]
    if plan.is_empty() { refused.push(row) }
    for shuffle in plan {
      shuffle.apply(lines.bytes, value + shuffle.from, edit output, row * line_size + shuffle.to)
    }
  }
}

inline fn Stage.kept_size(self, input: [u8], value: Size, size: Size) -> Size {
  if not @move.is_cut { return size }

  width = @move.width
  may_split_character = (input[value + min(size, width)] & 0xc0) == 0x80
  if may_split_character {
    moves.cut_size(input[value..value + size], width)
  } else {
    min(size, width)
  }
}

// Each loop is one instruction. On x86-64 the second is vpshufb.
inline fn Shuffle.apply(self, input: [u8], from: Size, edit output: [u8], to: Size) {
  require from + lanes <= input.size, to + lanes <= output.size

  var loaded = [u8(0); lanes], picked = [u8(0); lanes]
  for lane in 0..lanes { loaded[lane] = input[from + lane] }
  for lane in 0..lanes {
    picked[lane] = if @picks[lane] < no_pick { loaded[Int(@picks[lane] & 15)] } else { 0 }
  }

  for lane in 0..lanes { picked[lane] |= @fixed[lane] }
  for lane in 0..lanes { output[to + lane] |= picked[lane] }
}
