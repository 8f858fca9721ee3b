// Compiles a mapping into byte shuffles, and runs them over many records.
//
// Where a value's bytes go depends only on its size. So each move has a plan for each size, which
// writes the value, its padding, its point and the fixed text after it, 16 bytes at a time.
import ./layout { Field }
import ./mapping { LineEnding, Mapping }
import ./moves { Origin }
import ./scanning

const lanes = 16
const no_pick: u8 = 0x80  // The shuffle instruction puts a zero in such a lane.

// Vectors run past the end of a record, so both buffers need this many bytes after the last one.
pub const slack = max(lanes, scanning.reach)

// One load, at `from` in the value, and one store, at `to` in the line. A store's unused lanes are
// overwritten by the next one, so shuffles have to run from left to right.
type Shuffle { from: Size, to: Size, picks: [u8; lanes], fixed: [u8; lanes] }

// `plans` is indexed by the value's size. A size that doesn't fit has an empty plan.
type Stage { field: Field, cut_to: Size?, plans: List<List<Shuffle>> }

pub type Program { stages: List<Stage>, source_width: Size, line_size: Size }

pub fn compile(mapping: Mapping) -> Program {
  line = concat([mapping.template, mapping.ending.bytes])
  var stages = List<Stage>()
  for index, move in mapping.moves {
    start = if index == 0 { 0 } else { move.at }
    end = mapping.moves.get(index + 1)?.at else line.size
    plans = List.filled_by(move.field.width + 1, size => {
      if move.misfit(size) is not none { return List<Shuffle>() }

      var origins = line[start..end].map(byte => Origin.fixed(byte))
      for column in 0..move.width {
        origins[move.at - start + column] = move.origin(size, column)
      }

      pack(origins, start)
    })

    stages.push(Stage {
      field: move.field,
      cut_to: if move.is_cut { move.width } else { none },
      plans,
    })
  }

  Program { stages, source_width: mapping.source_width, line_size: line.size }
}

// Gives each shuffle as many columns as one load can supply. It relies on a move's bytes being in
// order, so that the load can start at the first of them.
fn pack(origins: [Origin], first_column: Size) -> List<Shuffle> {
  var plan = List<Shuffle>(), done: Size = 0
  while done < origins.size {
    next = origins[done..].first_items(lanes)
    from = if next.first_where(origin => origin is :moved(_)) is some(:moved(offset)) {
      offset
    } else {
      0
    }

    var shuffle = Shuffle {
      from,
      to: first_column + done,
      picks: [no_pick; lanes],
      fixed: [u8(0); lanes],
    }

    for lane, origin in next {
      match origin {
        :fixed(byte) => shuffle.fixed[lane] = byte
        :moved(offset) if offset - from < lanes => shuffle.picks[lane] = u8(offset - from)
        :moved(_) => break
      }

      done += 1
    }

    plan.push(shuffle)
  }

  plan
}

// Converts the lines at the start of `input`, and returns how many. It stops at one that doesn't
// have this ending, that the mapping refuses, or that doesn't leave `slack` in either buffer.
pub simd fn Program.run(self, input: [u8], ending: LineEnding, edit output: [u8]) -> Size {
  stride = @source_width + ending.bytes.size
  count = min(max(input.size - slack, 0) / stride, max(output.size - slack, 0) / @line_size)
  for index in 0..count {
    record = index * stride
    line = index * @line_size
    if not is_line(input, record, record + @source_width, ending) { return index }

    for stage in @stages {
      cell = record + stage.field.at
      span = scanning.find(stage.field, input, cell) else return index
      value = cell + span.start
      plan = stage.plans[stage.kept_size(input, value, span.size())]
      if plan.is_empty() { return index }

      for shuffle in plan {
        shuffle.apply(input, value + shuffle.from, edit output, line + shuffle.to)
      }
    }
  }

  count
}

inline fn is_line(input: [u8], start: Size, end: Size, ending: LineEnding) -> Bool {
  is_ended = match ending {
    :lf => input[end] == '\n'
    :crlf => input[end] == '\r' and input[end + 1] == '\n'
  }

  is_ended and not scanning.has_control_character(input, start, end)
}

inline fn Stage.kept_size(self, input: [u8], value: Size, size: Size) -> Size {
  width = @cut_to else return size
  may_split_character = (input[value + min(size, width)] & 0xc0) == 0x80
  if may_split_character {
    moves.cut_size(input[value..value + size], width)
  } else {
    min(size, width)
  }
}

// Each loop is one instruction. On x86-64 the second is vpshufb.
inline fn Shuffle.apply(self, input: [u8], from: Size, edit output: [u8], to: Size) {
  require from + lanes <= input.size, to + lanes <= output.size

  var loaded = [u8(0); lanes], picked = [u8(0); lanes]
  for lane in 0..lanes { loaded[lane] = input[from + lane] }
  for lane in 0..lanes {
    picked[lane] = if @picks[lane] < no_pick { loaded[Int(@picks[lane] & 15)] } else { 0 }
  }

  for lane in 0..lanes { picked[lane] |= @fixed[lane] }
  for lane in 0..lanes { output[to + lane] = picked[lane] }
}
