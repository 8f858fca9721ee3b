// A whole rearrangement, and the plain way to apply it to one record.
import ./moves { Move }

pub table LineEnding | bytes: Str | title: Str {
  lf                 | "\n"       | "LF"
  crlf               | "\r\n"     | "CR LF"
}

pub data Mapping {
  source_width: Size,
  template: List<u8>,  // A provider's record. Whatever no move covers is the fixed text.
  moves: List<Move>,
  ending: LineEnding = :lf,
}
  where moves.any(move => move.field.kind is :wage),
    moves.all(
      move => move.end() <= template.size and move.field.at + move.field.width <= source_width
    ),
    every j in 0..moves.size {
      every i in 0..j { moves[i].end() <= moves[j].at }
    }

// Whether `line` is the provider's for `record`. It leaves open what's in a cut text's columns.
pub spec fn Mapping.gives(self, record: [u8], line: [u8]) -> Bool {
  record.size == @source_width
    and line.size == @blank_line().size
    and (every move in @moves {
      move.is_cut
        or move.writes(record[move.field.at..][..move.field.width], line[move.at..][..move.width])
    })
    and every column in 0..line.size { @is_moved(column) or line[column] == @blank_line()[column] }
}

pub spec fn Mapping.blank_line(self) -> [u8] { @template + @ending.bytes.bytes }

pub spec fn Mapping.is_moved(self, column: Int) -> Bool {
  any move in @moves { move.at <= column < move.at + move.width }
}

// Returns the provider's line for a source record. Fails with a Misfit.
pub fn Mapping.rearrange(self, record: [u8]) -> List<u8> {
  require record.size == @source_width
  claim if succeeds { @gives(record, result) }

  var line = concat([@template, @ending.bytes])
  for index, move in @moves {
    invariant every done in @moves[..index] {
      done.is_cut or done.writes(done.field.cell(record), line[done.at..done.end()])
    }

    line[move.at..move.end()].copy_from(move.write(record))
  }

  line
}

pub fn Mapping.wage(self) -> read Move {
  claim result.field.kind is :wage and @moves.has(result)

  @moves.first_where(move => move.field.kind is :wage) else panic("every mapping moves the wage")
}

pub fn Mapping.line_size(self) -> Size { @template.size + @ending.bytes.size }

// The fixed text before the move at `index`. One past the last move, it's what ends the record.
pub fn Mapping.fixed_before(self, index: Size) -> [u8] {
  start = if index == 0 { 0 } else { @moves[index - 1].end() }
  end = if index == @moves.size { @template.size } else { @moves[index].at }
  @template[start..end]
}

// How many of the fixed columns just before a move could really be more of its padding.
pub fn Mapping.spare_before(self, index: Size) -> Size {
  move = @moves[index]
  spaces = trailing_count(@fixed_before(index), ' ')
  zeros = trailing_count(@fixed_before(index), '0')
  match move.padding {
    :spaces_after => 0
    :spaces_before => spaces
    :zeros_before => zeros
    :unknown => if move.field.kind.may_be_blank { spaces } else { max(spaces, zeros) }
  }
}

pub fn Mapping.spare_after(self, index: Size) -> Size {
  match @moves[index].padding {
    :spaces_after | :unknown => @fixed_before(index + 1).skip(0, " ")
    :spaces_before | :zeros_before => 0
  }
}

// The most columns that any further example could show a move to have.
pub fn Mapping.room(self, index: Size) -> Size {
  @moves[index].width + max(@spare_before(index), @spare_after(index))
}

fn trailing_count(bytes: [u8], byte: u8) -> Size {
  last = bytes.find_last_where(other => other != byte) else return bytes.size
  bytes.size - 1 - last
}
