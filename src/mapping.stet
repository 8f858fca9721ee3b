// A whole rearrangement, and the plain way to apply it to one record.
import ./moves { Move }

pub table LineEnding | bytes: Str | title: Str {
  lf                 | "\n"       | "LF"
  crlf               | "\r\n"     | "CR LF"
}

pub data Mapping {
  source_width: Size,
  template: List<u8>,  // A provider's record. Whatever no move covers is the fixed text.
  moves: List<Move>,
  ending: LineEnding = :lf,
}
  where moves.any(move => move.field.kind is :wage),
    moves.all(
      move => move.end() <= template.size and move.field.at + move.field.width <= source_width
    ),
    every i in 1..moves.size { moves[i - 1].end() <= moves[i].at }

// Returns the provider's line for a source record. Fails with a Misfit.
pub fn Mapping.rearrange(self, record: [u8]) -> List<u8> {
  require record.size == @source_width

  var line = concat([@template, @ending.bytes])
  for move in @moves { line[move.at..move.end()].copy_from(move.write(record)) }
  line
}

pub fn Mapping.wage(self) -> read Move {
  @moves.first_where(move => move.field.kind is :wage) else panic("every mapping moves the wage")
}

pub fn Mapping.line_size(self) -> Size { @template.size + @ending.bytes.size }

// The fixed text before the move at `index`. One past the last move, it's what ends the record.
pub fn Mapping.gap(self, index: Size) -> [u8] {
  start = if index == 0 { 0 } else { @moves[index - 1].end() }
  end = if index == @moves.size { @template.size } else { @moves[index].at }
  @template[start..end]
}

// How many of the fixed columns just before a move could really be more of its padding.
pub fn Mapping.spare_before(self, index: Size) -> Size {
  move = @moves[index]
  spaces = trailing_count(@gap(index), ' ')
  zeros = trailing_count(@gap(index), '0')
  match move.padding {
    :spaces_after => 0
    :spaces_before => spaces
    :zeros_before => zeros
    :unknown => if move.field.kind.may_be_blank { spaces } else { max(spaces, zeros) }
  }
}

pub fn Mapping.spare_after(self, index: Size) -> Size {
  match @moves[index].padding {
    :spaces_after | :unknown => @gap(index + 1).skip(0, " ")
    :spaces_before | :zeros_before => 0
  }
}

// The most columns that any further example could show a move to have.
pub fn Mapping.room(self, index: Size) -> Size {
  @moves[index].width + max(@spare_before(index), @spare_after(index))
}

fn trailing_count(bytes: [u8], byte: u8) -> Size {
  last = bytes.find_last_where(other => other != byte) else return bytes.size
  bytes.size - 1 - last
}
