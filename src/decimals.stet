// Finds the payroll records that would send a decimal that no example has shown. The provider may
// have no column for it, since the zeros that the examples have there could be anything's.
import ./layout { Decimals, Field }
import ./mapping { Mapping }
import ./moves { Move }
import ./records { have_seen_decimals }
import ./scanning { reach }
import ./survey { Lines, Survey }
import ./values { is_round }

// Returns a row once for each such amount in it.
pub fn unseen_rows(mapping: Mapping, lines: Lines, survey: Survey) -> List<Size> {
  proved require mapping.source_width < lines.stride and survey.bounds(lines, lines.stride)
  claim if result.is_empty() {
    every move in mapping.moves { all_round(move, lines) }
  }

  var rows = List<Size>()
  for move in mapping.moves {
    if move.unseen_decimals > 0 and not has_steady_zeros(move, survey) {
      rows.append(search(move, lines))
    }
  }

  rows
}

pub spec fn all_round(move: Move, lines: Lines) -> Bool {
  every row in 0..lines.count {
    is_round(lines.part(row, move.field.at, move.field.width), move.unseen_decimals)
  }
}

pub proof fn rows_have_seen_decimals(mapping: Mapping, lines: Lines, taken: [[u8]]) {
  require taken.size == lines.count
  require every row, record in taken { record == lines.part(row, 0, mapping.source_width) }
  require every move in mapping.moves { all_round(move, lines) }

  claim have_seen_decimals(mapping, taken)
}

// Whether every line's amount ends in the field's last column, and has zeros for those decimals.
fn has_steady_zeros(move: Move, survey: Survey) -> Bool {
  end = move.field.at + move.field.width
  survey.is_never_blank(end - 1) and survey.has_only(end - move.unseen_decimals, end, ' ', '0')
}

simd fn search(move: Move, lines: Lines) -> List<Size> {
  require move.field.at + move.field.width < lines.stride
  claim if result.is_empty() { all_round(move, lines) }

  field = move.field
  var rows = List<Size>()
  for row in 0..lines.count {
    at = row * lines.stride + field.at
    if not scan(field, lines.bytes[at..at + field.width + reach], move.unseen_decimals) {
      rows.push(row)
    }
  }

  rows
}

// Whether the cell that `input` starts with has zeros for its last `count` decimals.
inline fn scan(field: Field, input: [u8], count: Decimals) -> Bool {
  require field.width + reach <= input.size, count <= field.decimals
  claim result == is_round(input[..field.width], count)

  if field.width > reach {
    return values.zero_decimals(field, input[..field.width]) >= count
  }

  scanning.is_round(field.width, input[..reach], count)
}
