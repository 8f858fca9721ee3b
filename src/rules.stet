// The rules that a payroll's values have to follow, besides fitting their columns, and the search
// for the records that break one. A new rule is a case of Rule, with an arm in each match on it
// and a line in `broken_rows`.
import masks
import ./layout { Decimals, Field, Width }
import ./mapping { Mapping }
import ./moves { Move }
import ./records
import ./scanning { reach }
import ./survey { Lines, Survey }
import ./values

pub type Rule =
  // An account that's sent has a digit from 1 to 9.
  | nonzero_account
  // An amount that's sent has zeros for the decimals that no example has shown. The provider may
  // have no column for those, since the zeros that the examples have there could be anything's.
  | seen_decimals

pub spec fn Rule.holds(self, move: Move, cell: [u8]) -> Bool {
  match self {
    :nonzero_account => not move.field.kind.is_account or records.has_nonzero_digit(cell)
    :seen_decimals => values.is_round(cell, move.unseen_decimals)
  }
}

// Whether each value that's sent follows every rule, in every record.
pub spec fn are_followed(mapping: Mapping, taken: [[u8]]) -> Bool {
  every record in taken {
    every move in mapping.moves {
      every rule: Rule { rule.holds(move, move.field.cell_in(record)) }
    }
  }
}

spec fn Rule.holds_in(self, move: Move, lines: Lines) -> Bool {
  every row in 0..lines.count {
    @holds(move, lines.part(row, move.field.at, move.field.width))
  }
}

pub spec fn are_followed_in(mapping: Mapping, lines: Lines) -> Bool {
  every move in mapping.moves {
    every rule: Rule { rule.holds_in(move, lines) }
  }
}

pub proof fn rows_follow_them(mapping: Mapping, lines: Lines, taken: [[u8]]) {
  require taken.size == lines.count
  require every row, record in taken { record == lines.part(row, 0, mapping.source_width) }
  require are_followed_in(mapping, lines)

  claim are_followed(mapping, taken)
}

// The plain version, which judges one cell.
pub fn Rule.allows(self, move: Move, cell: [u8]) -> Bool {
  claim result == @holds(move, cell)

  match self {
    :nonzero_account => not move.field.kind.is_account or values.has_nonzero_digit(cell)
    :seen_decimals =>
      move.unseen_decimals == 0 or values.zero_decimals(move.field, cell) >= move.unseen_decimals
  }
}

// Returns a row once for each rule that each of its values breaks.
pub fn broken_rows(mapping: Mapping, lines: Lines, survey: Survey) -> List<Size> {
  proved require mapping.source_width < lines.stride and survey.bounds(lines, lines.stride)
  claim if result.is_empty() { are_followed_in(mapping, lines) }

  var rows = List<Size>()
  for move in mapping.moves {
    // This is faster than a loop over Rule.all, and the claim fails if a rule is left out.
    Rule.nonzero_account.add_broken_rows(move, lines, survey, edit rows)
    Rule.seen_decimals.add_broken_rows(move, lines, survey, edit rows)
  }

  rows
}

// Searches the lines only if the rule is about this move, and the survey doesn't settle it.
inline fn Rule.add_broken_rows(
  self,
  move: Move,
  lines: Lines,
  survey: Survey,
  edit rows: List<Size>,
) {
  proved require move.field.at + move.field.width < lines.stride
    and survey.bounds(lines, lines.stride)
  claim if rows.is_empty() { (old rows).is_empty() and @holds_in(move, lines) }

  needs_search = match self {
    :nonzero_account => move.field.kind.is_account and not has_steady_digit(move.field, survey)
    :seen_decimals => move.unseen_decimals > 0 and not has_steady_zeros(move, survey)
  }

  if needs_search { rows.append(@search(move, lines)) }
}

// Whether one column has a digit from 1 to 9 in every line, as a phone number's prefix does.
fn has_steady_digit(field: Field, survey: Survey) -> Bool {
  for column in field.at..field.at + field.width {
    if survey.has_only(column, column + 1, '1', '9') { return true }
  }

  false
}

// Whether every line's amount ends in the field's last column, and has zeros for the unseen
// decimals.
fn has_steady_zeros(move: Move, survey: Survey) -> Bool {
  end = move.field.at + move.field.width
  survey.is_never_blank(end - 1) and survey.has_only(end - move.unseen_decimals, end, ' ', '0')
}

// The match is outside the loop, so that each rule gets a tight loop of its own.
simd fn Rule.search(self, move: Move, lines: Lines) -> List<Size> {
  require move.field.at + move.field.width < lines.stride
  claim if result.is_empty() { @holds_in(move, lines) }

  field = move.field
  match self {
    :nonzero_account =>
      rows_that_fail(field, lines, input => scan_for_nonzero_digit(input, field.width))
    :seen_decimals =>
      rows_that_fail(field, lines, input => scan_for_zeros(field, input, move.unseen_decimals))
  }
}

// `passes` gets the field's cell, and enough bytes after it for a vector.
inline fn rows_that_fail(field: Field, lines: Lines, passes: fn([u8]) -> Bool) -> List<Size> {
  var rows = List<Size>()
  for row in 0..lines.count {
    at = row * lines.stride + field.at
    if not passes(lines.bytes[at..at + field.width + reach]) { rows.push(row) }
  }

  rows
}

// Whether the cell that `input` starts with has a digit from 1 to 9.
inline fn scan_for_nonzero_digit(input: [u8], width: Width) -> Bool {
  require width + reach <= input.size
  claim result == records.has_nonzero_digit(input[..width])

  var start: Size = 0
  loop {
    invariant start < width and every i in 0..start { not ('1' <= input[i] <= '9') }

    window = input[start..start + reach]
    digits = masks.bitmask_x32(lane => window[lane] -% '1' <= 8)
    if digits != 0 { return start + digits.trailing_zeros() < width }

    start += reach
    if start >= width { return false }
  }
}

// Whether the cell that `input` starts with has zeros for its last `count` decimals.
inline fn scan_for_zeros(field: Field, input: [u8], count: Decimals) -> Bool {
  require field.width + reach <= input.size, count <= field.decimals
  claim result == values.is_round(input[..field.width], count)

  if field.width > reach {
    return values.zero_decimals(field, input[..field.width]) >= count
  }

  scanning.is_round(field.width, input[..reach], count)
}
