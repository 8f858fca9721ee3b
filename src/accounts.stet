// Finds the payroll records that would pay an account with no digit from 1 to 9.
import masks
import ./layout { Field, Width }
import ./mapping { Mapping }
import ./records { has_nonzero_digit, have_accounts }
import ./scanning { reach }
import ./survey { Lines, Survey }
import ./values

pub fn can_exist(account: [u8]) -> Bool {
  claim result == has_nonzero_digit(account)

  account.any(byte => byte is '1'..='9')
}

// Says why `can_exist` refused a cell.
pub fn complaint(field: Field, cell: [u8]) -> Text {
  if values.find(field, cell) is none { return values.complaint(field, cell) }
  "{field.name} should have a digit from 1 to 9, but is {values.quoted(cell)}"
}

// Returns a row once for each such account in it.
pub fn impossible_rows(mapping: Mapping, lines: Lines, survey: Survey) -> List<Size> {
  proved require mapping.source_width < lines.stride and survey.bounds(lines, lines.stride)
  claim if result.is_empty() {
    every move in mapping.moves {
      not move.field.kind.is_account or all_exist(move.field, lines)
    }
  }

  var rows = List<Size>()
  for move in mapping.moves {
    if move.field.kind.is_account and not has_steady_digit(move.field, survey) {
      rows.append(search(move.field, lines))
    }
  }

  rows
}

pub spec fn all_exist(field: Field, lines: Lines) -> Bool {
  every row in 0..lines.count { has_nonzero_digit(lines.part(row, field.at, field.width)) }
}

pub proof fn rows_have_accounts(mapping: Mapping, lines: Lines, taken: [[u8]]) {
  require taken.size == lines.count
  require every row, record in taken { record == lines.part(row, 0, mapping.source_width) }
  require every move in mapping.moves {
    not move.field.kind.is_account or all_exist(move.field, lines)
  }

  claim have_accounts(mapping, taken)
}

// Whether one column has such a digit in every line, as a phone number's prefix does.
fn has_steady_digit(field: Field, survey: Survey) -> Bool {
  for column in field.at..field.at + field.width {
    if survey.has_only(column, column + 1, '1', '9') { return true }
  }

  false
}

simd fn search(field: Field, lines: Lines) -> List<Size> {
  require field.at + field.width < lines.stride
  claim if result.is_empty() { all_exist(field, lines) }

  var rows = List<Size>()
  for row in 0..lines.count {
    at = row * lines.stride + field.at
    if not scan(lines.bytes[at..at + field.width + reach], field.width) { rows.push(row) }
  }

  rows
}

// Gives the same answer as `can_exist`, for the cell that `input` starts with.
inline fn scan(input: [u8], width: Width) -> Bool {
  require width + reach <= input.size
  claim result == has_nonzero_digit(input[..width])

  var start: Size = 0
  loop {
    invariant start < width and every i in 0..start { not ('1' <= input[i] <= '9') }

    window = input[start..start + reach]
    digits = masks.bitmask_x32(lane => window[lane] -% '1' <= 8)
    if digits != 0 { return start + digits.trailing_zeros() < width }

    start += reach
    if start >= width { return false }
  }
}
