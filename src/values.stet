// Tells a field's value from its padding.
import printf
import ./layout { Decimals, Field }
import ./records

// Where a value lies in its field. A number's runs from its first significant digit to its last
// digit, so it includes the point only if there's a whole part. Zero keeps its last digit.
pub data Span { start: Size, end: Size } where start <= end

pub fn Span.size(self) -> Size { @end - @start }

// Where the spaces at the end of a cell start.
pub spec fn value_end(cell: [u8]) -> Int {
  claim 0 <= result <= cell.size
  claim result == 0 or cell[result - 1] != ' '
  claim every i in result..cell.size { cell[i] == ' ' }

  if cell.last() == ' ' { value_end(cell[..cell.size - 1]) } else { cell.size }
}

// Where the spaces at the start of a cell end. It's 0 for a blank cell.
pub spec fn filled_start(cell: [u8]) -> Int { cell.find_where(byte => byte != ' ') else 0 }

pub spec fn value_start(field: Field, cell: [u8]) -> Int {
  claim 0 <= result <= value_end(cell)

  if not field.kind.is_numeric { return filled_start(cell) }
  cell.find_where(byte => '1' <= byte <= '9') else max(value_end(cell) - 1, 0)
}

pub spec fn value_size(field: Field, cell: [u8]) -> Int {
  value_end(cell) - value_start(field, cell)
}

// Whether a cell holds what its field should.
pub spec fn is_readable(field: Field, cell: [u8]) -> Bool {
  (value_end(cell) > 0 or field.kind.may_be_blank)
    and (not field.kind.is_numeric or has_number(field, cell, filled_start(cell), value_end(cell)))
}

// From `start` up to `end` are only digits, and any point that the field has, in its place.
pub spec fn has_number(field: Field, cell: [u8], start: Int, end: Int) -> Bool {
  point_at = if field.point is none { end } else { end - 1 - field.decimals }
  0 <= start <= point_at and end <= cell.size and every i in start..end {
    if i == point_at { cell[i] == field.point?.byte } else { '0' <= cell[i] <= '9' }
  }
}

pub spec fn is_value(field: Field, cell: [u8], span: Span) -> Bool {
  is_readable(field, cell)
    and span.start == value_start(field, cell)
    and span.end == value_end(cell)
}

// Returns the value in `cell`, a field's bytes, or none if it isn't what the field should hold.
pub fn find(field: Field, cell: [u8]) -> Span? {
  claim if result is some(span) {
    is_value(field, cell, span)
  } else {
    not is_readable(field, cell)
  }

  // Only padding is left out.
  claim if result is some(span) {
    span.end <= cell.size
      and every i in 0..span.start { may_lead(field, cell[i]) }
      and every i in span.end..cell.size { cell[i] == ' ' }
  }

  // The point is where the field's decimals say that it is.
  claim if result is some(span) and field.kind.is_numeric and field.point is some(point) {
    span.end > field.decimals and cell[span.end - 1 - field.decimals] == point.byte
  }

  trimmed = without_spaces(cell)
  if trimmed.size() == 0 and not field.kind.may_be_blank { return none }
  if not field.kind.is_numeric { return trimmed }
  if not is_number(field, cell, trimmed) { return none }

  var start = trimmed.start
  while start < trimmed.end - 1 and cell[start] is '0' | '.' | ',' { start += 1 }
  Span { start, end: trimmed.end }
}

spec fn may_lead(field: Field, byte: u8) -> Bool {
  byte == ' ' or (field.kind.is_numeric and byte is '0' | '.' | ',')
}

fn without_spaces(cell: [u8]) -> Span {
  claim result.start == filled_start(cell) and result.end == value_end(cell)

  var start: Size = 0, end: Size = cell.size
  while end > 0 and cell[end - 1] == ' ' { end -= 1 }
  while start < end and cell[start] == ' ' { start += 1 }
  Span { start, end }
}

fn is_number(field: Field, cell: [u8], span: Span) -> Bool {
  require span.end <= cell.size
  claim result == has_number(field, cell, span.start, span.end)

  point = field.point else return are_digits(cell, span.start, span.end)
  point_at = span.end - 1 - field.decimals
  point_at >= span.start
    and are_digits(cell, span.start, point_at)
    and cell[point_at] == point.byte
    and are_digits(cell, point_at + 1, span.end)
}

fn are_digits(cell: [u8], start: Size, end: Size) -> Bool {
  require start <= end <= cell.size
  claim result == every i in start..end { '0' <= cell[i] <= '9' }

  for at in start..end {
    if not cell[at].is_digit() { return false }
  }

  true
}

pub fn has_nonzero_digit(cell: [u8]) -> Bool {
  claim result == records.has_nonzero_digit(cell)

  cell.any(byte => byte is '1'..='9')
}

// Whether there's no digit from 1 to 9 in the last `count` places of a cell's value.
pub spec fn is_round(cell: [u8], count: Int) -> Bool {
  every i in max(value_end(cell) - count, 0)..value_end(cell) { not ('1' <= cell[i] <= '9') }
}

// How many of an amount's decimals are zeros at its end. That's one in 12.50, and both in 12.00.
pub fn zero_decimals(field: Field, cell: [u8]) -> Decimals {
  claim result <= field.decimals and is_round(cell, result)
  claim result == field.decimals or not is_round(cell, result + 1)

  end = without_spaces(cell).end
  for count in 0..min(field.decimals, end) {
    if cell[end - 1 - count] is '1'..='9' { return count }
  }

  field.decimals
}

// Says why `find` refused a cell.
pub fn complaint(field: Field, cell: [u8]) -> Text {
  if cell.all(byte => byte == ' ') { return "{field.name} is blank" }
  expected: Text = match field.point {
    some(point) => "a number such as 1{Char(point.byte)}{"0".repeat(field.decimals)}"
    none => "only digits"
  }

  "{field.name} should be {expected}, but is {quoted(cell)}"
}

// Makes a file's bytes safe to show in a message.
pub fn quoted(bytes: [u8]) -> Text { "\"{printf.replace_control_chars(bytes.utf8_lossy())}\"" }

// Says why a line can't be a record of `width` columns.
pub fn record_complaint(line: [u8], width: Size) -> Text? {
  if control_character_complaint(line) is some(complaint) { return complaint }
  if line.size != width { return "expected {width} columns, but there are {line.size}" }
  none
}

// A tab or a stray line ending would leave the columns out of step with what the clerk sees, so
// control characters are refused.
pub fn control_character_complaint(line: [u8]) -> Text? {
  at = try line.find_where(byte => byte < ' ')
  "column {at + 1} has a tab or another control character"
}
