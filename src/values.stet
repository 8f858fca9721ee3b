// Tells a field's value from its padding.
import printf
import ./layout { Field }

// Where a value lies in its field. A number's runs from its first significant digit to its last
// digit, so it includes the point only if there's a whole part. Zero keeps its last digit.
pub data Span { start: Size, end: Size } where start <= end

pub fn Span.size(self) -> Size { @end - @start }

// Returns the value in `cell`, a field's bytes, or none if it isn't what the field should hold.
pub fn find(field: Field, cell: [u8]) -> Span? {
  // Only padding is left out.
  claim if result is some(span) {
    span.end <= cell.size
      and every i in 0..span.start { may_lead(field, cell[i]) }
      and every i in span.end..cell.size { cell[i] == ' ' }
  }

  // The point is where the field's decimals say that it is.
  claim if result is some(span) and field.kind.is_numeric and field.point is some(point) {
    span.end > field.decimals and cell[span.end - 1 - field.decimals] == point.byte
  }

  trimmed = without_spaces(cell)
  if trimmed.size() == 0 and not field.kind.may_be_blank { return none }
  if not field.kind.is_numeric { return trimmed }
  if not is_number(field, cell[trimmed.start..trimmed.end]) { return none }

  var start = trimmed.start
  while start < trimmed.end - 1 and cell[start] is '0' | '.' | ',' { start += 1 }
  Span { start, end: trimmed.end }
}

spec fn may_lead(field: Field, byte: u8) -> Bool {
  byte == ' ' or (field.kind.is_numeric and byte is '0' | '.' | ',')
}

fn without_spaces(cell: [u8]) -> Span {
  var start: Size = 0, end: Size = cell.size
  while end > 0 and cell[end - 1] == ' ' { end -= 1 }
  while start < end and cell[start] == ' ' { start += 1 }
  Span { start, end }
}

fn is_number(field: Field, written: [u8]) -> Bool {
  others = written.count(byte => not byte.is_digit())
  point = field.point else return others == 0
  others == 1 and written.get(written.size - 1 - field.decimals) == point.byte
}

// Says why `find` refused a cell.
pub fn complaint(field: Field, cell: [u8]) -> Text {
  if cell.all(byte => byte == ' ') { return "{field.name} is blank" }
  expected: Text = match field.point {
    some(point) => "a number such as 1{Char(point.byte)}{"0".repeat(field.decimals)}"
    none => "only digits"
  }

  "{field.name} should be {expected}, but is {quoted(cell)}"
}

// Makes a file's bytes safe to show in a message.
pub fn quoted(bytes: [u8]) -> Text { "\"{printf.replace_control_chars(bytes.utf8_lossy())}\"" }

// Says why a line can't be a record of `width` columns. A tab or a stray line ending would leave
// the columns out of step with what the clerk sees, so control characters are refused.
pub fn record_complaint(line: [u8], width: Size) -> Text? {
  if line.find_where(byte => byte < ' ') is some(at) {
    return "column {at + 1} has a tab or another control character"
  }

  if line.size != width { return "expected {width} columns, but there are {line.size}" }
  none
}
