// Counts workers and adds up wages. It audits the conversion, so it reads the bytes for itself and
// shares no code with the scans or the moves.
import ./layout { Decimals }

// This keeps one wage within an Int, and any file's total within an i128.
pub const max_wage_digits = 18

// Wages are in the currency's smallest unit.
pub data Totals { workers: Size = 0, wages: i128 = 0 }

// Adds lines of `line_size` bytes, whose wages are in the `width` columns from `at`.
pub simd fn Totals.add(edit self, lines: [u8], line_size: Size, at: Size, width: Size) {
  require at + width < line_size, lines.size % line_size == 0

  var wages: i128 = 0
  for start in at..lines.size by line_size { wages += digits_in(lines[start..start + width]) }
  @wages += wages
  @workers += lines.count(byte => byte == '\n')
}

inline fn digits_in(cell: [u8]) -> Int {
  var number = 0
  for byte in cell {
    if byte.is_digit() { number = number * 10 + Int(byte - '0') }
  }

  number
}

pub fn Totals.wage_text(self, decimals: Decimals) -> Text {
  digits = "{@wages}".pad_start(decimals + 1, '0')
  point = digits.size - decimals
  whole = digits[..point].with_commas()
  if decimals == 0 { whole } else { "{whole}.{digits[point..]}" }
}
