// Finds values with vector compares, 32 bytes at a time.
import ./layout { Field, Width }
import ./values { Span }

// A scan may read this many bytes from any column, so that many have to follow the record.
pub const reach = 32

// Gives the same answer as `values.find`, for the cell that starts at `at`.
pub inline fn find(field: Field, input: [u8], at: Size) -> Span? {
  if field.width > reach { return values.find(field, input[at..at + field.width]) }
  find_narrow(field, input[at..at + reach])
}

// The same, for a cell that fits at the start of `window`.
pub inline fn find_narrow(field: Field, window: [u8]) -> Span? {
  require field.width <= reach, window.size == reach

  in_field = (u64(1) << field.width) - 1
  filled = ~mask_of(window, byte => byte == ' ') & in_field
  if filled == 0 {
    return if field.kind.may_be_blank { Span { start: 0, end: 0 } } else { none }
  }

  start = filled.trailing_zeros()
  end = filled.bit_width()
  if not field.kind.is_numeric { return Span { start, end } }

  var expected_digits = (u64(1) << end) - (u64(1) << start)
  if field.point is some(point) {
    point_at = end - 1 - field.decimals
    if point_at < start or window[point_at] != point.byte { return none }
    expected_digits ^= u64(1) << point_at
  }

  digits = mask_of(window, byte => byte -% '0' <= 9) & in_field
  if digits != expected_digits { return none }

  significant = digits & ~mask_of(window, byte => byte == '0')
  Span { start: min(significant.trailing_zeros(), end - 1), end }
}

// The same, for a cell that's known to start with its value.
pub inline fn find_left_aligned(width: Width, window: [u8]) -> Span {
  require width <= reach, window.size == reach

  filled = ~mask_of(window, byte => byte == ' ') & ((u64(1) << width) - 1)
  Span { start: 0, end: filled.bit_width() }
}

// The same, for a cell that's known to be a number with no spaces.
pub inline fn find_zero_filled(width: Width, window: [u8]) -> Span {
  require width <= reach, window.size == reach

  significant = mask_of(window, byte => byte > '0')
  Span { start: min(significant.trailing_zeros(), width - 1), end: width }
}

// Has a bit for each byte that passes the test.
inline fn mask_of(window: [u8], test: fn(u8) -> Bool) -> u64 {
  require window.size == reach

  var mask: u32 = 0
  for lane in 0..reach {
    mask |= if test(window[lane]) { u32(1) << lane } else { 0 }
  }

  mask
}
