// Finds values with vector compares, 32 bytes at a time.
import masks
import ./layout { Decimals, Field, Width }
import ./values { Span, filled_start, is_readable, is_value, value_end }

// A scan may read this many bytes from any column, so that many have to follow the record.
pub const reach = 32

pub spec fn is_answer(field: Field, cell: [u8], found: Span?) -> Bool {
  if found is some(span) { is_value(field, cell, span) } else { not is_readable(field, cell) }
}

// Gives the same answer as `values.find`, for the cell that starts at `at`.
pub inline fn find(field: Field, input: [u8], at: Size) -> Span? {
  claim is_answer(field, input[at..at + field.width], result)

  if field.width > reach { return values.find(field, input[at..at + field.width]) }
  find_narrow(field, input[at..at + reach])
}

// The same, for a cell that fits at the start of `window`.
pub inline fn find_narrow(field: Field, window: [u8]) -> Span? {
  require field.width <= reach, window.size == reach
  claim is_answer(field, window[..field.width], result)

  filled = filled_mask(field.width, window)
  if filled == 0 {
    return if field.kind.may_be_blank { Span { start: 0, end: 0 } } else { none }
  }

  start = filled.trailing_zeros()
  end = filled.bit_width()
  proof mask_ends(filled)
  if not field.kind.is_numeric { return Span { start, end } }
  if not is_number(field, window, start, end) { return none }

  Span { start: first_significant(window, end), end }
}

inline fn filled_mask(width: Width, window: [u8]) -> u64 {
  require width <= reach, window.size == reach
  claim every k in 0..64 { has_bit(result, k) == (k < width and window[k] != ' ') }
  claim (result == 0) == (value_end(window[..width]) == 0)
  claim result.bit_width() == value_end(window[..width])

  filled = common_bits(mask_of(window, byte => byte != ' '), bits_between(0, width))
  proof mask_ends(filled)
  filled
}

inline fn is_number(field: Field, window: [u8], start: Size, end: Size) -> Bool {
  require start < end <= field.width <= reach, window.size == reach
  claim result == values.has_number(field, window[..field.width], start, end)

  var expected = bits_between(start, end)
  if field.point is some(point) {
    point_at = end - 1 - field.decimals
    if point_at < start or window[point_at] != point.byte { return false }
    expected = without_bit(expected, point_at)
  }

  has_all(mask_of(window, byte => byte -% '0' <= 9), expected)
}

// Where a number that ends at `end` starts. Its padding and its point are all less than a one.
inline fn first_significant(window: [u8], end: Size) -> Size {
  require 0 < end <= reach, window.size == reach
  claim result < end and (result == end - 1 or window[result] > '0')
  claim every k in 0..result { window[k] <= '0' }

  significant = mask_of(window, byte => byte > '0')
  min(significant.trailing_zeros(), end - 1)
}

// The same, for a cell that's known to start with its value.
pub inline fn find_left_aligned(width: Width, window: [u8]) -> Span {
  require width <= reach, window.size == reach
  claim result.start == 0 and result.end == value_end(window[..width])

  Span { start: 0, end: filled_mask(width, window).bit_width() }
}

pub spec fn starts_number(cell: [u8], start: Int) -> Bool {
  0 <= start < cell.size
    and (start == cell.size - 1 or cell[start] > '0')
    and every k in 0..start { cell[k] <= '0' }
}

// The same, for a cell that's known to be a number with no spaces.
pub inline fn find_zero_filled(width: Width, window: [u8]) -> Span {
  require width <= reach, window.size == reach
  claim result.end == width and starts_number(window[..width], result.start)

  Span { start: first_significant(window, width), end: width }
}

// The size of a zero-filled or a left-aligned value, in a cell that fits in half a window.
pub inline fn aligned_size(is_zero_filled: Bool, width: Width, half: [u8]) -> Size {
  require width <= 16, half.size == 16
  claim if is_zero_filled {
    starts_number(half[..width], width - result)
  } else {
    result == value_end(half[..width])
  }

  if is_zero_filled {
    significant = masks.bitmask_x16(lane => half[lane] > '0')
    marked = with_bit(significant, width - 1)
    return width - marked.trailing_zeros()
  }

  filled = common_bits(masks.bitmask_x16(lane => half[lane] != ' '), bits_between(0, width))
  proof mask_ends(filled)
  filled.bit_width()
}

// Whether a cell that fits at the start of `window` has zeros in its value's last `count` places.
pub inline fn is_round(width: Width, window: [u8], count: Decimals) -> Bool {
  require width <= reach, window.size == reach
  claim result == values.is_round(window[..width], count)

  end = filled_mask(width, window).bit_width()
  has_all(mask_of(window, byte => byte -% '1' > 8), bits_between(max(end - count, 0), end))
}

// Has a bit for each byte that passes the test.
inline fn mask_of(window: [u8], test: fn(u8) -> Bool) -> u64 {
  require window.size == reach

  masks.bitmask_x32(lane => test(window[lane]))
}

inline fn bits_between(start: Size, end: Size) -> u64 {
  require start <= end <= reach
  claim every k in 0..64 { has_bit(result, k) == (start <= k < end) }

  (u64(1) << end) - (u64(1) << start)
}

inline fn common_bits(a: u64, b: u64) -> u64 {
  claim every k in 0..64 { has_bit(result, k) == (has_bit(a, k) and has_bit(b, k)) }

  a & b
}

pub inline fn with_bit(mask: u64, bit: Size) -> u64 {
  require bit < 64
  claim every k in 0..64 { has_bit(result, k) == (has_bit(mask, k) or k == bit) }

  mask | (u64(1) << bit)
}

inline fn without_bit(mask: u64, bit: Size) -> u64 {
  require bit < 64
  claim every k in 0..64 { has_bit(result, k) == (has_bit(mask, k) and k != bit) }

  mask & ~(u64(1) << bit)
}

inline fn has_all(mask: u64, wanted: u64) -> Bool {
  claim result == every k in 0..64 { has_bit(mask, k) or not has_bit(wanted, k) }

  (wanted & ~mask) == 0
}

pub proof fn mask_ends(mask: u64) {
  claim if mask != 0 {
    has_bit(mask, mask.trailing_zeros()) and has_bit(mask, mask.bit_width() - 1)
  }

  claim if mask == 0 { mask.trailing_zeros() == 64 }
  claim every k in 0..64 {
    if has_bit(mask, k) { mask.trailing_zeros() <= k < mask.bit_width() }
  }
}
