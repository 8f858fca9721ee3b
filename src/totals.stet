// Counts workers and adds up wages. It audits the conversion, so it reads the bytes for itself and
// shares no code with the scans or the moves.
part proofs/totals

import masks
import ./layout { Decimals }

// This keeps one wage within an Int, and any file's total within an i128.
pub const max_wage_digits = 18

// Wages are in the currency's smallest unit.
pub data Totals { workers: Size = 0, wages: i128 = 0 }

const lanes = 16
const row_size = 128
const no_digit: u8 = 10
const worth: [u8; lanes] = [0, 1, 2, 3, 4, 5, 6, 7, 8, 9, 0, 0, 0, 0, 0, 0]
const most_lines = 256  // The sum of a column of bytes has to fit in 16 bits.

// The number that a cell's digits spell, whatever else is among them.
pub spec fn number_in(cell: [u8]) -> Int {
  claim result >= 0

  last = cell.last() else return 0
  before = number_in(cell[..cell.size - 1])
  if '0' <= last <= '9' { before * 10 + (last - '0') } else { before }
}

// The total of the numbers in the `width` columns from `at`, in lines of `stride` bytes.
pub spec fn total_in(lines: [u8], stride: Int, at: Int, width: Int) -> Int {
  decreases lines.size

  if stride <= 0 or lines.size == 0 or not (0 <= at <= at + width <= lines.size) { return 0 }
  number_in(lines[at..at + width]) + total_in(lines[min(stride, lines.size)..], stride, at, width)
}

// Adds lines of `line_size` bytes, whose wages are in the `width` columns from `at`.
pub fn Totals.add(edit self, lines: [u8], line_size: Size, at: Size, width: Size) {
  require at + width < line_size, lines.size % line_size == 0
  claim @wages == old @wages + total_in(lines, line_size, at, width)
  claim @workers == old @workers + lines.count(byte => byte == '\n')

  var rest = lines
  while not rest.is_empty() {
    invariant rest.size % line_size == 0
    invariant @wages + total_in(rest, line_size, at, width)
      == old @wages + total_in(lines, line_size, at, width)

    size = min(most_lines * line_size, rest.size)
    proof total_splits(rest, line_size, at, width, size)
    @wages += sum(rest[at..size], line_size, width)
    rest = rest[size..]
  }

  @workers += count_lines(lines)
}

pub fn Totals.plus(self, other: Totals) -> Totals {
  Totals { workers: @workers + other.workers, wages: @wages + other.wages }
}

fn plain_count_lines(lines: [u8]) -> Size { lines.count(byte => byte == '\n') }

// Keeps a count in each byte of a row, and adds those up before any can overflow.
simd fn count_lines(lines: [u8]) -> Size {
  claim same as plain_count_lines

  var total: Size = 0, at: Size = 0
  while lines.size - at >= row_size {
    invariant total == lines[..at].count(byte => byte == '\n')

    rows = min((lines.size - at) / row_size, 255)
    var counts = [u8(0); row_size]
    for row in 0..rows {
      // This invariant keeps an overflow guard out of the vector code.
      invariant every lane in 0..row_size { counts[lane] <= row }
      invariant total + counts.sum(count => Int(count))
        == lines[..at + row * row_size].count(byte => byte == '\n')

      bytes = lines[at + row * row_size..][..row_size]
      for lane in 0..row_size {
        // So does this one.
        invariant every k in 0..row_size { counts[k] <= row + Int(k < lane) }
        invariant total + counts.sum(count => Int(count))
          == lines[..at + row * row_size + lane].count(byte => byte == '\n')

        counts[lane] += u8(bytes[lane] == '\n')
      }
    }

    total += counts.sum(count => Int(count))
    at += rows * row_size
  }

  total + plain_count_lines(lines[at..])
}

// Adds up the numbers in the first `width` of every `stride` bytes.
fn plain_sum(cells: [u8], stride: Size, width: Size) -> i128 {
  require width < stride
  claim result == total_in(cells, stride, 0, width)

  var total: i128 = 0
  for start in 0..cells.size by stride {
    invariant total + total_in(cells[min(start, cells.size)..], stride, 0, width)
      == total_in(cells, stride, 0, width)

    total += digits_in(cells[start..start + width])
  }

  total
}

// Adds as a clerk does, a column at a time, if the numbers line up.
simd fn sum(cells: [u8], stride: Size, width: Size) -> i128 {
  require width < stride
  claim result == total_in(cells, stride, 0, width)

  if width > lanes or cells.size < lanes { return plain_sum(cells, stride, width) }

  // The last few cells may be too near the end for a vector.
  count = (cells.size - lanes) / stride + 1
  if count > most_lines { return plain_sum(cells, stride, width) }

  separators = separators_in(digits_of(cells[..lanes]))
  var columns = [u16(0); lanes], misplaced: u32 = 0
  for row in 0..count {
    // This invariant keeps an overflow guard out of the vector code.
    invariant every lane in 0..lanes { columns[lane] <= 255 * row }
    invariant every lane in 0..lanes { columns[lane] == column_total(cells, stride, lane, row) }
    invariant every lane in 0..lanes {
      has_bit(misplaced, lane) or lines_up(cells, stride, lane, row, has_bit(separators, lane))
    }

    var digits = digits_of(cells[row * stride..row * stride + lanes])
    misplaced = with_differences(misplaced, separators_in(digits), separators)
    for lane in 0..lanes { digits[lane] = worth[Int(digits[lane] & 15)] }
    for lane in 0..lanes {
      // So does this one.
      invariant every k in 0..lanes { columns[k] <= 255 * (row + Int(k < lane)) }

      columns[lane] += u16(digits[lane])
    }
  }

  if misplaced.trailing_zeros() < width { return plain_sum(cells, stride, width) }

  var total: i128 = 0
  for lane in 0..width {
    invariant total == leading_total(cells, stride, lane, count)

    proof next_column(cells, stride, lane, count, has_bit(separators, lane))
    if (separators >> lane) & 1 == 0 { total = total * 10 + columns[lane] }
  }

  proof leading_rows(cells, stride, width, count)
  total + plain_sum(cells[min(count * stride, cells.size)..], stride, width)
}

inline fn digits_of(cell: [u8]) -> [u8; lanes] {
  require cell.size == lanes
  claim every lane in 0..lanes {
    result[lane] == if is_digit(cell[lane]) { cell[lane] - '0' } else { no_digit }
  }

  var digits = [u8(0); lanes]
  for lane in 0..lanes { digits[lane] = min(cell[lane] -% '0', no_digit) }
  digits
}

// Has a bit for each column after the first digit that isn't one. Numbers line up if these agree.
inline fn separators_in(digits: [u8; lanes]) -> u32 {
  claim every lane in 0..lanes {
    if has_bit(result, lane) {
      digits[lane] == no_digit
    } else {
      digits[lane] != no_digit or every k in 0..lane { digits[k] == no_digit }
    }
  }

  others = u32(masks.bitmask_x16(lane => digits[lane] == no_digit))
  others & (others + 1)
}

inline fn with_differences(mask: u32, a: u32, b: u32) -> u32 {
  claim every k in 0..16 {
    has_bit(result, k) == (has_bit(mask, k) or has_bit(a, k) != has_bit(b, k))
  }

  mask | (a ^ b)
}

inline fn digits_in(cell: [u8]) -> Int {
  claim result == number_in(cell)

  var number = 0
  for byte in cell {
    if byte.is_digit() { number = number * 10 + Int(byte - '0') }
  }

  number
}

pub fn Totals.wage_text(self, decimals: Decimals) -> Text {
  digits = "{@wages}".pad_start(decimals + 1, '0')
  point = digits.size - decimals
  whole = digits[..point].with_commas()
  if decimals == 0 { whole } else { "{whole}.{digits[point..]}" }
}
