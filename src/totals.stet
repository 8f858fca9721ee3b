// Counts workers and adds up wages. It audits the conversion, so it reads the bytes for itself and
// shares no code with the scans or the moves.
import masks
import ./layout { Decimals }

// This keeps one wage within an Int, and any file's total within an i128.
pub const max_wage_digits = 18

// Wages are in the currency's smallest unit.
pub data Totals { workers: Size = 0, wages: i128 = 0 }

const lanes = 16
const row_size = 128
const no_digit: u8 = 10
const worth: [u8; lanes] = [0, 1, 2, 3, 4, 5, 6, 7, 8, 9, 0, 0, 0, 0, 0, 0]
const most_lines = 256  // The sum of a column of bytes has to fit in 16 bits.

// Adds lines of `line_size` bytes, whose wages are in the `width` columns from `at`.
pub fn Totals.add(edit self, lines: [u8], line_size: Size, at: Size, width: Size) {
  require at + width < line_size, lines.size % line_size == 0

  for part in lines.chunks(most_lines * line_size) { @wages += sum(part[at..], line_size, width) }

  @workers += count_lines(lines)
}

pub fn Totals.plus(self, other: Totals) -> Totals {
  Totals { workers: @workers + other.workers, wages: @wages + other.wages }
}

fn plain_count_lines(lines: [u8]) -> Size { lines.count(byte => byte == '\n') }

// Keeps a count in each byte of a row, and adds those up before any can overflow.
simd fn count_lines(lines: [u8]) -> Size {
  tested claim same as plain_count_lines

  var total: Size = 0, at: Size = 0
  while lines.size - at >= row_size {
    rows = min((lines.size - at) / row_size, 255)
    var counts = [u8(0); row_size]
    for row in 0..rows {
      // These invariants keep an overflow guard out of the vector code.
      invariant every lane in 0..row_size { counts[lane] <= row }

      bytes = lines[at + row * row_size..][..row_size]
      for lane in 0..row_size {
        invariant every k in 0..row_size { counts[k] <= row + Int(k < lane) }

        counts[lane] += u8(bytes[lane] == '\n')
      }
    }

    total += counts.sum(count => Int(count))
    at += rows * row_size
  }

  total + plain_count_lines(lines[at..])
}

// Adds up the numbers in the first `width` of every `stride` bytes.
fn plain_sum(cells: [u8], stride: Size, width: Size) -> i128 {
  require width < stride

  var total: i128 = 0
  for start in 0..cells.size by stride { total += digits_in(cells[start..start + width]) }
  total
}

// Adds as a clerk does, a column at a time, if the numbers line up.
simd fn sum(cells: [u8], stride: Size, width: Size) -> i128 {
  require width < stride
  tested claim same as plain_sum

  if width > lanes or cells.size < lanes { return plain_sum(cells, stride, width) }

  // The last few cells may be too near the end for a vector.
  count = (cells.size - lanes) / stride + 1
  if count > most_lines { return plain_sum(cells, stride, width) }

  gaps = gaps_in(digits_of(cells[..lanes]))
  var columns = [u16(0); lanes], misplaced: u32 = 0
  for row in 0..count {
    // These invariants keep an overflow guard out of the vector code.
    invariant every lane in 0..lanes { columns[lane] <= 255 * row }

    var digits = digits_of(cells[row * stride..row * stride + lanes])
    misplaced |= gaps_in(digits) ^ gaps
    for lane in 0..lanes { digits[lane] = worth[Int(digits[lane] & 15)] }
    for lane in 0..lanes {
      invariant every k in 0..lanes { columns[k] <= 255 * (row + Int(k < lane)) }

      columns[lane] += u16(digits[lane])
    }
  }

  if misplaced.trailing_zeros() < width { return plain_sum(cells, stride, width) }

  var total: i128 = 0
  for lane in 0..width {
    if (gaps >> lane) & 1 == 0 { total = total * 10 + columns[lane] }
  }

  total + plain_sum(cells[min(count * stride, cells.size)..], stride, width)
}

inline fn digits_of(cell: [u8]) -> [u8; lanes] {
  require cell.size == lanes

  var digits = [u8(0); lanes]
  for lane in 0..lanes { digits[lane] = min(cell[lane] -% '0', no_digit) }
  digits
}

// Has a bit for each column after the first digit that isn't one. Numbers line up if these agree.
inline fn gaps_in(digits: [u8; lanes]) -> u32 {
  others = u32(masks.bitmask_x16(lane => digits[lane] == no_digit))
  others & (others + 1)
}

inline fn digits_in(cell: [u8]) -> Int {
  var number = 0
  for byte in cell {
    if byte.is_digit() { number = number * 10 + Int(byte - '0') }
  }

  number
}

pub fn Totals.wage_text(self, decimals: Decimals) -> Text {
  digits = "{@wages}".pad_start(decimals + 1, '0')
  point = digits.size - decimals
  whole = digits[..point].with_commas()
  if decimals == 0 { whole } else { "{whole}.{digits[point..]}" }
}
