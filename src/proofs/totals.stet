// Why adding by columns gives the total of the rows.
part of totals

spec fn is_digit(byte: u8) -> Bool { '0' <= byte <= '9' }

// The vector that's loaded for a row.
spec fn row_of(cells: [u8], stride: Int, row: Int) -> [u8] {
  claim result.size == lanes

  at = row * stride
  if 0 <= at <= cells.size - lanes { cells[at..at + lanes] } else { repeated_byte(' ', lanes) }
}

// The sum of one column's digits, in the first `count` rows.
spec fn column_total(cells: [u8], stride: Int, lane: Int, count: Int) -> Int {
  if count <= 0 or not (0 <= lane < lanes) { return 0 }
  byte = row_of(cells, stride, count - 1)[lane]
  column_total(cells, stride, lane, count - 1) + if is_digit(byte) { byte - '0' } else { 0 }
}

// The sum of the numbers in those rows' first `size` columns.
spec fn leading_total(cells: [u8], stride: Int, size: Int, count: Int) -> Int {
  claim if size == 0 { result == 0 }

  if count <= 0 or not (0 <= size <= lanes) { return 0 }
  leading_total(cells, stride, size, count - 1)
    + number_in(row_of(cells, stride, count - 1)[..size])
}

// A separator's column, such as the point's, has no digit in any row. Any other column has one in
// each row whose number has begun.
spec fn lines_up(cells: [u8], stride: Int, lane: Int, count: Int, is_separator: Bool) -> Bool {
  if count <= 0 or not (0 <= lane < lanes) { return true }
  row = row_of(cells, stride, count - 1)
  lines_up(cells, stride, lane, count - 1, is_separator)
    and if is_separator {
      not is_digit(row[lane])
    } else {
      is_digit(row[lane]) or every k in 0..lane { not is_digit(row[k]) }
    }
}

proof fn next_column(cells: [u8], stride: Int, lane: Int, count: Int, is_separator: Bool) {
  require 0 <= lane < lanes, lines_up(cells, stride, lane, count, is_separator)

  spec before = leading_total(cells, stride, lane, count)
  claim leading_total(cells, stride, lane + 1, count)
    == if is_separator { before } else { before * 10 + column_total(cells, stride, lane, count) }

  if count > 0 { next_column(cells, stride, lane, count - 1, is_separator) }
}

proof fn leading_rows(cells: [u8], stride: Int, width: Int, count: Int) {
  require 0 <= width <= lanes,
    width < stride,
    count >= 0,
    (count - 1) * stride + lanes <= cells.size
  claim total_in(cells, stride, 0, width)
    == leading_total(cells, stride, width, count)
      + total_in(cells[min(count * stride, cells.size)..], stride, 0, width)

  if count > 0 { leading_rows(cells, stride, width, count - 1) }
}

proof fn total_splits(lines: [u8], stride: Int, at: Int, width: Int, size: Int) {
  require 0 <= at <= at + width < stride, 0 < size <= lines.size, size % stride == 0
  decreases size
  claim size >= stride
  claim total_in(lines, stride, at, width)
    == total_in(lines[at..size], stride, 0, width) + total_in(lines[size..], stride, at, width)

  if size > stride {
    total_splits(lines[stride..], stride, at, width, size - stride)
  }
}
