// How the records of a text's parts make up those of the whole.
part of records

// A text that's cut between lines has the same records.
pub proof fn records_split(text: [u8], at: Int) {
  require 0 <= at <= text.size, is_line_start(text, at)
  decreases at
  claim records_in(text) == records_in(text[..at]) + records_in(text[at..])

  if 0 < at < text.size and text.find_where(byte => byte == '\n') is some(end) {
    records_split(text[end + 1..], at - end - 1)
  }
}

pub proof fn parts_join(payroll: [u8], start: Int, middle: Int, end: Int) {
  require 0 <= start <= middle <= end <= payroll.size, is_line_start(payroll, middle)
  claim records_between(payroll, start, end)
    == records_between(payroll, start, middle) + records_between(payroll, middle, end)

  if start < middle < end {
    spec from = if start == 0 { end - without_mark(payroll[..end]).size } else { start }
    records_split(payroll[from..end], middle - from)
  }
}

pub proof fn lines_join(mapping: Mapping, first: [[u8]], a: [u8], second: [[u8]], b: [u8]) {
  require are_lines(mapping, first, a), are_lines(mapping, second, b)
  claim are_lines(mapping, first + second, a + b)

  spec size = mapping.blank_line().size
  prove every row in 0..first.size {
    part_at(a + b, size, row, 0, size) == part_at(a, size, row, 0, size)
  }
}

pub proof fn one_more_record(bytes: [u8], record: [u8], count: Int) {
  require bytes.size == count * (record.size + 1),
    are_records(bytes, record.size + 1, record.size, count)
  require every byte in record { byte >= ' ' }

  spec longer = bytes + record + ['\n']
  claim are_records(longer, record.size + 1, record.size, count + 1)
  claim records_in(longer) == records_in(bytes) + [record]

  records_split(longer, bytes.size)
}

// Lines of one size have their records where counting columns says that they are.
pub proof fn rows_are_records(
  bytes: [u8],
  stride: Int,
  width: Int,
  count: Int,
  first: Int,
  at: Size,
  wage_width: Size,
) {
  require are_records(bytes, stride, width, count), 0 <= first <= count, at + wage_width <= width
  decreases count - first

  spec text = bytes[first * stride..count * stride]
  spec records = records_in(text)
  claim records.size == count - first and text.count(byte => byte == '\n') == count - first
  claim every row, record in records { record == part_at(bytes, stride, first + row, 0, width) }
  claim total_in(text, stride, at, wage_width)
    == records.sum(record => wage_in(record, at, wage_width))

  if first < count {
    rows_are_records(bytes, stride, width, count, first + 1, at, wage_width)
    prove every column in 0..stride { text[column] == byte_at(bytes, stride, first, column) }
    first_record(text, stride, width)
  }
}

proof fn first_record(text: [u8], stride: Int, width: Int) {
  require 0 < width < stride <= min(width + 2, text.size), text[stride - 1] == '\n'
  require every column in 0..width { text[column] >= ' ' }
  require stride == width + 1 or text[width] == '\r'
  claim records_in(text) == [text[..width]] + records_in(text[stride..])
  claim text.count(byte => byte == '\n') == 1 + text[stride..].count(byte => byte == '\n')
}

proof fn nonzero_digit_is_kept(move: Move, cell: [u8], columns: [u8]) {
  require move.keeps(cell, columns), has_nonzero_digit(cell)
  claim has_nonzero_digit(columns)

  zero_has_no_digit(cell)
}

proof fn zero_has_no_digit(cell: [u8]) {
  claim (number_in(cell) > 0) == has_nonzero_digit(cell)

  if cell.size > 0 { zero_has_no_digit(cell[..cell.size - 1]) }
}
