// What a payroll's records are, and what it means to have converted them. Only proofs use this.
import ./mapping { Mapping }
import ./moves { Move }
import ./survey { byte_at, part_at }
import ./totals { Totals, number_in, total_in }

// Each line that isn't empty, without its LF or CR LF.
pub spec fn records_in(text: [u8]) -> [[u8]] {
  decreases text.size

  if text.size == 0 { return [] }
  end = text.find_where(byte => byte == '\n') else return [text]
  record = text[..if end > 0 and text[end - 1] == '\r' { end - 1 } else { end }]
  if record.size == 0 {
    records_in(text[end + 1..])
  } else {
    [record] + records_in(text[end + 1..])
  }
}

pub spec fn without_mark(text: [u8]) -> [u8] {
  if text.size >= 3 and text[..3] == [0xef, 0xbb, 0xbf] { text[3..] } else { text }
}

// The records in a payroll's bytes from `start` up to `end`.
pub spec fn records_between(payroll: [u8], start: Int, end: Int) -> [[u8]] {
  if not (0 <= start <= end <= payroll.size) { return [] }
  records_in(if start == 0 { without_mark(payroll[..end]) } else { payroll[start..end] })
}

pub spec fn wage_in(record: [u8], at: Size, width: Size) -> Int {
  if at + width <= record.size { number_in(record[at..at + width]) } else { 0 }
}

pub spec fn wages_in(records: [[u8]], mapping: Mapping) -> Int {
  field = mapping.wage().field
  records.sum(record => wage_in(record, field.at, field.width))
}

// Whether `after` is `before`, and a worker and a wage for each record.
pub spec fn adds_up(mapping: Mapping, records: [[u8]], before: Totals, after: Totals) -> Bool {
  after.workers == before.workers + records.size
    and after.wages == before.wages + wages_in(records, mapping)
}

// Whether `output` is the provider's line for each record, in order, and nothing else.
pub spec fn are_lines(mapping: Mapping, records: [[u8]], output: [u8]) -> Bool {
  size = mapping.blank_line().size
  output.size == records.size * size
    and every row, record in records { mapping.gives(record, part_at(output, size, row, 0, size)) }
}

// Rule 1, of a whole output: every record's line keeps each value that isn't a cut text.
pub proof fn every_value_is_kept(
  mapping: Mapping,
  records: [[u8]],
  output: [u8],
  row: Size,
  move: Move,
) {
  require are_lines(mapping, records, output), row < records.size
  require mapping.moves.has(move), not move.is_cut

  spec cell = move.field.cell_in(records[row])
  spec line = part_at(output, mapping.blank_line().size, row, 0, mapping.blank_line().size)
  claim move.keeps(cell, line[move.at..][..move.width])

  moves.no_digit_is_lost(move, cell, line[move.at..][..move.width])
}

// Whether the first `count` lines of `stride` bytes are each a record of `width` and its ending.
pub spec fn are_records(bytes: [u8], stride: Int, width: Int, count: Int) -> Bool {
  width > 0
    and count >= 0
    and count * stride <= bytes.size
    and width < stride <= width + 2
    and every row in 0..count {
      every column in 0..stride {
        byte = byte_at(bytes, stride, row, column)
        if column < width {
          byte >= ' '
        } else if column < stride - 1 {
          byte == '\r'
        } else {
          byte == '\n'
        }
      }
    }
}

pub spec fn is_line_start(text: [u8], at: Int) -> Bool {
  at == 0 or at == text.size or text.get(at - 1) == '\n'
}

// A text that's cut between lines has the same records.
pub proof fn records_split(text: [u8], at: Int) {
  require 0 <= at <= text.size, is_line_start(text, at)
  decreases at
  claim records_in(text) == records_in(text[..at]) + records_in(text[at..])

  if 0 < at < text.size and text.find_where(byte => byte == '\n') is some(end) {
    prove text[..at].find_where(byte => byte == '\n') == end
    records_split(text[end + 1..], at - end - 1)
  }
}

pub proof fn parts_join(payroll: [u8], start: Int, middle: Int, end: Int) {
  require 0 <= start <= middle <= end <= payroll.size, is_line_start(payroll, middle)
  claim records_between(payroll, start, end)
    == records_between(payroll, start, middle) + records_between(payroll, middle, end)

  if start < middle < end {
    spec from = if start == 0 { end - without_mark(payroll[..end]).size } else { start }
    prove from <= middle
    prove records_between(payroll, start, end) == records_in(payroll[from..end])
    prove records_between(payroll, start, middle) == records_in(payroll[from..middle])
    records_split(payroll[from..end], middle - from)
    prove payroll[from..end][..middle - from] == payroll[from..middle]
    prove payroll[from..end][middle - from..] == payroll[middle..end]
  }
}

pub proof fn lines_join(mapping: Mapping, first: [[u8]], a: [u8], second: [[u8]], b: [u8]) {
  require are_lines(mapping, first, a), are_lines(mapping, second, b)
  claim are_lines(mapping, first + second, a + b)

  spec size = mapping.blank_line().size
  prove every row in 0..first.size {
    part_at(a + b, size, row, 0, size) == part_at(a, size, row, 0, size)
  }

  prove every row in first.size..first.size + second.size {
    part_at(a + b, size, row, 0, size) == part_at(b, size, row - first.size, 0, size)
  }
}

pub proof fn one_more_record(bytes: [u8], record: [u8], count: Int) {
  require bytes.size == count * (record.size + 1),
    are_records(bytes, record.size + 1, record.size, count)
  require every byte in record { byte >= ' ' }

  spec longer = bytes + record + ['\n']
  claim are_records(longer, record.size + 1, record.size, count + 1)
  claim records_in(longer) == records_in(bytes) + [record]

  records_stay(bytes, longer, record.size + 1, record.size, count)
  if count > 0 {
    prove byte_at(bytes, record.size + 1, count - 1, record.size) == '\n'
  }

  records_split(longer, bytes.size)
  prove longer[bytes.size..].find_where(byte => byte == '\n') == record.size
  prove longer[..bytes.size] == bytes
  prove records_in(longer[bytes.size..]) == [record]
}

pub proof fn records_stay(bytes: [u8], longer: [u8], stride: Int, width: Int, count: Int) {
  require are_records(bytes, stride, width, count), bytes.is_prefix_of(longer)
  claim are_records(longer, stride, width, count)

  prove every row in 0..count {
    every column in 0..stride {
      byte_at(longer, stride, row, column) == byte_at(bytes, stride, row, column)
    }
  }
}

// Lines of one size have their records where counting columns says that they are.
pub proof fn rows_are_records(
  bytes: [u8],
  stride: Int,
  width: Int,
  count: Int,
  first: Int,
  at: Size,
  wage_width: Size,
) {
  require are_records(bytes, stride, width, count), 0 <= first <= count, at + wage_width <= width
  decreases count - first

  spec text = bytes[first * stride..count * stride]
  spec records = records_in(text)
  claim records.size == count - first and text.count(byte => byte == '\n') == count - first
  claim every row, record in records { record == part_at(bytes, stride, first + row, 0, width) }
  claim total_in(text, stride, at, wage_width)
    == records.sum(record => wage_in(record, at, wage_width))

  if first < count {
    rows_are_records(bytes, stride, width, count, first + 1, at, wage_width)
    prove text.size >= stride
    prove every column in 0..stride { text[column] == byte_at(bytes, stride, first, column) }
    prove text[stride..] == bytes[(first + 1) * stride..count * stride]
    first_record(text, stride, width)
    prove text[..width] == part_at(bytes, stride, first, 0, width)
    prove text[..width][at..at + wage_width] == text[at..at + wage_width]
  }
}

proof fn first_record(text: [u8], stride: Int, width: Int) {
  require 0 < width < stride <= min(width + 2, text.size), text[stride - 1] == '\n'
  require every column in 0..width { text[column] >= ' ' }
  require stride == width + 1 or text[width] == '\r'
  claim records_in(text) == [text[..width]] + records_in(text[stride..])
  claim text.count(byte => byte == '\n') == 1 + text[stride..].count(byte => byte == '\n')

  prove text.find_where(byte => byte == '\n') == stride - 1
  prove text[..stride - 1].count(byte => byte == '\n') == 0
  prove text == text[..stride - 1] + ['\n'] + text[stride..]
}
