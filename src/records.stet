// What a payroll's records are, and what it means to have converted them. Only proofs use this.
part proofs/records

import ./mapping { Mapping }
import ./moves { Move }
import ./rules
import ./survey { byte_at, part_at }
import ./totals { Totals, number_in, total_in }

// Each line that isn't empty, without its LF or CR LF.
pub spec fn records_in(text: [u8]) -> [[u8]] {
  decreases text.size

  if text.size == 0 { return [] }
  end = text.find_where(byte => byte == '\n') else return [text]
  record = text[..if end > 0 and text[end - 1] == '\r' { end - 1 } else { end }]
  if record.size == 0 {
    records_in(text[end + 1..])
  } else {
    [record] + records_in(text[end + 1..])
  }
}

pub spec fn without_mark(text: [u8]) -> [u8] {
  if text.size >= 3 and text[..3] == [0xef, 0xbb, 0xbf] { text[3..] } else { text }
}

// The records in a payroll's bytes from `start` up to `end`.
pub spec fn records_between(payroll: [u8], start: Int, end: Int) -> [[u8]] {
  if not (0 <= start <= end <= payroll.size) { return [] }
  records_in(if start == 0 { without_mark(payroll[..end]) } else { payroll[start..end] })
}

pub spec fn wage_in(record: [u8], at: Size, width: Size) -> Int {
  if at + width <= record.size { number_in(record[at..at + width]) } else { 0 }
}

pub spec fn wages_in(records: [[u8]], mapping: Mapping) -> Int {
  field = mapping.wage().field
  records.sum(record => wage_in(record, field.at, field.width))
}

pub spec fn has_nonzero_digit(bytes: [u8]) -> Bool {
  any byte in bytes { '1' <= byte <= '9' }
}

// Whether `after` is `before`, and a worker and a wage for each record.
pub spec fn adds_up(mapping: Mapping, records: [[u8]], before: Totals, after: Totals) -> Bool {
  after.workers == before.workers + records.size
    and after.wages == before.wages + wages_in(records, mapping)
}

// Whether `output` is the provider's line for each record, in order, and nothing else.
pub spec fn are_lines(mapping: Mapping, records: [[u8]], output: [u8]) -> Bool {
  size = mapping.blank_line().size
  output.size == records.size * size
    and every row, record in records { mapping.gives(record, part_at(output, size, row, 0, size)) }
}

// Rule 1, of a whole output: every record's line keeps each value that isn't a cut text.
pub proof fn every_value_is_kept(
  mapping: Mapping,
  records: [[u8]],
  output: [u8],
  row: Size,
  move: Move,
) {
  require are_lines(mapping, records, output), row < records.size
  require mapping.moves.has(move), not move.is_cut

  spec cell = move.field.cell_in(records[row])
  spec line = part_at(output, mapping.blank_line().size, row, 0, mapping.blank_line().size)
  claim move.keeps(cell, line[move.at..][..move.width])

  moves.no_digit_is_lost(move, cell, line[move.at..][..move.width])
}

// Rule 7, of a whole output: the provider gets a digit from 1 to 9 in each account's columns.
pub proof fn every_account_has_a_digit(
  mapping: Mapping,
  records: [[u8]],
  output: [u8],
  row: Size,
  move: Move,
) {
  require are_lines(mapping, records, output),
    rules.are_followed(mapping, records),
    row < records.size
  require mapping.moves.has(move), move.field.kind.is_account

  spec line = part_at(output, mapping.blank_line().size, row, 0, mapping.blank_line().size)
  claim has_nonzero_digit(line[move.at..][..move.width])

  every_value_is_kept(mapping, records, output, row, move)
  nonzero_digit_is_kept(move, move.field.cell_in(records[row]), line[move.at..][..move.width])
}

// Whether the first `count` lines of `stride` bytes are each a record of `width` and its ending.
pub spec fn are_records(bytes: [u8], stride: Int, width: Int, count: Int) -> Bool {
  width > 0
    and count >= 0
    and count * stride <= bytes.size
    and width < stride <= width + 2
    and every row in 0..count {
      every column in 0..stride {
        byte = byte_at(bytes, stride, row, column)
        if column < width {
          byte >= ' '
        } else if column < stride - 1 {
          byte == '\r'
        } else {
          byte == '\n'
        }
      }
    }
}

pub spec fn is_line_start(text: [u8], at: Int) -> Bool {
  at == 0 or at == text.size or text.get(at - 1) == '\n'
}
