// Finds the least and greatest byte in each column of some lines, which tells a lot about all of
// them for the price of two instructions in every 32 bytes.
import ./mapping { LineEnding }
import ./scanning { reach }

// The first `count` lines in `bytes`, each of `stride` bytes with its ending.
pub data Lines { bytes: [u8], stride: Size, count: Size }
  where stride > 0, count > 0, count * stride + reach <= bytes.size

// A byte of some lines of `stride` bytes.
pub spec fn byte_at(bytes: [u8], stride: Int, row: Int, column: Int) -> u8 {
  bytes.get(row * stride + column) else 0
}

// The `width` bytes from column `at` of a row.
pub spec fn part_at(bytes: [u8], stride: Int, row: Int, at: Int, width: Int) -> [u8] {
  opaque

  claim result.size == max(width, 0)
  claim every i in 0..width { result[i] == byte_at(bytes, stride, row, at + i) }

  range_list(0, width).map(i => byte_at(bytes, stride, row, at + i))
}

pub spec fn Lines.byte(self, row: Int, column: Int) -> u8 { byte_at(@bytes, @stride, row, column) }

pub spec fn Lines.part(self, row: Int, at: Int, width: Int) -> [u8] {
  part_at(@bytes, @stride, row, at, width)
}

pub type Survey { pub readonly low: List<u8>, pub readonly high: List<u8> }

// For records of `width` columns.
pub fn Survey.new(width: Size) -> Survey {
  size = (width + LineEnding.crlf.bytes.size).round_up(reach)
  Survey { low: List.filled(size, u8(0)), high: List.filled(size, u8(0)) }
}

// Whether the first `end` columns of every line are within the survey's limits.
pub spec fn Survey.bounds(self, lines: Lines, end: Int) -> Bool {
  end <= @low.size and end <= @high.size and every row in 0..lines.count {
    every column in 0..end { @low[column] <= lines.byte(row, column) <= @high[column] }
  }
}

// Whether a line could have `cell` from column `at` on.
pub spec fn Survey.allows(self, at: Size, cell: [u8]) -> Bool {
  at + cell.size <= min(@low.size, @high.size)
    and every i, byte in cell { @low[at + i] <= byte <= @high[at + i] }
}

pub simd fn Survey.measure(edit self, lines: Lines) {
  claim @bounds(lines, lines.stride)

  for column in 0..lines.stride by reach {
    var low = [u8(255); reach], high = [u8(0); reach]
    for row in 0..lines.count {
      at = row * lines.stride + column
      window = lines.bytes[at..at + reach]
      for lane in 0..reach { low[lane] = min(low[lane], window[lane]) }
      for lane in 0..reach { high[lane] = max(high[lane], window[lane]) }
    }

    @low[column..column + reach].copy_from(low)
    @high[column..column + reach].copy_from(high)
  }
}

// Whether every line has only bytes from `least` to `most` in the columns from `start` up to `end`.
pub fn Survey.has_only(self, start: Size, end: Size, least: u8, most: u8) -> Bool {
  claim if result {
    start <= end and every i in start..end { least <= @low[i] and @high[i] <= most }
  }

  @low[start..end].all(byte => byte >= least) and @high[start..end].all(byte => byte <= most)
}

pub fn Survey.is_always(self, column: Size, byte: u8) -> Bool {
  @low[column] == byte and @high[column] == byte
}

pub fn Survey.is_never_blank(self, column: Size) -> Bool { @low[column] > ' ' }

// Whether every line is `width` columns with no control character, and then `ending`.
pub fn Survey.has_records(self, width: Size, ending: LineEnding) -> Bool {
  claim if result {
    (every column in 0..width { @low[column] >= ' ' })
      and every index, byte in ending.bytes.bytes { @is_always(width + index, byte) }
  }

  for index, byte in ending.bytes.bytes {
    if not @is_always(width + index, byte) { return false }
  }

  @has_only(0, width, ' ', 255)
}
