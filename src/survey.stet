// Finds the least and greatest byte in each column of some lines, which tells a lot about all of
// them for the price of two instructions in every 32 bytes.
import ./mapping { LineEnding }
import ./scanning { reach }

// The first `count` lines in `bytes`, each of `stride` bytes with its ending.
pub data Lines { bytes: [u8], stride: Size, count: Size }
  where stride > 0, count > 0, count * stride + reach <= bytes.size

pub type Survey { pub readonly low: List<u8>, pub readonly high: List<u8> }

// For records of `width` columns.
pub fn Survey.new(width: Size) -> Survey {
  size = (width + LineEnding.crlf.bytes.size).round_up(reach)
  Survey { low: List.filled(size, u8(0)), high: List.filled(size, u8(0)) }
}

pub simd fn Survey.measure(edit self, lines: Lines) {
  for column in 0..lines.stride by reach {
    var low = [u8(255); reach], high = [u8(0); reach]
    for row in 0..lines.count {
      at = row * lines.stride + column
      window = lines.bytes[at..at + reach]
      for lane in 0..reach { low[lane] = min(low[lane], window[lane]) }
      for lane in 0..reach { high[lane] = max(high[lane], window[lane]) }
    }

    @low[column..column + reach].copy_from(low)
    @high[column..column + reach].copy_from(high)
  }
}

// Whether every line has only bytes from `least` to `most` in the columns from `start` up to `end`.
pub fn Survey.has_only(self, start: Size, end: Size, least: u8, most: u8) -> Bool {
  @low[start..end].all(byte => byte >= least) and @high[start..end].all(byte => byte <= most)
}

pub fn Survey.is_always(self, column: Size, byte: u8) -> Bool {
  @low[column] == byte and @high[column] == byte
}

pub fn Survey.is_never_blank(self, column: Size) -> Bool { @low[column] > ' ' }

// Whether every line is `width` columns with no control character, and then `ending`.
pub fn Survey.has_records(self, width: Size, ending: LineEnding) -> Bool {
  for index, byte in ending.bytes.bytes {
    if not @is_always(width + index, byte) { return false }
  }

  @has_only(0, width, ' ', 255)
}
