// The headers and trailers that go around the workers' lines, and the numbers in them.
part proofs/frames

import ./layout { Decimals, Point, Width }
import ./mapping { LineEnding }
import ./totals { Totals, number_in }

pub type Quantity = count | lines | total

// The columns that a number goes in.
pub data Slot {
  written: Text,  // As the clerk wrote it, with its braces.
  quantity: Quantity,
  width: Width,
  has_spaces: Bool = false,  // Otherwise it's padded with zeros.
  point: Point? = none,
  decimals: Decimals = 0,  // How many digits follow the point.
}

pub type Printable = List<u8> where it.all(byte => byte >= ' ')

pub type Part = text(Printable) | slot(Slot)

pub data Line { parts: List<Part> }

// Without a control file, it's empty.
pub data Frame { headers: List<Line> = [], trailers: List<Line> = [] }

// A frame's bytes as they're saved, with their line endings.
pub data Filled { headers: List<u8>, trailers: List<u8> }

pub data TooNarrow { slot: Text, number: Text }

// What the slots are to say of a file.
data Figures { count: i128, lines: i128, total: i128 }

fn Figures.of(self, quantity: Quantity) -> i128 {
  match quantity {
    :count => @count
    :lines => @lines
    :total => @total
  }
}

// Whether `filled` is just the frame's lines, in order, with the numbers of the workers' `totals`.
pub spec fn Frame.gives(self, totals: Totals, ending: LineEnding, filled: Filled) -> Bool {
  figures = Figures {
    count: totals.workers,
    lines: totals.workers + @headers.size + @trailers.size,
    total: totals.wages,
  }

  are_lines(@headers, figures, ending, filled.headers)
    and are_lines(@trailers, figures, ending, filled.trailers)
}

spec fn are_lines(lines: [Line], figures: Figures, ending: LineEnding, bytes: [u8]) -> Bool {
  last = lines.last() else return bytes.size == 0
  end = bytes.size - ending.bytes.size
  start = end - width_of(last.parts)
  0 <= start <= end
    and are_lines(lines[..lines.size - 1], figures, ending, bytes[..start])
    and are_parts(last.parts, figures, bytes[start..end])
    and bytes[end..] == ending.bytes.bytes
}

spec fn are_parts(parts: [Part], figures: Figures, bytes: [u8]) -> Bool {
  last = parts.last() else return bytes.size == 0
  start = bytes.size - last.width()
  start >= 0 and are_parts(parts[..parts.size - 1], figures, bytes[..start]) and match last {
    :text(text) => bytes[start..] == text
    :slot(slot) => slot.shows(bytes[start..], match slot.quantity {
      :count => figures.count
      :lines => figures.lines
      :total => figures.total
    })
  }
}

// The columns' digits spell the whole number. All that's among them is any point, in its place and
// after a digit, and all that's before them is any spaces.
spec fn Slot.shows(self, columns: [u8], number: Int) -> Bool {
  point_at = if @point is none { @width } else { @width - 1 - @decimals }
  columns.size == @width
    and number_in(columns) == number
    and point_at > 0
    and every at in 0..@width {
      if at == point_at {
        columns[at] == @point?.byte
      } else {
        '0' <= columns[at] <= '9'
          or (@has_spaces and at < point_at - 1 and every k in 0..=at { columns[k] == ' ' })
      }
    }
}

spec fn line_count(bytes: [u8]) -> Int { bytes.count(byte => byte == '\n') }

spec fn width_of(parts: [Part]) -> Int { parts.sum(part => part.width()) }

pub spec fn size_of(lines: [Line], ending: LineEnding) -> Int {
  lines.sum(line => width_of(line.parts) + ending.bytes.size)
}

pub fn Part.width(self) -> Size {
  match self {
    :text(bytes) => bytes.size
    :slot(slot) => slot.width
  }
}

pub fn Line.width(self) -> Size { @parts.sum(part => part.width()) }

// Where the workers' lines start. No number can change it, so they can be written first.
pub fn Frame.header_size(self, ending: LineEnding) -> Size {
  claim result == size_of(@headers, ending)

  var size: Size = 0
  for line in @headers { size += line.width() + ending.bytes.size }
  size
}

// Writes the headers and trailers for workers' lines that come to `totals`.
pub fn Frame.fill(self, totals: Totals, ending: LineEnding) -> Filled {
  claim if succeeds { @gives(totals, ending, result) }

  // No value or number makes a line of its own, which the count of lines would then lack.
  claim if succeeds {
    line_count(result.headers) == @headers.size and line_count(result.trailers) == @trailers.size
  }

  // The headers fill the room that's left for them, so they leave no gap and cover no worker.
  claim if succeeds { result.headers.size == size_of(@headers, ending) }

  figures = Figures {
    count: totals.workers,
    lines: @headers.size + totals.workers + @trailers.size,
    total: totals.wages,
  }

  Filled {
    headers: fill_lines(@headers, figures, ending),
    trailers: fill_lines(@trailers, figures, ending),
  }
}

fn fill_lines(lines: [Line], figures: Figures, ending: LineEnding) -> List<u8> {
  claim if succeeds { are_lines(lines, figures, ending, result) }
  claim if succeeds {
    result.size == size_of(lines, ending) and line_count(result) == lines.size
  }

  var bytes = List<u8>()
  for line in lines {
    bytes.extend(line.fill(figures))
    bytes.extend(ending.bytes)
  }

  bytes
}

fn Line.fill(self, figures: Figures) -> List<u8> {
  claim if succeeds {
    are_parts(@parts, figures, result) and result.size == width_of(@parts) and not result.has('\n')
  }

  var bytes = List<u8>()
  for part in @parts {
    match part {
      :text(text) => bytes.extend(text)
      :slot(slot) => bytes.extend(slot.fill(figures.of(slot.quantity)))
    }
  }

  bytes
}

fn Slot.fill(self, number: i128) -> List<u8> {
  require number >= 0
  claim if succeeds { @shows(result, number) }

  var text = copy "{number}".bytes
  proof digits_spell(number)
  if @point is some(point) {
    text = padded(text, @decimals + 1, '0')
    proof point_adds_nothing(text, text.size - @decimals, point.byte)
    text.insert(text.size - @decimals, point.byte)
  }

  if text.size > @width { fail TooNarrow { slot: @written, number: text.utf8_lossy() } }
  padded(text, @width, if @has_spaces { ' ' } else { '0' })
}

fn padded(text: [u8], width: Size, fill: u8) -> List<u8> {
  claim if fill is '0' | ' ' { number_in(result) == number_in(text) } by {
    padding_adds_nothing(result, result.size - text.size)
  }

  List.filled(max(width - text.size, 0), fill) + text
}
