// The headers and trailers that go around the workers' lines, and the numbers in them.
import ./layout { Decimals, Point, Width }
import ./mapping { LineEnding }
import ./totals { Totals }

pub type Quantity = count | lines | total

// The columns that a number goes in.
pub data Slot {
  written: Text,  // As the clerk wrote it, with its braces.
  quantity: Quantity,
  width: Width,
  has_spaces: Bool = false,  // Otherwise it's padded with zeros.
  point: Point? = none,
  decimals: Decimals = 0,  // How many digits follow the point.
}

pub type Part = text(List<u8>) | slot(Slot)

pub data Line { parts: List<Part> }

// Without a control file, it's empty.
pub data Frame { headers: List<Line> = [], trailers: List<Line> = [] }

// A frame's bytes as they're saved, with their line endings.
pub data Filled { headers: List<u8>, trailers: List<u8> }

pub data TooNarrow { slot: Text, number: Text }

// What the slots are to say of a file.
data Figures { count: i128, lines: i128, total: i128 }

fn Figures.of(self, quantity: Quantity) -> i128 {
  match quantity {
    :count => @count
    :lines => @lines
    :total => @total
  }
}

pub fn Part.width(self) -> Size {
  match self {
    :text(bytes) => bytes.size
    :slot(slot) => slot.width
  }
}

pub fn Line.width(self) -> Size { @parts.sum(part => part.width()) }

// Where the workers' lines start. No number can change it, so they can be written first.
pub fn Frame.header_size(self, ending: LineEnding) -> Size {
  @headers.sum(line => line.width() + ending.bytes.size)
}

// Writes the headers and trailers for workers' lines that come to `totals`.
pub fn Frame.fill(self, totals: Totals, ending: LineEnding) -> Filled {
  figures = Figures {
    count: totals.workers,
    lines: @headers.size + totals.workers + @trailers.size,
    total: totals.wages,
  }

  Filled {
    headers: fill_lines(@headers, figures, ending),
    trailers: fill_lines(@trailers, figures, ending),
  }
}

fn fill_lines(lines: [Line], figures: Figures, ending: LineEnding) -> List<u8> {
  var bytes = List<u8>()
  for line in lines {
    bytes.extend(line.fill(figures))
    bytes.extend(ending.bytes)
  }

  bytes
}

fn Line.fill(self, figures: Figures) -> List<u8> {
  var bytes = List<u8>()
  for part in @parts {
    match part {
      :text(text) => bytes.extend(text)
      :slot(slot) => bytes.extend(slot.fill(figures.of(slot.quantity)))
    }
  }

  bytes
}

fn Slot.fill(self, number: i128) -> List<u8> {
  require number >= 0

  var text = copy "{number}".bytes
  if @point is some(point) {
    text = padded(text, @decimals + 1, '0')
    text.insert(text.size - @decimals, point.byte)
  }

  if text.size > @width { fail TooNarrow { slot: @written, number: text.utf8_lossy() } }
  padded(text, @width, if @has_spaces { ' ' } else { '0' })
}

fn padded(text: [u8], width: Size, fill: u8) -> List<u8> {
  List.filled(max(width - text.size, 0), fill) + text
}
