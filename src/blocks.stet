// Converts a block of whole lines, which needs nothing from the rest of the payroll.
import ./mapping { LineEnding, Mapping }
import ./scanning { reach }
import ./shuffles { Program }
import ./survey { Lines, Survey }
import ./totals { Totals }

pub data Balance { before: Totals = Totals {}, after: Totals = Totals {} }

// A line that wasn't converted. `index` counts the outcome's lines from 0.
pub data Refusal { index: Size, record: List<u8> }

// What some blocks in a row came to. The refusals are in no particular order.
pub data Outcome {
  line_count: Size = 0,
  passed_over: Size = 0,  // The bytes that are in no record: line endings and a byte-order mark.
  balance: Balance = Balance {},
  refusals: List<Refusal> = [],
}

// How much of the source to convert before writing, so that neither side is much over 256 KB.
pub fn size_to_write(mapping: Mapping) -> Size {
  stride = mapping.source_width + 1
  (256 * 1024).ceil_div(max(stride, mapping.line_size())) * stride
}

// Returns an empty list that has room for what that much comes to.
pub fn new_output(mapping: Mapping) -> List<u8> {
  most_lines = size_to_write(mapping) / (mapping.source_width + 1)
  var output = List<u8>()
  output.reserve(most_lines * mapping.line_size() + reach)
  output
}

// Adds the provider's lines to `output`. If any line is refused, neither they nor the balance mean
// anything. The payroll's first block may start with a byte-order mark.
pub fn Outcome.convert(
  edit self,
  mapping: Mapping,
  program: Program,
  block: [u8],
  is_first: Bool,
  edit output: List<u8>,
) {
  proved require program.mapping == mapping

  text = if is_first { block.strip_prefix("\u{feff}") else block } else { block }
  @passed_over += block.size - text.size
  @convert_lines(mapping, program, text, edit output)
}

fn Outcome.convert_lines(
  edit self,
  mapping: Mapping,
  program: Program,
  block: [u8],
  edit output: List<u8>,
) {
  proved require program.mapping == mapping

  width = mapping.source_width
  var survey = Survey.new(width), at: Size = 0
  while at < block.size {
    ending: LineEnding = if block.get(at + width) == '\r' { :crlf } else { :lf }
    stride = width + ending.bytes.size
    count = min(program.batch_size, max(block.size - at - reach, 0) / stride)
    if count > 0 {
      lines = Lines { bytes: block[at..], stride, count }
      survey.measure(lines)
      if survey.has_records(width, ending) {
        first = @line_count
        @shuffle(mapping, program, lines, survey, edit output, row => first + row)
        @line_count += count
        @passed_over += count * ending.bytes.size
        at += count * stride
        continue
      }
    }

    (records, indexes) = @gather(block, edit at, width, program.batch_size)
    if indexes.is_empty() { continue }

    lines = Lines { bytes: records, stride: width + 1, count: indexes.size }
    survey.measure(lines)
    @shuffle(mapping, program, lines, survey, edit output, row => indexes[row])
  }
}

// Copies up to `most` records into lines that all end with LF, and returns them with their indexes.
// This is for mixed endings, empty or broken lines, and the end of the block.
fn Outcome.gather(
  edit self,
  block: [u8],
  edit at: Size,
  width: Size,
  most: Size,
) -> (List<u8>, List<Size>) {
  var records = List<u8>(), indexes = List<Size>()
  while at < block.size and indexes.size < most {
    (line, rest) = block[at..].cut('\n')
    record = if rest is none { line } else { line.strip_suffix("\r") else line }
    index = @line_count
    @line_count += 1
    @passed_over += line.size - record.size + Int(rest is not none)
    at = block.size - (rest?.size else 0)
    if record.size == width and record.all(byte => byte >= ' ') {
      records.extend(record)
      records.push('\n')
      indexes.push(index)
    } else if not record.is_empty() {
      // A broken line stops the whole conversion, so the rest of the block doesn't matter.
      @refusals.push(Refusal { index, record })
      at = block.size
    }
  }

  records.grow_by(reach, 0)
  (records, indexes)
}

// Converts some records, and adds up both sides while they're still in the cache.
fn Outcome.shuffle(
  edit self,
  mapping: Mapping,
  program: Program,
  lines: Lines,
  survey: Survey,
  edit output: List<u8>,
  index_of: fn(Size) -> Size,
) {
  proved require program.mapping == mapping
  proved require mapping.source_width < lines.stride and survey.bounds(lines, lines.stride)

  start = output.size
  for row in program.run(lines, survey, edit output) {
    record = lines.bytes[row * lines.stride..][..mapping.source_width]
    @refusals.push(Refusal { index: index_of(row), record })
  }

  if not @refusals.is_empty() { return }

  wage = mapping.wage()
  source = lines.bytes[..lines.count * lines.stride]
  @balance.before.add(source, lines.stride, wage.field.at, wage.field.width)
  @balance.after.add(output[start..], mapping.line_size(), wage.at, wage.width)
}
