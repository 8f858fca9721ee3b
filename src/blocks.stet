// Converts a block of whole lines, which needs nothing from the rest of the payroll.
import ./mapping { LineEnding, Mapping }
import ./records { adds_up, are_lines, are_records, records_in }
import ./rules
import ./scanning { reach }
import ./shuffles { Program }
import ./survey { Lines, Survey }
import ./totals { Totals }

pub data Balance { before: Totals = Totals {}, after: Totals = Totals {} }

// A line that wasn't converted. `index` counts the outcome's lines from 0.
pub data Refusal { index: Size, record: List<u8> }

// What some blocks in a row came to. The refusals are in no particular order.
pub data Outcome {
  line_count: Size = 0,
  passed_over: Size = 0,  // The bytes that are in no record: line endings and a byte-order mark.
  balance: Balance = Balance {},
  refusals: List<Refusal> = [],
}

// Whether an outcome and its output have grown by just `taken`, unless a line has been refused.
pub spec fn Outcome.has_taken(
  self,
  earlier: Outcome,
  mapping: Mapping,
  taken: [[u8]],
  had: [u8],
  output: [u8],
) -> Bool {
  had.is_prefix_of(output)
    and if @refusals.is_empty() {
      earlier.refusals.is_empty()
        and adds_up(mapping, taken, earlier.balance.before, @balance.before)
        and are_lines(mapping, taken, output[had.size..])
        and rules.are_followed(mapping, taken)
    }
}

pub proof fn takings_join(
  mapping: Mapping,
  a: Outcome,
  b: Outcome,
  c: Outcome,
  first: [[u8]],
  second: [[u8]],
  x: [u8],
  y: [u8],
  z: [u8],
) {
  require b.has_taken(a, mapping, first, x, y), c.has_taken(b, mapping, second, y, z)
  claim c.has_taken(a, mapping, first + second, x, z)

  if c.refusals.is_empty() {
    records.lines_join(mapping, first, y[x.size..], second, z[y.size..])
  }
}

// How much of the source to convert before writing, so that neither side is much over 256 KB.
pub fn size_to_write(mapping: Mapping) -> Size {
  stride = mapping.source_width + 1
  (256 * 1024).ceil_div(max(stride, mapping.line_size())) * stride
}

// Returns an empty list that has room for what that much comes to.
pub fn new_output(mapping: Mapping) -> List<u8> {
  most_lines = size_to_write(mapping) / (mapping.source_width + 1)
  var output = List<u8>()
  output.reserve(most_lines * mapping.line_size() + reach)
  output
}

// Adds the provider's lines to `output`. If any line is refused, neither they nor the balance mean
// anything. The payroll's first block may start with a byte-order mark.
pub fn Outcome.convert(
  edit self,
  mapping: Mapping,
  program: Program,
  block: [u8],
  is_first: Bool,
  edit output: List<u8>,
) {
  proved require program.mapping == mapping

  spec taken = records_in(if is_first { records.without_mark(block) } else { block })
  claim @has_taken(old self, mapping, taken, old output, output)

  text = if is_first { block.strip_prefix("\u{feff}") else block } else { block }
  @passed_over += block.size - text.size
  @convert_lines(mapping, program, text, edit output)
}

fn Outcome.convert_lines(
  edit self,
  mapping: Mapping,
  program: Program,
  block: [u8],
  edit output: List<u8>,
) {
  proved require program.mapping == mapping

  claim @has_taken(old self, mapping, records_in(block), old output, output)

  var survey = Survey.new(mapping.source_width), at: Size = 0
  spec var taken: [[u8]] = []
  while at < block.size {
    invariant if @refusals.is_empty() { taken + records_in(block[at..]) == records_in(block) }

    spec (earlier, had, rest) = (self, output, block[at..])
    size = @convert_batch(mapping, program, block[at..], edit survey, edit output)
    spec batch = records_in(rest[..size])
    proof takings_join(mapping, old self, earlier, self, taken, batch, old output, had, output)
    proof records.records_split(rest, size)
    spec taken = taken + batch
    at += size
  }
}

// Converts the first lines of `text`, and returns their size.
fn Outcome.convert_batch(
  edit self,
  mapping: Mapping,
  program: Program,
  text: [u8],
  edit survey: Survey,
  edit output: List<u8>,
) -> Size {
  proved require program.mapping == mapping
  claim result <= text.size and records.is_line_start(text, result)
  claim @has_taken(old self, mapping, records_in(text[..result]), old output, output)

  width = mapping.source_width
  ending: LineEnding = if text.get(width) == '\r' { :crlf } else { :lf }
  stride = width + ending.bytes.size
  count = min(program.batch_size, max(text.size - reach, 0) / stride)
  if count > 0 {
    lines = Lines { bytes: text, stride, count }
    survey.measure(lines)
    if survey.has_records(width, ending) {
      first = @line_count
      @shuffle(mapping, program, lines, survey, edit output, row => first + row)
      @line_count += count
      @passed_over += count * ending.bytes.size
      return count * stride
    }
  }

  (gathered, indexes, size) = @gather(text, width, program.batch_size)
  if indexes.is_empty() { return size }

  lines = Lines { bytes: gathered, stride: width + 1, count: indexes.size }
  survey.measure(lines)
  @shuffle(mapping, program, lines, survey, edit output, row => indexes[row])
  size
}

// Copies up to `most` records into lines that all end with LF, and returns them with their indexes
// and how much of the block they took. This is for mixed endings, empty or broken lines, and the
// end of the block.
fn Outcome.gather(edit self, block: [u8], width: Size, most: Size) -> (List<u8>, List<Size>, Size) {
  require width > 0
  claim result.2 <= block.size
    and records.is_line_start(block, result.2)
    and @balance == old @balance
  claim are_records(result.0, width + 1, width, result.1.size)
  claim if @refusals.is_empty() {
    (old @refusals).is_empty()
      and records_in(result.0[..result.1.size * (width + 1)]) == records_in(block[..result.2])
  }

  var gathered = List<u8>(), indexes = List<Size>(), at: Size = 0
  while at < block.size and indexes.size < most {
    invariant at <= block.size and records.is_line_start(block, at) and @balance == old @balance
    invariant if @refusals.is_empty() {
      (old @refusals).is_empty() and records_in(gathered) == records_in(block[..at])
    }

    (record, size) = first_line(block[at..])
    proof records.records_split(block[..at + size], at)
    index = @line_count
    @line_count += 1
    @passed_over += size - record.size
    at += size
    if record.size == width and record.all(byte => byte >= ' ') {
      proof records.one_more_record(gathered, record, indexes.size)
      gathered.extend(record)
      gathered.push('\n')
      indexes.push(index)
    } else if not record.is_empty() {
      // A broken line stops the whole conversion, so the rest of the block doesn't matter.
      @refusals.push(Refusal { index, record })
      at = block.size
    }
  }

  gathered.grow_by(reach, 0)
  (gathered, indexes, at)
}

// The first line without its ending, and its size with it.
fn first_line(text: [u8]) -> ([u8], Size) {
  require not text.is_empty()
  claim 0 < result.1 <= text.size and records.is_line_start(text, result.1)
  claim records_in(text[..result.1]) == if result.0.is_empty() { [] } else { [result.0] }

  end = text.find('\n') else return (text, text.size)
  (text[..end].strip_suffix("\r") else text[..end], end + 1)
}

// Converts some records, and adds up both sides while they're still in the cache.
fn Outcome.shuffle(
  edit self,
  mapping: Mapping,
  program: Program,
  lines: Lines,
  survey: Survey,
  edit output: List<u8>,
  index_of: fn(Size) -> Size,
) {
  proved require program.mapping == mapping
  proved require mapping.source_width < lines.stride and survey.bounds(lines, lines.stride)
  proved require are_records(lines.bytes, lines.stride, mapping.source_width, lines.count)

  spec taken = records_in(lines.bytes[..lines.count * lines.stride])
  claim @has_taken(old self, mapping, taken, old output, output)

  start = output.size
  refused = program.run(lines, survey, edit output) + rules.broken_rows(mapping, lines, survey)
  for row in refused {
    record = lines.bytes[row * lines.stride..][..mapping.source_width]
    @refusals.push(Refusal { index: index_of(row), record })
  }

  if not @refusals.is_empty() { return }

  wage = mapping.wage()
  proof records.rows_are_records(
    lines.bytes,
    lines.stride,
    mapping.source_width,
    lines.count,
    0,
    wage.field.at,
    wage.field.width,
  )
  proof rules.rows_follow_them(mapping, lines, taken)
  source = lines.bytes[..lines.count * lines.stride]
  @balance.before.add(source, lines.stride, wage.field.at, wage.field.width)
  @balance.after.add(output[start..], mapping.line_size(), wage.at, wage.width)
}
