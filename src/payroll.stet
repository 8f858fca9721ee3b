// Converts a whole payroll, a block at a time, and checks that it balances.
import io
import ./doubts { Doubt, Doubtful }
import ./mapping { LineEnding, Mapping }
import ./shuffles { Program }
import ./totals { Totals }
import ./values

// This is small enough that a block is still in the cache when it's added up and written.
const block_size = 128 * 1024

pub data BadPayroll { message: Text }

pub data Balance { before: Totals = Totals {}, after: Totals = Totals {} }

// A record that the examples don't cover, and how many columns its doubtful value needs.
type Uncovered { line: Size, record: List<u8>, needed: Size }

// For one move, the two records that would settle all the rest if they were examples.
type Gaps { longest: Uncovered? = none, short: Uncovered? = none }

// Passes the provider's lines to `write`. If this fails, what it has written must be thrown away.
pub fn convert(mapping: Mapping, edit input: io.Reader, write: fn([u8]) fails io.Error) -> Balance {
  claim if succeeds { result.before == result.after }

  program = shuffles.compile(mapping)
  var block = List.filled(block_size + mapping.line_size() + shuffles.slack, u8(0))
  var balance = Balance {}, gaps = List.filled(mapping.moves.size, Gaps {}), line: Size = 0

  // The plain code takes the first line, which may have a byte-order mark, and then each one that
  // the shuffles stop at, since it can say what's wrong.
  while input.read_line() is some(record) {
    line += 1
    if not record.is_empty() and is_covered(mapping, record, line, edit gaps) {
      converted = mapping.rearrange(record) catch _ { panic("a covered record fits") }
      balance.add(mapping, concat([record, "\n"]), :lf, converted)
      write(converted)
    }

    line += shuffle_lines(mapping, program, edit input, edit block, edit balance, write)
  }

  found = questions(mapping, gaps)
  if not found.is_empty() { fail Doubtful { doubts: found } }
  if balance.before != balance.after {
    fail BadPayroll {
      message: "the converted payroll doesn't balance, which is a bug in this command",
    }
  }

  balance
}

// Converts lines until the shuffles stop, and returns how many.
fn shuffle_lines(
  mapping: Mapping,
  program: Program,
  edit input: io.Reader,
  edit block: [u8],
  edit balance: Balance,
  write: fn([u8]) fails io.Error,
) -> Size {
  width = mapping.source_width
  var total: Size = 0
  while input.fill(width + 2 + shuffles.slack) > width {
    source = input.buffered()
    ending: LineEnding = if source[width] == '\r' { :crlf } else { :lf }
    count = program.run(source, ending, edit block)
    if count == 0 { break }

    used = count * (width + ending.bytes.size)
    converted = block[..count * mapping.line_size()]
    balance.add(mapping, source[..used], ending, converted)
    write(converted)
    input.skip(used)
    total += count
  }

  total
}

fn Balance.add(edit self, mapping: Mapping, source: [u8], ending: LineEnding, converted: [u8]) {
  wage = mapping.wage()
  @before.add(source, mapping.source_width + ending.bytes.size, wage.field.at, wage.field.width)
  @after.add(converted, mapping.line_size(), wage.at, wage.width)
}

// Notes in `gaps` what another example could settle, and fails for what none could.
fn is_covered(mapping: Mapping, record: [u8], line: Size, edit gaps: [Gaps]) -> Bool {
  if values.record_complaint(record, mapping.source_width) is some(complaint) {
    fail bad_line(line, complaint)
  }

  var fits = true
  for index, move in mapping.moves {
    cell = move.field.cell(record)
    _ = move.span_in(cell) catch misfit {
      fits = false
      edit gap = gaps[index]
      match misfit {
        :unreadable => fail bad_line(line, values.complaint(move.field, cell))
        :too_long(needed) if move.field.kind is not :text and needed > mapping.room(index) => {
          fail bad_line(
            line,
            "{move.field.name} needs {needed} columns, but the provider has room for only {mapping.room(index)}",
          )
        }
        :too_long(needed) => if needed > (gap.longest?.needed else 0) {
          gap.longest = Uncovered { line, record, needed }
        }
        :too_short(needed) => if gap.short is none {
          gap.short = Uncovered { line, record, needed }
        }
      }
    }
  }

  fits
}

fn bad_line(line: Size, message: Str) -> BadPayroll {
  BadPayroll { message: "line {line}: {message}" }
}

fn questions(mapping: Mapping, gaps: [Gaps]) -> List<Doubt> {
  var found = List<Doubt>()
  for index, move in mapping.moves {
    name = move.field.name
    if gaps[index].longest is some(long) {
      found.push(
        long.doubt(
          name,
          "no example needs more than {move.width} columns, but the payroll needs {long.needed}",
        )
      )
    }

    if gaps[index].short is some(short) {
      found.push(short.doubt(name, "no example shows how a short one is padded"))
    }
  }

  found
}

fn Uncovered.doubt(self, field: Str, reason: Str) -> Doubt {
  Doubt {
    field,
    question: "{reason}. Give payroll line {@line} as an example: {values.quoted(@record)}",
  }
}
