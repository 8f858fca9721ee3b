// Opens a payroll, and reads and converts it on one core, a block at a time.
import io
import system
import ./audit { Progress }
import ./blocks { Balance, Outcome }
import ./mapping { Mapping }
import ./records { adds_up, is_line_start, records_between }
import ./refusals { BadPayroll }
import ./rules
import ./shuffles
import ./totals { Totals }

// An open payroll. One core reads it in order by `reader`, and several read their shares of `file`.
pub data Payroll { path: Path, file: io.File, opened: io.Stat, reader: io.Reader }

pub fn open(path: Path) -> Payroll {
  file = io.open(path)
  opened = file.stat()
  reader = file.reader()
  Payroll { path, file, opened, reader }
}

// Fails if the payroll has been edited or replaced since it was opened, since what was read may
// then lack some workers. A pipe is read to its end, so it can't.
pub fn Payroll.check_unchanged(self) {
  if @opened.kind is :file and io.stat(@path) != @opened {
    fail BadPayroll { message: "it changed while the command was running" }
  }
}

// Passes the provider's lines to `write`. If this fails, what it has written must be thrown away.
pub fn convert(mapping: Mapping, edit input: io.Reader, write: fn([u8]) fails io.Error) -> Balance {
  require input.position() == 0, input.end == system.no_limit
  claim if succeeds { result.before == result.after and result.after.workers > 0 }

  // The totals are those of every record in the file.
  claim every contents: List<u8> {
    if succeeds and io.holds(input.name, contents) {
      adds_up(mapping, records_between(contents, 0, contents.size), Totals {}, result.after)
    }
  }

  // Nobody is paid without an account, and no decimal is sent that the examples didn't show.
  claim every contents: List<u8> {
    if succeeds and io.holds(input.name, contents) {
      rules.are_followed(mapping, records_between(contents, 0, contents.size))
    }
  }

  program = shuffles.compile(mapping)
  var progress = Progress.new(mapping), output = List<u8>()
  loop {
    invariant input.name == old input.name and input.end == system.no_limit
    invariant every contents: List<u8> {
      if io.holds(input.name, contents) { progress.has_read(mapping, contents, input.position()) }
    }

    at = input.position()
    size = buffer_lines(edit input, blocks.size_to_write(mapping)) else break
    block = input.buffered()[..size]
    var outcome = Outcome {}
    output.clear()
    outcome.convert(mapping, program, block, at == 0, edit output)
    spec earlier = progress
    progress.add(mapping, outcome)
    prove every contents: List<u8> {
      if io.holds(input.name, contents) { progress.has_read(mapping, contents, at + size) }
    } by {
      prove block == contents[at..at + size]
      prove earlier.has_read(mapping, contents, at)
      records.parts_join(contents, 0, at, at + size)
    }

    input.skip(size)
    write(output)
  }

  progress.finish(mapping, input.size() else input.position())
}

// Reads at least one line, and returns the size of the whole lines among about `most` buffered
// bytes.
fn buffer_lines(edit input: io.Reader, most: Size) -> Size? {
  require input.end == system.no_limit
  claim input.position() == old input.position()
    and input.name == old input.name
    and input.end == old input.end
  claim every contents: List<u8> {
    if succeeds and io.holds(input.name, contents) and input.position() <= contents.size {
      rest = contents[input.position()..]
      if result is some(size) {
        0 < size <= input.buffered().size
          and input.buffered().is_prefix_of(rest)
          and is_line_start(rest, size)
      } else {
        rest.size == 0
      }
    }
  }

  var seen: Size = 0
  while input.fill(seen + 1) > seen {
    invariant seen <= input.buffered().size

    unseen = input.buffered()[seen..].first_items(most)
    if unseen.find_last('\n') is some(last) { return seen + last + 1 }
    seen += unseen.size
  }

  if seen > 0 { seen } else { none }
}
