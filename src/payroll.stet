// Converts a whole payroll, a block at a time, and checks that it balances.
import io
import system
import ./blocks { Balance, Outcome }
import ./doubts { Doubtful }
import ./mapping { Mapping }
import ./records { adds_up, is_line_start, records_between }
import ./refusals { BadPayroll, WantedLines }
import ./rules
import ./shuffles
import ./totals { Totals }

// An open payroll. One core reads it in order by `reader`, and several read their shares of `file`.
pub data Payroll { path: Path, file: io.File, opened: io.Stat, reader: io.Reader }

pub fn open(path: Path) -> Payroll {
  file = io.open(path)
  opened = file.stat()
  reader = file.reader()
  Payroll { path, file, opened, reader }
}

// Fails if the payroll has been edited or replaced since it was opened, since what was read may
// then lack some workers. A pipe is read to its end, so it can't.
pub fn Payroll.check_unchanged(self) {
  if @opened.kind is :file and io.stat(@path) != @opened {
    fail BadPayroll { message: "it changed while the command was running" }
  }
}

// What the payroll has come to so far.
pub type Progress {
  wanted: WantedLines,
  line_count: Size = 0,
  passed_over: Size = 0,
  balance: Balance = Balance {},
  has_refusals: Bool = false,
}

// Passes the provider's lines to `write`. If this fails, what it has written must be thrown away.
pub fn convert(mapping: Mapping, edit input: io.Reader, write: fn([u8]) fails io.Error) -> Balance {
  require input.position() == 0, input.end == system.no_limit
  claim if succeeds { result.before == result.after and result.after.workers > 0 }

  // The totals are those of every record in the file.
  claim every contents: List<u8> {
    if succeeds and io.holds(input.name, contents) {
      adds_up(mapping, records_between(contents, 0, contents.size), Totals {}, result.after)
    }
  }

  // Nobody is paid without an account, and no decimal is sent that the examples didn't show.
  claim every contents: List<u8> {
    if succeeds and io.holds(input.name, contents) {
      rules.are_followed(mapping, records_between(contents, 0, contents.size))
    }
  }

  program = shuffles.compile(mapping)
  var progress = Progress.new(mapping), output = List<u8>()
  loop {
    invariant input.name == old input.name and input.end == system.no_limit
    invariant every contents: List<u8> {
      if io.holds(input.name, contents) { progress.has_read(mapping, contents, input.position()) }
    }

    at = input.position()
    size = whole_lines(edit input, blocks.size_to_write(mapping)) else break
    block = input.buffered()[..size]
    var outcome = Outcome {}
    output.clear()
    outcome.convert(mapping, program, block, at == 0, edit output)
    spec earlier = progress
    progress.add(mapping, outcome)
    prove every contents: List<u8> {
      if io.holds(input.name, contents) { progress.has_read(mapping, contents, at + size) }
    } by {
      prove block == contents[at..at + size]
      prove earlier.has_read(mapping, contents, at)
      records.parts_join(contents, 0, at, at + size)
    }

    input.skip(size)
    write(output)
  }

  progress.finish(mapping, input.size() else input.position())
}

spec fn Progress.has_read(self, mapping: Mapping, payroll: [u8], end: Int) -> Bool {
  taken = records_between(payroll, 0, end)
  end <= payroll.size
    and is_line_start(payroll, end)
    and (@has_refusals
      or (adds_up(mapping, taken, Totals {}, @balance.before)
        and rules.are_followed(mapping, taken)))
}

pub fn Progress.new(mapping: Mapping) -> Progress { Progress { wanted: WantedLines.new(mapping) } }

// The plain code looks at each line that was refused, since it can say what's wrong.
pub fn Progress.add(edit self, mapping: Mapping, take outcome: Outcome) {
  claim if succeeds {
    @has_refusals == (old @has_refusals or not outcome.refusals.is_empty())
      and @balance.before.workers == old @balance.before.workers + outcome.balance.before.workers
      and @balance.before.wages == old @balance.before.wages + outcome.balance.before.wages
  }

  outcome.refusals.sort_by(refusal => refusal.index)
  for refusal in outcome.refusals {
    @wanted.add(mapping, refusal.record, @line_count + refusal.index + 1)
  }

  if not outcome.refusals.is_empty() { @has_refusals = true }
  @line_count += outcome.line_count
  @passed_over += outcome.passed_over
  @balance.before = @balance.before.plus(outcome.balance.before)
  @balance.after = @balance.after.plus(outcome.balance.after)
}

pub fn unbalanced() -> BadPayroll {
  BadPayroll { message: "the converted payroll doesn't balance, which is a bug in this command" }
}

// Audits a payroll of `size` bytes. A record that was dropped or repeated on its way in would
// change both sides of the balance alike, so the workers also have to account for that size.
pub fn Progress.finish(self, mapping: Mapping, size: Size) -> Balance {
  claim if succeeds {
    result == @balance and result.before == result.after and not @has_refusals
  }

  claim if succeeds {
    result.after.workers > 0 and result.after.workers * mapping.source_width + @passed_over == size
  }

  found = @wanted.doubts(mapping)
  if not found.is_empty() { fail Doubtful { doubts: found } }
  if @has_refusals or @balance.before != @balance.after { fail unbalanced() }
  if @balance.before.workers * mapping.source_width + @passed_over != size { fail unbalanced() }
  if @balance.before.workers == 0 { fail BadPayroll { message: "it has no records" } }
  @balance
}

// Reads at least one line, and returns the size of the whole lines among about `most` buffered
// bytes.
fn whole_lines(edit input: io.Reader, most: Size) -> Size? {
  require input.end == system.no_limit
  claim input.position() == old input.position()
    and input.name == old input.name
    and input.end == old input.end
  claim every contents: List<u8> {
    if succeeds and io.holds(input.name, contents) and input.position() <= contents.size {
      rest = contents[input.position()..]
      if result is some(size) {
        0 < size <= input.buffered().size
          and input.buffered().is_prefix_of(rest)
          and is_line_start(rest, size)
      } else {
        rest.size == 0
      }
    }
  }

  var seen: Size = 0
  while input.fill(seen + 1) > seen {
    invariant seen <= input.buffered().size

    unseen = input.buffered()[seen..].first_items(most)
    if unseen.find_last('\n') is some(last) { return seen + last + 1 }
    seen += unseen.size
  }

  if seen > 0 { seen } else { none }
}
