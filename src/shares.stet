// Converts a large file on several cores. Each core reads and converts a share of the file in
// buffers of its own, waits for its turn to learn where the result goes, and writes it there. One
// more core keeps the disk busy, so that the last sync has little to wait for.
import cores
import io
import tasks
import ./audit { Progress }
import ./blocks { Balance, Outcome }
import ./mapping { Mapping }
import ./records { is_line_start, records_between }
import ./refusals { BadPayroll }
import ./shuffles { Program }

pub data Division {
  size: Size,  // How much of the file to convert.
  cores: Size,  // How many convert.
  share_size: Size,  // How much of the source a core takes at once.
  read_size: Size = 66 * 1024,  // How much of that it reads at a time.
  sync_size: Size = 4 << 20,  // How much output is worth a sync.
  looks: Size = 10_000,  // A turn comes sooner than a core can wake, so it looks before it sleeps.
} where 1 <= cores < 256, share_size > 0, read_size > 0, sync_size > 0

// The system makes one write to a file at a time, so any more cores would only wait.
const most_cores = 3

// Returns none if a file of `size` bytes is better left to one core.
pub fn divide(mapping: Mapping, size: Size) -> Division? {
  share_size = blocks.size_to_write(mapping)
  if size <= 4 * share_size or cores.count() == 1 { return none }

  Division { size, cores: min(cores.count(), most_cores), share_size }
}

// Shares are numbered from 0, and are dealt and then added in that order.
type Ledger {
  progress: Progress,
  share_count: Size,
  sync_size: Size,
  dealt: Size = 0,
  added: Size = 0,
  output_size: Size = 0,
  unsynced: Size = 0,
}

locked port Shared = Ledger { deal, is_next, add, is_sync_due, start_sync, so_far }

const turn_passed = tasks.Notify.new()
const sync_due = tasks.Notify.new()

// Writes the workers' lines to `out`, from `start` on.
pub fn convert(
  mapping: Mapping,
  file: io.File,
  division: Division,
  out: io.File,
  start: Size,
) -> Balance {
  claim if succeeds { result.before == result.after and result.after.workers > 0 }
  claim if succeeds {
    any Progress.finish(_, _, audited_size) returned audited {
      audited_size == division.size and audited == result
    }
  }

  program = shuffles.compile(mapping)
  ledger = Ledger {
    progress: Progress.new(mapping),
    share_count: division.size.ceil_div(division.share_size),
    sync_size: division.sync_size,
    output_size: start,
  }

  with Shared = take ledger {
    cores.each(division.cores + 1, core => {
      if core < division.cores {
        convert_shares(mapping, program, file, division, out)
      } else {
        keep_syncing(out)
      }
    })

    balance = Shared.so_far().finish(mapping, division.size)

    // The balance was read before the shares had their places, so it can't show an overlap or a
    // gap.
    if out.size() != start + balance.after.workers * mapping.line_size() { fail audit.unbalanced() }

    balance
  }
}

fn convert_shares(
  mapping: Mapping,
  program: Program,
  file: io.File,
  division: Division,
  out: io.File,
) {
  proved require program.mapping == mapping

  // Each share is written where the ledger has made room for it.
  claim before io.File.write_at(_, at, lines) {
    last Shared.add(_, _, _, room) returned place and at == place and lines.size == room
  }

  var buffer = List.filled(division.read_size, u8(0)), output = blocks.new_output(mapping)
  while Shared.deal() is some(share) {
    outcome = convert_share(
      mapping,
      program,
      file,
      division.size,
      division.share_size,
      share,
      edit buffer,
      edit output,
    )
    if not wait_for_turn(share, division.looks) { fail file.error(:canceled) }
    out.write_at(Shared.add(mapping, share, outcome, output.size), output)
  }
}

// Returns false if another core has failed.
fn wait_for_turn(share: Size, looks: Size) -> Bool {
  for _ in 0..looks {
    if Shared.is_next(share) { return true }
  }

  turn_passed.wait_until(() => Shared.is_next(share))
}

fn keep_syncing(out: io.File) {
  while sync_due.wait_until(() => Shared.is_sync_due()) and Shared.start_sync() {
    if Disk.sync(out.handle, false) is :failed(reason) { fail out.error(reason) }
  }
}

fn Ledger.deal(edit self) -> Size? {
  claim if result is some(share) {
    share == old @dealt and @dealt == share + 1
  } else {
    @dealt == @share_count
  }

  if @dealt == @share_count { return none }
  @dealt += 1
  @dealt - 1
}

fn Ledger.is_next(self, share: Size) -> Bool { @added == share }

// Adds the next share, which came to `size` bytes, and returns where in the output they go.
fn Ledger.add(edit self, mapping: Mapping, share: Size, take outcome: Outcome, size: Size) -> Size
    fails BadPayroll {
  // The shares' places follow one another, in order, so none is written over another.
  claim if succeeds { share == old @added and @added == share + 1 }
  claim if succeeds { result == old @output_size and @output_size == result + size }

  if share != @added { fail audit.unbalanced() }
  @progress.add(mapping, outcome)
  @added += 1
  @output_size += size
  @unsynced += size
  turn_passed.wake_all()
  if @is_sync_due() { sync_due.wake_all() }
  @output_size - size
}

fn Ledger.is_sync_due(self) -> Bool { @unsynced >= @sync_size or @added == @share_count }

// Returns false for the last sync, which is the save's to make.
fn Ledger.start_sync(edit self) -> Bool {
  @unsynced = 0
  @added < @share_count
}

fn Ledger.so_far(self) -> Progress { @progress }

// The first place from `at` on where a line starts, or the payroll's end.
spec fn next_line(payroll: [u8], at: Int) -> Int {
  decreases payroll.size - at
  claim 0 <= result <= payroll.size
    and result >= min(at, payroll.size)
    and is_line_start(payroll, result)
  claim every i in max(at, 0)..result { not is_line_start(payroll, i) }

  if at >= payroll.size { return payroll.size }
  if at >= 0 and is_line_start(payroll, at) { at } else { next_line(payroll, at + 1) }
}

// A share has the records whose lines start in it.
spec fn share_of(payroll: [u8], share_size: Int, share: Int) -> [[u8]] {
  records_between(
    payroll,
    next_line(payroll, share * share_size),
    next_line(payroll, (share + 1) * share_size),
  )
}

spec fn first_shares(payroll: [u8], share_size: Int, count: Int) -> [[u8]] {
  if count <= 0 { return [] }
  first_shares(payroll, share_size, count - 1) + share_of(payroll, share_size, count - 1)
}

// Between them, the shares have each of the payroll's records once, in order.
pub proof fn shares_cover_the_payroll(payroll: [u8], share_size: Int) {
  require share_size > 0
  claim first_shares(payroll, share_size, payroll.size.ceil_div(share_size))
    == records_between(payroll, 0, payroll.size)

  shares_join(payroll, share_size, payroll.size.ceil_div(share_size))
}

proof fn shares_join(payroll: [u8], share_size: Int, count: Int) {
  require share_size > 0, count >= 0
  claim first_shares(payroll, share_size, count)
    == records_between(payroll, 0, next_line(payroll, count * share_size))

  if count > 0 {
    shares_join(payroll, share_size, count - 1)
    records.parts_join(
      payroll,
      0,
      next_line(payroll, (count - 1) * share_size),
      next_line(payroll, count * share_size),
    )
  }
}

// Puts a share's lines in `output`, in place of what it had.
fn convert_share(
  mapping: Mapping,
  program: Program,
  file: io.File,
  size: Size,
  share_size: Size,
  share: Size,
  edit buffer: List<u8>,
  edit output: List<u8>,
) -> Outcome {
  require share * share_size < size
  proved require program.mapping == mapping
  claim never uses files except [files.read]
  claim every contents: List<u8> {
    if succeeds and contents.size == size and io.holds(file.name, contents) {
      result.has_taken(Outcome {}, mapping, share_of(contents, share_size, share), [], output)
    }
  }

  start = share * share_size
  end = min(start + share_size, size)
  var outcome = Outcome {}, at = line_start(file, start, end, edit buffer)
  output.clear()
  if at == end { return outcome }

  spec first = at
  while at < end {
    invariant first <= at <= size
    invariant every contents: List<u8> {
      if contents.size == size and io.holds(file.name, contents) {
        first == next_line(contents, start)
          and is_line_start(contents, at)
          and at <= next_line(contents, end)
          and outcome.has_taken(
            Outcome {},
            mapping,
            records_between(contents, first, at),
            [],
            output,
          )
      }
    }

    used = read_lines(file, size, at, end, edit buffer)
    spec (earlier, had) = (outcome, output)
    outcome.convert(mapping, program, buffer[..used], at == 0, edit output)
    prove every contents: List<u8> {
      if contents.size == size and io.holds(file.name, contents) {
        outcome.has_taken(
          Outcome {},
          mapping,
          records_between(contents, first, at + used),
          [],
          output,
        )
      }
    } by {
      prove buffer[..used] == contents[at..at + used]
      records.parts_join(contents, first, at, at + used)
      blocks.takings_join(
        mapping,
        Outcome {},
        earlier,
        outcome,
        records_between(contents, first, at),
        records_between(contents, at, at + used),
        [],
        had,
        output,
      )
    }

    at += used
  }

  outcome
}

// Reads some whole lines that start from `at` up to `end`, and returns their size. The buffer grows
// if the first doesn't fit.
fn read_lines(file: io.File, size: Size, at: Size, end: Size, edit buffer: List<u8>) -> Size {
  require at < end <= size
  claim if succeeds { result <= buffer.size and at + result <= size }
  claim every contents: List<u8> {
    if succeeds and contents.size == size and io.holds(file.name, contents) {
      buffer[..result] == contents[at..at + result]
        and is_line_start(contents, at + result)
        and at + result <= next_line(contents, end)
    }
  }

  loop {
    block = buffer[..read_into(file, at, size, edit buffer)]
    if size_of_lines(block, end - at, at + block.size == size) is some(used) { return used }

    line_end = line_start(file, at + buffer.size, size, edit buffer)
    buffer = List.filled(line_end - at, u8(0))
  }
}

const probe_size = 1024  // Most lines are shorter, so a search for an ending reads this much first.

// The first place from `start` on where a line starts, or `end` if there's none before that.
fn line_start(file: io.File, start: Size, end: Size, edit buffer: [u8]) -> Size {
  require start <= end
  claim if succeeds { start <= result <= end }
  claim every contents: List<u8> {
    if succeeds and end <= contents.size and io.holds(file.name, contents) {
      result == min(next_line(contents, start), end)
    }
  }

  if start == 0 { return 0 }

  var at: Size = start - 1
  while at < end {
    invariant every contents: List<u8> {
      if end <= contents.size and io.holds(file.name, contents) {
        every i in start - 1..at { contents[i] != '\n' }
      }
    }

    count =
      read_into(file, at, if at < start { min(end, at + probe_size) } else { end }, edit buffer)
    if buffer[..count].find('\n') is some(found) { return at + found + 1 }
    at += count
  }

  end
}

// The size of the block's whole lines that start in its first `wanted` bytes, if it has any.
fn size_of_lines(block: [u8], wanted: Size, is_last: Bool) -> Size? {
  require wanted > 0
  claim if result is some(size) {
    size <= block.size
      and ((is_last and size == block.size) or block.get(size - 1) == '\n')
      and every i in wanted - 1..size - 1 { block[i] != '\n' }
  }

  if wanted <= block.size and block[wanted - 1..].find('\n') is some(found) {
    return wanted + found
  }

  if is_last { return block.size }
  (try block.find_last('\n')) + 1
}

// Reads from `at` until the buffer is full or `end` is reached. As an io.Reader does, it fails if
// the file has shrunk.
fn read_into(file: io.File, at: Size, end: Size, edit buffer: [u8]) -> Size {
  require at <= end
  claim buffer.size == old buffer.size
  claim if succeeds { result == min(buffer.size, end - at) }
  claim every contents: List<u8> {
    if succeeds and end <= contents.size and io.holds(file.name, contents) {
      buffer[..result] == contents[at..at + result]
    }
  }

  count = min(buffer.size, end - at)
  if file.read_at(at, edit buffer[..count]) < count { fail file.error(:busy) }
  count
}
