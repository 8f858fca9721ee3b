// Converts a large file on several cores. Each core reads and converts a share of the file in
// buffers of its own, waits for its turn to learn where the result goes, and writes it there. One
// more core keeps the disk busy, so that the last sync has little to wait for.
import cores
import io
import tasks
import ./blocks { Balance, Outcome }
import ./drafts
import ./mapping { Mapping }
import ./payroll { BadPayroll, Progress }
import ./shuffles { Program }

pub data Division {
  cores: Size,  // How many convert.
  share_size: Size,  // How much of the source a core takes at once.
  read_size: Size = 66 * 1024,  // How much of that it reads at a time.
  sync_size: Size = 4 << 20,  // How much output is worth a sync.
  looks: Size = 10_000,  // A turn comes sooner than a core can wake, so it looks before it sleeps.
} where 1 <= cores < 256, share_size > 0, read_size > 0, sync_size > 0

// The system makes one write to a file at a time, so any more cores would only wait.
const most_cores = 3

// Returns none if a file of `size` bytes is better left to one core.
pub fn divide(mapping: Mapping, size: Size) -> Division? {
  share_size = blocks.size_to_write(mapping)
  if size <= 4 * share_size or cores.count() == 1 { return none }

  Division { cores: min(cores.count(), most_cores), share_size }
}

// Shares are numbered from 0, and are dealt and then added in that order.
type Ledger {
  progress: Progress,
  share_count: Size,
  sync_size: Size,
  dealt: Size = 0,
  added: Size = 0,
  output_size: Size = 0,
  unsynced: Size = 0,
}

locked port Shared = Ledger { deal, is_next, add, is_sync_due, start_sync, so_far }

const turn_passed = tasks.Notify.new()
const sync_due = tasks.Notify.new()

// Converts the first `size` bytes of `file`, and saves all of the result as `out`, or none of it.
// `last_check` can still stop the save, once all has been read.
pub fn save(
  mapping: Mapping,
  file: io.File,
  size: Size,
  division: Division,
  out: Path,
  last_check: fn() fails BadPayroll | io.Error,
) -> Balance {
  var balance = Balance {}
  drafts.save(out, draft => {
    balance = convert(mapping, file, size, division, draft)
    last_check()
  })

  balance
}

fn convert(
  mapping: Mapping,
  file: io.File,
  size: Size,
  division: Division,
  out: io.File,
) -> Balance {
  claim if succeeds { result.before == result.after }

  program = shuffles.compile(mapping)
  ledger = Ledger {
    progress: Progress.new(mapping),
    share_count: size.ceil_div(division.share_size),
    sync_size: division.sync_size,
  }

  with Shared = take ledger {
    cores.each(division.cores + 1, core => {
      if core < division.cores {
        convert_shares(mapping, program, file, size, division, out)
      } else {
        keep_syncing(out)
      }
    })

    balance = Shared.so_far().finish(mapping, size)

    // The balance was read before the shares had their places, so it can't show an overlap or a
    // gap.
    if out.size() != balance.after.workers * mapping.line_size() { fail payroll.unbalanced() }
    balance
  }
}

fn convert_shares(
  mapping: Mapping,
  program: Program,
  file: io.File,
  size: Size,
  division: Division,
  out: io.File,
) {
  proved require program.mapping == mapping

  var buffer = List.filled(division.read_size, u8(0)), output = blocks.new_output(mapping)
  while Shared.deal() is some(share) {
    start = share * division.share_size
    end = min(start + division.share_size, size)
    var outcome = Outcome {}
    output.clear()
    each_block(file, size, start, end, edit buffer, (at, block) => {
      outcome.convert(mapping, program, block, at == 0, edit output)
    })

    if not wait_for_turn(share, division.looks) { fail file.error(:canceled) }
    out.write_at(Shared.add(mapping, outcome, output.size), output)
  }
}

// Returns false if another core has failed.
fn wait_for_turn(share: Size, looks: Size) -> Bool {
  for _ in 0..looks {
    if Shared.is_next(share) { return true }
  }

  turn_passed.wait_until(() => Shared.is_next(share))
}

fn keep_syncing(out: io.File) {
  while sync_due.wait_until(() => Shared.is_sync_due()) and Shared.start_sync() {
    if Disk.sync(out.handle, false) is :failed(reason) { fail out.error(reason) }
  }
}

fn Ledger.deal(edit self) -> Size? {
  if @dealt == @share_count { return none }
  @dealt += 1
  @dealt - 1
}

fn Ledger.is_next(self, share: Size) -> Bool { @added == share }

// Adds the next share, which came to `size` bytes, and returns where in the output they go.
fn Ledger.add(edit self, mapping: Mapping, outcome: Outcome, size: Size) -> Size fails BadPayroll {
  @progress.add(mapping, outcome)
  @added += 1
  @output_size += size
  @unsynced += size
  turn_passed.wake_all()
  if @is_sync_due() { sync_due.wake_all() }
  @output_size - size
}

fn Ledger.is_sync_due(self) -> Bool { @unsynced >= @sync_size or @added == @share_count }

// Returns false for the last sync, which is the save's to make.
fn Ledger.start_sync(edit self) -> Bool {
  @unsynced = 0
  @added < @share_count
}

fn Ledger.so_far(self) -> Progress { @progress }

// Passes on the lines that start from `start` up to `end`, several at a time, and each one whole.
// Each block comes with its place in the file.
fn each_block(
  file: io.File,
  size: Size,
  start: Size,
  end: Size,
  edit buffer: List<u8>,
  handle: fn(Size, [u8]),
) {
  var at = line_start(file, start, end, edit buffer)
  while at < end {
    block = buffer[..read_into(file, at, size, edit buffer)]
    used = whole_lines(block, end - at, at + block.size == size) else {
      line_end = line_start(file, at + buffer.size, size, edit buffer)
      buffer = List.filled(line_end - at, u8(0))
      continue
    }

    handle(at, block[..used])
    at += used
  }
}

const probe_size = 1024  // Most lines are shorter, so a search for an ending reads this much first.

// The first place from `start` on where a line starts, or `end` if there's none before that.
fn line_start(file: io.File, start: Size, end: Size, edit buffer: [u8]) -> Size {
  if start == 0 { return 0 }

  var at: Size = start - 1
  while at < end {
    count =
      read_into(file, at, if at < start { min(end, at + probe_size) } else { end }, edit buffer)
    if buffer[..count].find('\n') is some(found) { return at + found + 1 }
    at += count
  }

  end
}

// The size of the block's whole lines that start in its first `wanted` bytes, if it has any.
fn whole_lines(block: [u8], wanted: Size, is_last: Bool) -> Size? {
  if wanted <= block.size and block[wanted - 1..].find('\n') is some(found) {
    return wanted + found
  }

  if is_last { return block.size }
  (try block.find_last('\n')) + 1
}

// Reads from `at` until the buffer is full or `end` is reached. As an io.Reader does, it fails if
// the file has shrunk.
fn read_into(file: io.File, at: Size, end: Size, edit buffer: [u8]) -> Size {
  count = min(buffer.size, end - at)
  if file.read_at(at, edit buffer[..count]) < count { fail file.error(:busy) }
  count
}
