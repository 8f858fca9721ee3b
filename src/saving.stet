// Saves a converted payroll in its frame as OUT, all of it or none.
import file_changes { Writer }
import io
import ./blocks { Balance }
import ./drafts { Draft }
import ./frames { Frame }
import ./keeping { Request }
import ./mapping { Mapping }
import ./payroll { Payroll }
import ./shares { Division }

pub data Saved { balance: Balance, has_kept: Bool = false }

// Whether a conversion by `mapping`, on one core or on several, has come to `balance`.
spec fn has_converted(mapping: Mapping, balance: Balance) -> Bool {
  (any payroll.convert(used, _, _) returned found { used == mapping and found == balance })
    or any shares.convert(used, _, _, _, _) returned found { used == mapping and found == balance }
}

// Converts the payroll, keeps the old file if that's requested, and only then replaces `out`.
pub fn save(
  mapping: Mapping,
  frame: Frame,
  edit input: Payroll,
  out: Path,
  request: Request?,
) -> Saved {
  // Even with nothing saved, the totals are those of a conversion, and they fit the frame.
  claim if succeeds {
    has_converted(mapping, result.balance) and Frame.fill returned _
  }

  claim before Frame.fill(used, totals, ending) {
    used == frame
      and ending == mapping.ending
      and ((any payroll.convert returned balance { totals == balance.after })
        or any shares.convert returned balance { totals == balance.after })
  }

  claim before payroll.convert(used, _, _) { used == mapping }
  claim before write_draft(_, _, _, _, saved) { saved == out }
  claim if succeeds and out.display() != "/dev/null" { write_draft returned _ }

  // No file is replaced until OUT's draft is whole, nor by a draft that isn't on the disk.
  claim before Disk.publish(published, _, _) {
    write_draft returned _ and any io.File.sync(synced) returned _ { synced.handle == published }
  }

  // FILE is written only for a payroll that hasn't changed.
  claim before keeping.copy_to(_, _, _) { Payroll.check_unchanged returned _ }

  claim never uses files except [
    files.read,
    write_draft,
    Draft.publish,
    keeping.copy_to,
    keeping.open_in_turn,
  ]

  // This is how a payroll is checked without being saved, and a device can't have a draft.
  if out.display() == "/dev/null" { return Saved { balance: check(mapping, frame, edit input) } }

  (draft, balance) = write_draft(
    mapping,
    frame,
    edit input,
    divide(mapping, input, out),
    out,
  ) catch failure {
    input.check_unchanged()  // One that has changed can seem to have faults that it never had.
    fail failure
  }

  var old_file: io.File? = none  // This holds the turn until OUT has been replaced.
  draft.publish(place => {
    input.check_unchanged()
    if request is some(asked) { old_file = keeping.keep(asked, out, place) }
  }) catch failure {
    // If FILE may have been written, it's too late to say that nothing was.
    if request is none { input.check_unchanged() }
    fail failure
  }

  Saved { balance, has_kept: old_file is not none }
}

// Finds any fault that saving would, and throws the lines away.
fn check(mapping: Mapping, frame: Frame, edit input: Payroll) -> Balance {
  balance = convert_in_order(mapping, frame, edit input, _ => {}) catch failure {
    input.check_unchanged()
    fail failure
  }

  input.check_unchanged()
  balance
}

// Returns none to leave it to one core, as for a pipe, a small payroll or an OUT that's a link.
fn divide(mapping: Mapping, input: Payroll, out: Path) -> Division? {
  division = try shares.divide(mapping, try input.reader.size())
  if drafts.is_plain(out) { division } else { none }
}

// Writes the whole new file, on several cores if there's a division.
pub fn write_draft(
  mapping: Mapping,
  frame: Frame,
  edit input: Payroll,
  division: Division?,
  out: Path,
) -> (Draft, Balance) {
  claim before drafts.write(saved, _, _) { saved == out }

  // It has the headers and trailers of the lines that were converted, and those follow the headers.
  claim if succeeds {
    any write_lines(_, _, _, _, _, start) returned balance {
      any Frame.fill(used, totals, ending) returned filled {
        balance == result.1
          and used == frame
          and totals == balance.after
          and ending == mapping.ending
          and start == filled.headers.size
          and last io.File.add(_, trailers) returned _
          and trailers == filled.trailers
          and any io.File.write_at(_, at, headers) returned _ {
            at == 0 and headers == filled.headers
          }
      }
    }
  }

  claim never uses files except [drafts.write, write_lines, io.File.add, io.File.write_at]

  var balance = Balance {}
  draft = drafts.write(out, :inherited, file => {
    // The headers' numbers aren't known until the end, and a pipe can't be read twice.
    start = frame.header_size(mapping.ending)
    balance = write_lines(mapping, frame, edit input, division, file, start)
    filled = frame.fill(balance.after, mapping.ending)
    file.add(filled.trailers)
    file.write_at(0, filled.headers)
  })

  (draft, balance)
}

// Writes the workers' lines, from `start` on.
fn write_lines(
  mapping: Mapping,
  frame: Frame,
  edit input: Payroll,
  division: Division?,
  file: io.File,
  start: Size,
) -> Balance {
  claim if succeeds { has_converted(mapping, result) }
  claim before shares.convert(_, _, _, _, at) { at == start }
  claim never uses files except [files.read, shares.convert, file_changes.write_from, Writer.add]

  if division is some(shared) {
    return shares.convert(mapping, input.file, shared, file, start)
  }

  var balance = Balance {}
  file_changes.write_from(file, 0, writer => {
    writer.add(List.filled(start, u8(0)))
    balance = convert_in_order(mapping, frame, edit input, lines => writer.add(lines))
  })

  balance
}

// Converts on one core. The slots are tried at once, so that one that's too narrow is reported even
// if the last lines are never written, or find the disk full.
fn convert_in_order(
  mapping: Mapping,
  frame: Frame,
  edit input: Payroll,
  write: fn([u8]) fails io.Error,
) -> Balance {
  balance = payroll.convert(mapping, edit input.reader, write)
  _ = frame.fill(balance.after, mapping.ending)
  balance
}
