// rearrange FIELDS EXAMPLES PAYROLL OUT [--control FILE] [--set NAME=VALUE]... [--keep FILE]
import cli
import io
import system
import ./blocks { Balance }
import ./control { BadControl, BadValues, Control }
import ./doubts { Doubtful }
import ./drafts { Place }
import ./examples { BadExamples }
import ./frames { Frame, TooNarrow }
import ./inputs { Inputs }
import ./keeping { CantKeep, OutChanged }
import ./layout { BadLayout }
import ./learn { NoMapping }
import ./mapping { Mapping }
import ./payroll { BadPayroll }
import ./reading
import ./shares
import ./totals { Totals }

// Learns a payment provider's record from examples, and converts a payroll to it.
data Options {
  fields: cli.File,         // the source fields, one to a line: NAME WIDTH KIND [DECIMALS]
  examples: cli.File,       // pairs of lines: a source record, then the provider's version
  payroll: cli.File,        // the records to convert
  out: cli.File,            // where to save the provider's file
  yes: Bool,                // approve the reading without being asked
  control: cli.File?,       // the provider's header and trailer lines
  set: List<(Text, Text)>,  // a value for the control file's slots of that name
  keep: cli.File?,          // where to keep the file that OUT replaces
}

Options is cli.Cli {
  fields as "FIELDS",
  examples as "EXAMPLES",
  payroll as "PAYROLL",
  out as "OUT",
  yes as "-y --yes",
  control as "--control FILE",
  set as "--set NAME=VALUE",
  keep as "--keep FILE"
}

fn Options.inputs(self) -> Inputs {
  Inputs { fields: @fields, examples: @examples, payroll: @payroll, control: @control }
}

// Whether `path` has been compared with each of the inputs, and was none of them.
spec fn is_found_apart(options: Options, path: Path) -> Bool {
  io.is_same_file(options.fields.path(), path) returned false
    and io.is_same_file(options.examples.path(), path) returned false
    and io.is_same_file(options.payroll.path(), path) returned false
    and if options.control is some(file) { io.is_same_file(file.path(), path) returned false }
}

type Stop = out_is_an_input | not_approved

// What has become of the file that OUT replaces. Once it's kept it stays open, to hold the turn.
type OldFile = untouched | being_kept | kept(io.File) | missing

fn run(options: Options) {
  // Nothing is written until the clerk approves.
  claim before payroll.save(_, _, _, _, _) { is_approved returned true }
  claim before shares.save(_, _, _, _, _, _, _) { is_approved returned true }

  // The mapping that converts the payroll is the one that was put into words for the clerk.
  claim before payroll.save(used, _, _, _, _) {
    any reading.describe(shown, _) returned _ { shown == used }
  }

  claim before shares.save(used, _, _, _, _, _, _) {
    any reading.describe(shown, _) returned _ { shown == used }
  }

  // So is the frame.
  claim before payroll.save(_, used, _, _, _) {
    any reading.describe_frame(shown) returned _ { shown == used }
  }

  claim before shares.save(_, used, _, _, _, _, _) {
    any reading.describe_frame(shown) returned _ { shown == used }
  }

  // What's saved has been found to be none of the inputs, since the clerk answered.
  claim before payroll.save(_, _, _, saved, _) {
    after is_approved returned _ { is_found_apart(options, saved) }
  }

  claim before shares.save(_, _, _, _, _, saved, _) {
    after is_approved returned _ { is_found_apart(options, saved) }
  }

  // So has FILE, which is written only if that was asked for, approved and the payroll converted.
  claim before keeping.copy_to(_, kept, _) {
    options.keep is some(file)
      and kept == file.path()
      and is_approved returned true
      and Frame.fill returned _
      and after is_approved returned _ { is_found_apart(options, kept) }
  }

  claim never uses files except [
    files.read,
    payroll.save,
    shares.save,
    keeping.copy_to,
    keeping.open_in_turn,
  ]

  out = options.out.path()
  check_out_is_apart(options)

  source = layout.parse(io.read_text(options.fields.path()))
  mapping = learn.learn(source, examples.parse(source, io.read(options.examples.path())))
  frame = read_frame(options, mapping)
  path = options.payroll.path()
  file = io.open(path)
  opened = file.stat()
  var records = file.reader()

  io.write_stdout(reading.describe(mapping, source) + reading.describe_frame(frame))
  if not is_approved(options) { fail Stop.not_approved }
  check_out_is_apart(options)  // The question may have waited a long time.

  var balance = Balance {}, old_file = OldFile.untouched
  {
    if records.size() is some(size)
        and shares.divide(mapping, size) is some(division)
        and drafts.is_plain(out) {
      balance = shares.save(mapping, frame, file, size, division, out, place => {
        prepare_to_replace(options, opened, place, edit old_file)
      })
    } else {
      balance = payroll.save(mapping, frame, edit records, out, place => {
        prepare_to_replace(options, opened, place, edit old_file)
      })
    }
  } catch failure {
    // A payroll that has changed can seem to have faults that it never had. But once FILE may have
    // been written, it's too late to say that nothing was, and the payroll is known to be good.
    if old_file is :untouched { payroll.check_unchanged(path, opened) }
    fail failure
  }

  io.write_stdout(
    "Before: {summary(balance.before, mapping)}\nAfter:  {summary(balance.after, mapping)}\n"
      + reading.describe_saved(frame.fill(balance.after, mapping.ending))
  )

  if options.keep is some(kept) { io.write_stdout(describe_kept(old_file, kept)) }
}

// The last step before OUT is replaced. Nothing but a failing disk can stop the run after it.
fn prepare_to_replace(
  options: Options,
  opened: io.Stat,
  place: read Place?,
  edit old_file: OldFile,
) {
  claim before keeping.copy_to(_, _, _) { payroll.check_unchanged returned _ }

  claim if succeeds and options.keep is some(file) {
    any keeping.keep(request, out, _) returned _ {
      request.file.path() == file.path() and out == options.out.path()
    }
  }

  payroll.check_unchanged(options.payroll.path(), opened)
  file = options.keep else return
  old_file = :being_kept
  kept = keeping.keep(keeping.Request { file, inputs: options.inputs() }, options.out.path(), place)
  old_file = if take kept is some(original) { :kept(original) } else { :missing }
}

fn describe_kept(old_file: OldFile, file: cli.File) -> List<u8> {
  if old_file is :missing { return copy "No old file to keep\n".bytes }
  concat(["Kept the old file as ", file.setting().exact_bytes(), "\n"])
}

fn read_frame(options: Options, mapping: Mapping) -> Frame {
  file = options.control else return Control.empty().with_values(options.set)
  parsed = control.parse(io.read(file.path()), mapping.wage().field.decimals) catch BadControl(e) {
    fail BadControl { message: "{file}: {e.message}" }
  }

  parsed.with_values(options.set)
}

fn check_out_is_apart(options: Options) {
  if options.inputs().has(options.out.path()) { fail Stop.out_is_an_input }
}

fn is_approved(options: Options) -> Bool {
  if options.yes { return true }

  io.write_stdout("Convert the payroll this way? [y/N] ")
  answer = io.read_stdin_line(system.no_limit) else return false
  answer.utf8_lossy().trim().lower_ascii() is "y" | "yes"
}

fn summary(totals: Totals, mapping: Mapping) -> Text {
  "{totals.workers.with_noun("worker", "workers")}, wage total {totals.wage_text(mapping.wage().field.decimals)}"
}

fn report(exit_code: u8, message: Str) -> u8 {
  io.print_error("rearrange: {message}")
  exit_code
}

fn ask_for_example(doubtful: Doubtful, examples_file: cli.File) -> u8 {
  var message = "please add another example to {examples_file}. Nothing was written."
  for doubt in doubtful.doubts {
    message.add("\n  {doubt.field} is in doubt: {doubt.question}")
  }

  report(3, message)
}

fn main() -> u8 {
  options = cli.read<Options>("rearrange") catch e { return cli.report(e) }
  run(options) catch failure {
    return match failure {
      BadLayout(e) => report(1, "{options.fields}: {e.message}")
      BadExamples(e) => report(1, "{options.examples}: {e.message}")
      NoMapping(e) => report(1, "{options.examples}: {e.message}")
      BadControl(e) => report(1, e.message)
      BadValues(e) => report(2, e.message)
      BadPayroll(e) => report(1, "{options.payroll}: {e.message}. Nothing was written.")
      TooNarrow(e) => report(1, "{e.slot} is too narrow for {e.number}. Nothing was written.")
      io.Error(e) => report(2, "{e}")
      Stop(:out_is_an_input) => report(2, "{options.out} is one of the inputs, so it can't be OUT")
      CantKeep(e) => report(2, "can't keep the old file as {e.file.text()}: {e.reason}")
      OutChanged(_) =>
        report(2, "{options.out} changed while the command was running, so it wasn't replaced")
      Doubtful(doubtful) => ask_for_example(doubtful, options.examples)
      Stop(:not_approved) => report(4, "the reading wasn't approved. Nothing was written.")
    }
  }

  0
}
