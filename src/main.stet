// rearrange FIELDS EXAMPLES PAYROLL OUT [--control FILE] [--set NAME=VALUE]... [--keep FILE]
import cli
import io
import system
import ./control { BadControl, BadValues, Control }
import ./doubts { Doubtful }
import ./examples { BadExamples }
import ./frames { Frame, TooNarrow }
import ./inputs { Inputs }
import ./keeping { CantKeep, OutChanged }
import ./layout { BadLayout }
import ./learn { NoMapping }
import ./mapping { Mapping }
import ./payroll
import ./reading
import ./refusals { BadPayroll }
import ./saving { Saved }
import ./totals { Totals }

// Learns a payment provider's record from examples, and converts a payroll to it.
data Options {
  fields: cli.File,         // the source fields, one to a line: NAME WIDTH KIND [DECIMALS]
  examples: cli.File,       // pairs of lines: a source record, then the provider's version
  payroll: cli.File,        // the records to convert
  out: cli.File,            // where to save the provider's file
  yes: Bool,                // approve the reading without being asked
  control: cli.File?,       // the provider's header and trailer lines
  set: List<(Text, Text)>,  // a value for the control file's slots of that name
  keep: cli.File?,          // where to keep the file that OUT replaces
}

Options is cli.Cli {
  fields as "FIELDS",
  examples as "EXAMPLES",
  payroll as "PAYROLL",
  out as "OUT",
  yes as "-y --yes",
  control as "--control FILE",
  set as "--set NAME=VALUE",
  keep as "--keep FILE"
}

fn Options.inputs(self) -> Inputs {
  Inputs { fields: @fields, examples: @examples, payroll: @payroll, control: @control }
}

// Whether `path` has been compared with each of the inputs, and was none of them.
spec fn is_found_apart(options: Options, path: Path) -> Bool {
  io.is_same_file(options.fields.path(), path) returned false
    and io.is_same_file(options.examples.path(), path) returned false
    and io.is_same_file(options.payroll.path(), path) returned false
    and if options.control is some(file) { io.is_same_file(file.path(), path) returned false }
}

type Stop = out_is_an_input | not_approved

fn run(options: Options) {
  // Nothing is written until the clerk approves.
  claim before saving.save(_, _, _, _, _) { is_approved returned true }

  // The mapping and the frame that are used are those that were put into words for the clerk.
  claim before saving.save(used_mapping, used_frame, _, _, _) {
    (any reading.describe(shown, _) returned _ { shown == used_mapping })
      and any reading.describe_frame(shown) returned _ { shown == used_frame }
  }

  // What's saved has been found to be none of the inputs, since the clerk answered.
  claim before saving.save(_, _, _, saved, _) {
    after is_approved returned _ { is_found_apart(options, saved) }
  }

  // So has FILE, which is written only if that was asked for, approved and the payroll converted.
  claim before keeping.copy_to(_, kept, _) {
    options.keep is some(file)
      and kept == file.path()
      and is_approved returned true
      and Frame.fill returned _
      and after is_approved returned _ { is_found_apart(options, kept) }
  }

  // With --keep, it succeeds only if the keeping did.
  claim if succeeds and options.keep is some(file) and options.out.path().display() != "/dev/null" {
    any keeping.keep(request, out, _) returned _ {
      request.file.path() == file.path() and out == options.out.path()
    }
  }

  claim never uses files except [files.read, saving.save]

  check_out_is_apart(options)

  source = layout.parse(io.read_text(options.fields.path()))
  mapping = learn.learn(source, examples.parse(source, io.read(options.examples.path())))
  frame = read_frame(options, mapping)
  var input = payroll.open(options.payroll.path())

  io.write_stdout(reading.describe(mapping, source) + reading.describe_frame(frame))
  if not is_approved(options) { fail Stop.not_approved }
  check_out_is_apart(options)  // The question may have waited a long time.

  request = options.keep.map(file => keeping.Request { file, inputs: options.inputs() })
  Saved { balance, has_kept } = saving.save(mapping, frame, edit input, options.out.path(), request)
  io.write_stdout(
    "Before: {summary(balance.before, mapping)}\nAfter:  {summary(balance.after, mapping)}\n"
      + reading.describe_saved(frame.fill(balance.after, mapping.ending))
  )

  if options.keep is some(kept) { io.write_stdout(describe_kept(has_kept, kept)) }
}

fn describe_kept(has_kept: Bool, file: cli.File) -> List<u8> {
  if not has_kept { return copy "No old file to keep\n".bytes }
  concat(["Kept the old file as ", file.setting().exact_bytes(), "\n"])
}

fn read_frame(options: Options, mapping: Mapping) -> Frame {
  file = options.control else return Control.empty().with_values(options.set)
  parsed = control.parse(io.read(file.path()), mapping.wage().field.decimals) catch BadControl(e) {
    fail BadControl { message: "{file}: {e.message}" }
  }

  parsed.with_values(options.set)
}

fn check_out_is_apart(options: Options) {
  if options.inputs().has(options.out.path()) { fail Stop.out_is_an_input }
}

fn is_approved(options: Options) -> Bool {
  if options.yes { return true }

  io.write_stdout("Convert the payroll this way? [y/N] ")
  answer = io.read_stdin_line(system.no_limit) else return false
  answer.utf8_lossy().trim().lower_ascii() is "y" | "yes"
}

fn summary(totals: Totals, mapping: Mapping) -> Text {
  "{totals.workers.with_noun("worker", "workers")}, wage total {totals.wage_text(mapping.wage().field.decimals)}"
}

fn report(exit_code: u8, message: Str) -> u8 {
  io.print_error("rearrange: {message}")
  exit_code
}

fn ask_for_example(doubtful: Doubtful, examples_file: cli.File) -> u8 {
  var message = "please add another example to {examples_file}. Nothing was written."
  for doubt in doubtful.doubts {
    message.add("\n  {doubt.field} is in doubt: {doubt.question}")
  }

  report(3, message)
}

fn main() -> u8 {
  options = cli.read<Options>("rearrange") catch e { return cli.report(e) }
  run(options) catch failure {
    return match failure {
      BadLayout(e) => report(1, "{options.fields}: {e.message}")
      BadExamples(e) => report(1, "{options.examples}: {e.message}")
      NoMapping(e) => report(1, "{options.examples}: {e.message}")
      BadControl(e) => report(1, e.message)
      BadValues(e) => report(2, e.message)
      BadPayroll(e) => report(1, "{options.payroll}: {e.message}. Nothing was written.")
      TooNarrow(e) => report(1, "{e.slot} is too narrow for {e.number}. Nothing was written.")
      io.Error(e) => report(2, "{e}")
      Stop(:out_is_an_input) => report(2, "{options.out} is one of the inputs, so it can't be OUT")
      CantKeep(e) => report(2, "can't keep the old file as {e.file.text()}: {e.reason}")
      OutChanged(_) =>
        report(2, "{options.out} changed while the command was running, so it wasn't replaced")
      Doubtful(doubtful) => ask_for_example(doubtful, options.examples)
      Stop(:not_approved) => report(4, "the reading wasn't approved. Nothing was written.")
    }
  }

  0
}
