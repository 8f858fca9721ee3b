// Runs the real main on a simulated machine. The tests in command/ use these helpers too.
import file_details
import server/scenarios {
  CommandResult, becomes_true, check_all_or_nothing, check_concurrent, main_host, read_file,
  run_command, start_command, write_file,
}

// What the command's four input files hold.
pub data Given { fields: Text, examples: Text, payroll: Text, control: Text = "" }

pub const small = Given {
  fields: "account 4 account\nnet 5 wage 2\n",
  examples: "123498765\n987.65>1234\n56  00120\n  1.20>0056\n",
  payroll: "078 10000\n900100005\n",
  control: `header H{count 2}` + "\n" + `trailer T{total 6}`,
}

const demo_fields: Str = embed "../demo/fields.txt"
const demo_payroll: Str = embed "../demo/payroll.txt"
const bank_examples: Str = embed "../demo/bank-examples.txt"
const bank_control: Str = embed "../demo/bank-control.txt"
const mobile_examples: Str = embed "../demo/mobile-examples.txt"

pub const bank = Given {
  fields: demo_fields,
  examples: bank_examples,
  payroll: demo_payroll,
  control: bank_control,
}

pub const mobile = Given { ..bank, examples: mobile_examples }

pub fn Given.of(fields: Str, pairs: [Str], records: [Str]) -> Given {
  Given { fields, examples: pairs.join("\n") + "\n", payroll: records.join("\n") + "\n" }
}

pub fn Given.with_record(self, record: Str) -> Given {
  Given { ..self, payroll: "{@payroll}{record}\n" }
}

// Runs `scene` on a machine that has the given files, and an old OUT and FILE.
pub fn with_tool(given: Given, scene: fn()) {
  scenarios.run(
    main,
    autostart: false,
    files: [
      ("fields", given.fields),
      ("examples", given.examples),
      ("payroll", given.payroll),
      ("control", given.control),
      ("out", "last week"),
      ("sent", "last year"),
    ],
    scene,
  )
}

pub const files = "fields examples payroll out"

// What's printed for the small files.
pub const shown = """
  The provider's records have 11 columns, and end with LF:
        1-6  net (from 5-9), with a decimal period, padded with spaces before
          7  fixed text ">"
       8-11  account (from 1-4), padded with zeros before

  """
pub const shown_frame = "Header, 3 columns: \"H\{count 2}\"\nTrailer, 7 columns: \"T\{total 6}\"\n"
pub const prompt = "Convert the payroll this way? [y/N] "
pub const balanced = "Before: 2 workers, wage total 100.05\nAfter:  2 workers, wage total 100.05\n"

// Replaces one file, and expects the command to stop and leave last week's output alone.
pub fn expect_stop(file: Str, text: Str, exit_code: u8, message: Str) {
  with_tool(small, () => {
    write_file(file, text)
    outcome = run_command("{files} -y")
    expect outcome.stderr == "rearrange: {message}\n"
    expect outcome.exit_code == exit_code
    expect read_file("out") == "last week"
  })
}

pub fn make_link(target: Path, at: Path) {
  main_host().edit_disk(disk => {
    with Fs, Disk, FileInfo, FileControl = edit disk { file_details.make_symlink(target, at) }
  })
}

pub const bank_lines: Str = embed "../demo/bank-expected.txt"

pub const demo_balance =
  "Before: 8 workers, wage total 189,747.10\nAfter:  8 workers, wage total 189,747.10\n"

// What's printed after the rows about the workers' lines.
pub fn after_fields(outcome: CommandResult) -> Text {
  rest = outcome.stdout.cut_text("Not sent: ").1 else panic("the demo has unsent fields")
  rest.cut('\n').1 else panic("that row ends")
}

test "the command shows its reading, and converts once that's approved" with scenarios {
  answer = each("y\n", " YES\r\n")
  with_tool(small, () => {
    expect run_command(files, input: answer) == CommandResult { stdout: shown + prompt + balanced }
    expect read_file("out") == "100.00>0078\n  0.05>9001\n"
    expect run_command("{files} --yes") == CommandResult { stdout: shown + balanced }
  })
}

test "an untidy payroll is saved to OUT, or only checked if that's /dev/null" with scenarios {
  given = Given {
    fields: "name 8 text\naccount 6 account\nnet 7 wage ,2\n",
    examples: "Josefina4567891234,56\r\nP456789/1234.56/Josef\r\n"
      + "Li      0417     7,05\r\nP000417/   7.05/Li   \r\n",
    payroll: "\u{feff}André B98       0,05\r\n\nMohammed1234569999,95",
    control: `trailer T{lines 2}{total 9 ,}`,
  }

  rows = """
    The provider's records have 21 columns, and end with CR LF:
            1  fixed text "P"
          2-7  account (from 9-14), padded with zeros before
            8  fixed text "/"
         9-15  net (from 15-21), with a decimal period, padded with spaces before
           16  fixed text "/"
        17-21  name (from 1-8), padded with spaces after, cut short if it's longer

    """
  sums = "Before: 2 workers, wage total 10,000.00\nAfter:  2 workers, wage total 10,000.00\n"
  with_tool(given, () => {
    expect run_command("{files} --yes") == CommandResult { stdout: rows + sums }
    expect read_file("out") == "P000098/   0.05/Andr \r\nP123456/9999.95/Moham\r\n"

    expect run_command("fields examples payroll /dev/null --yes --control control --keep sent")
      == CommandResult {
        stdout: "{rows}Trailer, 12 columns: \"T\{lines 2}\{total 9 ,}\"\n"
          + "{sums}Trailer: \"T03010000,00\"\nNo old file to keep\n",
      }
  })
}

test "any answer but yes writes nothing" with scenarios {
  answer = each("n\n", "\n", "", "yesterday\n")
  with_tool(small, () => {
    expect run_command(files, input: answer) == CommandResult {
      exit_code: 4,
      stdout: shown + prompt,
      stderr: "rearrange: the reading wasn't approved. Nothing was written.\n",
    }

    expect read_file("out") == "last week"
  })
}

test "a mistake is reported with its file" with scenarios {
  (file, text, message) = each(
    ("fields", "net 0 wage 2", "line 1: the width must be from 1 to 999"),
    ("examples", "", "there are no examples"),
    (
      "examples",
      "123498765\n1234\n567800001\n5678\n",
      "the provider's records don't hold the whole wage",
    ),
    (
      "payroll",
      "078 10000\n90010000",
      "line 2: expected 9 columns, but there are 8. Nothing was written.",
    ),
  )
  expect_stop(file, text, 1, "{file}: {message}")
}

test "a payroll with no records is refused, after the reading and the question" with scenarios {
  empty = each("", "\n\r\n", "\u{feff}", "\u{feff}\r\n\n")
  with_tool(small, () => {
    write_file("payroll", empty)
    expect run_command(files, input: "y\n") == CommandResult {
      exit_code: 1,
      stdout: shown + prompt,
      stderr: "rearrange: payroll: it has no records. Nothing was written.\n",
    }

    expect read_file("out") == "last week"
  })
}

test "an input is never overwritten" with scenarios {
  out = each("fields", "examples", "./payroll", "control")
  with_tool(small, () => {
    expect run_command("fields examples payroll {out} -y --control control") == CommandResult {
      exit_code: 2,
      stderr: "rearrange: {out} is one of the inputs, so it can't be OUT\n",
    }
  })
}

test "an input isn't overwritten if OUT comes to lead to it while the question waits"
    with scenarios {
  input: Path = each("fields", "examples", "payroll", "control")
  with_tool(small, () => {
    had = read_file(input.display())
    command = start_command("fields examples payroll link --control control")
    expect becomes_true(1s, () => command.stdout() == shown + shown_frame + prompt)
    make_link(input, "link")
    command.type_text("y\n")
    exit_code = command.wait_for_exit(1s)
    expect read_file(input.display()) == had
    expect exit_code == 2
    expect command.stderr() == "rearrange: link is one of the inputs, so it can't be OUT\n"
  })
}

test "a missing payroll is reported before the clerk is asked" with scenarios {
  with_tool(small, () => {
    expect run_command("fields examples lost out")
      == CommandResult { exit_code: 2, stderr: "rearrange: \"lost\": no such file or folder\n" }
  })
}

test "whatever fails, the output is the old file or the whole new one" with scenarios {
  with_tool(small, () => check_all_or_nothing("{files} -y {each("", "--control control")}"))
}

test "two conversions to one file act as if one ran after the other" with scenarios {
  with_tool(small, () => {
    write_file("other", "444400700\n")
    framing = each("", "--control control")
    check_concurrent("{files} -y {framing}", "fields examples other out -y {framing}")
  })
}

fn expect_change_refused(changed: Str, out: Str = "out") {
  with_tool(small, () => {
    command = start_command("fields examples payroll {out}")
    expect becomes_true(1s, () => command.stdout() == shown + prompt)
    write_file("payroll", changed)
    command.type_text("y\n")
    expect command.wait_for_exit(1s) == 1
    expect command.stderr()
      == "rearrange: payroll: it changed while the command was running. Nothing was written.\n"
    expect read_file("out") == "last week"
  })
}

test "a payroll that changes while the question waits is refused" with scenarios {
  expect_change_refused(
    each(
      "078 10000\n900100005\n444400700\n",
      "078 10000\n900100006\n",
      "900100005\n",
      "078 10000\r\n900100005\r\n",
    )
  )
}

test "a changed payroll is refused for having changed, whatever it now holds" (changed: Text)
    with scenarios {
  expect_change_refused(changed)
}

test "a changed payroll is refused even if it's only checked, or OUT can't be written"
    with scenarios {
  expect_change_refused(each("900100005\n", "cut short"), each("/dev/null", "nowhere/out"))
}
