// These tests run the real main on a simulated machine.
import file_details
import sim
import server/scenarios {
  CommandResult, becomes_true, check_all_or_nothing, check_concurrent, main_host, power_loss,
  read_file, remove_file, run_command, start_command, write_file,
}

fn with_tool(scene: fn()) {
  scenarios.run(
    main,
    autostart: false,
    files: [
      ("fields", "account 4 account\nnet 5 wage 2\n"),
      ("examples", "123498765\n987.65>1234\n56  00120\n  1.20>0056\n"),
      ("payroll", "078 10000\n900100005\n"),
      ("control", `header H{count 2}` + "\n" + `trailer T{total 6}`),
      ("out", "last week"),
      ("sent", "last year"),
    ],
    scene,
  )
}

const files = "fields examples payroll out"

const shown = """
  The provider's records have 11 columns, and end with LF:
        1-6  net (from 5-9), with a decimal period, padded with spaces before
          7  fixed text ">"
       8-11  account (from 1-4), padded with zeros before

  """
const shown_frame = "Header, 3 columns: \"H\{count 2}\"\nTrailer, 7 columns: \"T\{total 6}\"\n"
const prompt = "Convert the payroll this way? [y/N] "
const balanced = "Before: 2 workers, wage total 100.05\nAfter:  2 workers, wage total 100.05\n"

test "it shows its reading, and converts once that's approved" with scenarios {
  answer = each("y\n", " YES\r\n")
  with_tool(() => {
    expect run_command(files, input: answer) == CommandResult { stdout: shown + prompt + balanced }
    expect read_file("out") == "100.00>0078\n  0.05>9001\n"
    expect run_command("{files} --yes") == CommandResult { stdout: shown + balanced }
  })
}

test "any other answer writes nothing" with scenarios {
  answer = each("n\n", "\n", "", "yesterday\n")
  with_tool(() => {
    expect run_command(files, input: answer) == CommandResult {
      exit_code: 4,
      stdout: shown + prompt,
      stderr: "rearrange: the reading wasn't approved. Nothing was written.\n",
    }

    expect read_file("out") == "last week"
  })
}

// Replaces one file, and expects the command to stop and leave last week's output alone.
fn expect_stop(file: Str, text: Str, exit_code: u8, message: Str) {
  with_tool(() => {
    write_file(file, text)
    outcome = run_command("{files} -y")
    expect outcome.stderr == "rearrange: {message}\n"
    expect outcome.exit_code == exit_code
    expect read_file("out") == "last week"
  })
}

test "a doubtful field is named, even with --yes" with scenarios {
  expect_stop("examples", "123498765\n987.65>1234\n56  98765\n987.65>0056\n", 3, """
    please add another example to examples. Nothing was written.
      net is in doubt: columns 1-6 could hold net or fixed text. Give an example whose net starts differently.
    """)
}

test "a mistake is reported with its file" with scenarios {
  (file, text, message) = each(
    ("fields", "net 0 wage 2", "line 1: the width must be from 1 to 999"),
    ("examples", "", "there are no examples"),
    (
      "examples",
      "123498765\n1234\n567800001\n5678\n",
      "the provider's records don't hold the whole wage",
    ),
    (
      "payroll",
      "078 10000\n90010000",
      "line 2: expected 9 columns, but there are 8. Nothing was written.",
    ),
  )
  expect_stop(file, text, 1, "{file}: {message}")
}

test "a payroll with no records is refused, after the reading and the question" with scenarios {
  empty = each("", "\n\r\n", "\u{feff}", "\u{feff}\r\n\n")
  with_tool(() => {
    write_file("payroll", empty)
    expect run_command(files, input: "y\n") == CommandResult {
      exit_code: 1,
      stdout: shown + prompt,
      stderr: "rearrange: payroll: it has no records. Nothing was written.\n",
    }

    expect read_file("out") == "last week"
  })
}

test "an input is never overwritten" with scenarios {
  out = each("fields", "examples", "./payroll", "control")
  with_tool(() => {
    expect run_command("fields examples payroll {out} -y --control control") == CommandResult {
      exit_code: 2,
      stderr: "rearrange: {out} is one of the inputs, so it can't be OUT\n",
    }
  })
}

test "nor is one that OUT comes to lead to while the question waits" with scenarios {
  input: Path = each("fields", "examples", "payroll", "control")
  with_tool(() => {
    had = read_file(input.display())
    command = start_command("fields examples payroll link --control control")
    expect becomes_true(1s, () => command.stdout() == shown + shown_frame + prompt)
    main_host().edit_disk(disk => {
      with Fs, Disk, FileInfo, FileControl = edit disk { file_details.make_symlink(input, "link") }
    })

    command.type_text("y\n")
    exit_code = command.wait_for_exit(1s)
    expect read_file(input.display()) == had
    expect exit_code == 2
    expect command.stderr() == "rearrange: link is one of the inputs, so it can't be OUT\n"
  })
}

test "a missing payroll is reported before the clerk is asked" with scenarios {
  with_tool(() => {
    expect run_command("fields examples lost out")
      == CommandResult { exit_code: 2, stderr: "rearrange: \"lost\": no such file or folder\n" }
  })
}

test "whatever fails, the output is the old file or the whole new one" with scenarios {
  with_tool(() => check_all_or_nothing("{files} -y {each("", "--control control")}"))
}

test "two conversions to one file act as if one ran after the other" with scenarios {
  with_tool(() => {
    write_file("other", "444400700\n")
    framing = each("", "--control control")
    check_concurrent("{files} -y {framing}", "fields examples other out -y {framing}")
  })
}

fn expect_change_refused(changed: Str) {
  with_tool(() => {
    command = start_command(files)
    expect becomes_true(1s, () => command.stdout() == shown + prompt)
    write_file("payroll", changed)
    command.type_text("y\n")
    expect command.wait_for_exit(1s) == 1
    expect command.stderr()
      == "rearrange: payroll: it changed while the command was running. Nothing was written.\n"
    expect read_file("out") == "last week"
  })
}

test "a payroll that changes while the question waits is refused" with scenarios {
  expect_change_refused(
    each(
      "078 10000\n900100005\n444400700\n",
      "078 10000\n900100006\n",
      "900100005\n",
      "078 10000\r\n900100005\r\n",
    )
  )
}

test "and for that reason, whatever has become of it" (changed: Text) with scenarios {
  expect_change_refused(changed)
}

const demo_fields: Str = embed "../demo/fields.txt"
const demo_payroll: Str = embed "../demo/payroll.txt"
const bank: Str = embed "../demo/bank-examples.txt"
const mobile: Str = embed "../demo/mobile-examples.txt"

// Converts the demo's payroll with one more record, which is its line 9.
fn run_demo(given: Str, record: Str) -> CommandResult {
  write_file("fields", demo_fields)
  write_file("examples", given)
  write_file("payroll", "{demo_payroll}{record}\n")
  run_command("{files} -y")
}

const total_line = "99999TOTAL                       00000000000000000000000019770125018974710"
const unbanked = "09121Rina Das                SEW N/A         01520777432001200000001100000"

test "an account with no digit from 1 to 9 isn't paid" with scenarios {
  (given, record, field, cell) = each(
    (bank, total_line, "account", "000000000000"),
    (mobile, total_line, "phone", "00000000000"),
    (bank, unbanked, "account", "N/A         "),
    (bank, unbanked[..33] + "CASH" + unbanked[37..], "account", "CASH        "),
  )
  with_tool(() => {
    outcome = run_demo(given, record)
    expect outcome.stderr
      == "rearrange: payroll: line 9: {field} should have a digit from 1 to 9, "
        + "but is \"{cell}\". Nothing was written.\n"
    expect outcome.exit_code == 1
    expect read_file("out") == "last week"
  })
}

test "nothing else about an account is judged, nor one that isn't sent" with scenarios {
  (given, record, total) = each(
    (mobile, unbanked, "200,747.10"),
    (
      bank,
      "09121Rina Das                SEW AB-00000000100000000000000000000000000000",
      "189,747.10",
    ),
  )
  with_tool(() => {
    outcome = run_demo(given, record)
    expect outcome.exit_code == 0
    expect outcome.stdout.ends_with("After:  9 workers, wage total {total}\n")
  })
}

test "a numeric account of zero isn't paid, though an example may have one" with scenarios {
  with_tool(() => {
    write_file("fields", "account 6 numeric_account\nnet 5 wage 2\n")
    write_file(
      "examples",
      "12345678901\nP78901/123456\n00004200735\nP00735/000042\n"
        + each("", "00000000100\nP00100/000000\n"),
    )
    write_file("payroll", "00004200735\n00000000100\n")
    outcome = run_command("{files} -y")
    expect outcome.stderr
      == "rearrange: payroll: line 2: account should have a digit from 1 to 9, "
        + "but is \"000000\". Nothing was written.\n"
    expect outcome.exit_code == 1
  })
}

const best_paid = "09121Rina Das                SEW             01520777432130000000125000000"

test "the line that's asked for is taken as an example, though it has no bank account"
    with scenarios {
  with_tool(() => {
    asked = run_demo(mobile, best_paid)
    expect asked.exit_code == 3
    expect asked.stderr.contains("Give payroll line 9 as an example: \"{best_paid}\"")

    given = "{mobile}\n{best_paid}\n+8801520777432 1250000.00 Rina Das                |\n"
    outcome = run_demo(given, best_paid)
    expect outcome.stderr == ""
    expect outcome.stdout.contains("Not sent: id, section, account, gross\n")
    expect outcome.stdout.ends_with("After:  9 workers, wage total 1,439,747.10\n")
  })
}

test "but not for a provider that's sent the bank account" with scenarios {
  with_tool(() => {
    given = "{bank}\n{best_paid}\nCR00000000000000000125000000BDTRina Das          WAGES/009121\n"
    outcome = run_demo(given, "")
    expect outcome.stderr.starts_with("rearrange: examples: line 10: account is blank")
    expect outcome.exit_code == 1
    expect outcome.stdout == ""
  })
}

test "a bonus of 250 doesn't go out as zeros" with scenarios {
  with_tool(() => {
    write_file("fields", "account 6 account\nbonus 4 amount 0\nnet 6 wage 0\n")
    write_file(
      "examples",
      "123456    987654\n123456|0000|987654\n\n7654320000000012\n765432|0000|000012\n",
    )
    write_file("payroll", "2222220250001000\n")
    outcome = run_command("{files} --yes")
    expect outcome.stderr.contains("bonus is in doubt")
    expect (outcome.exit_code, outcome.stdout) == (3, "")
    expect read_file("out") == "last week"
  })
}

test "nor does a savings account" with scenarios {
  with_tool(() => {
    write_file("fields", "id 3 number\naccount 6 account\nnet 6 wage 2\nsavings 5 account\n")
    write_file(
      "examples",
      "12345678976543200000\nX45678900000765432\n\n987123456214365     \nX12345600000214365\n",
    )
    write_file("payroll", "12345678976543288231\n")
    outcome = run_command("{files} --yes")
    expect outcome.stderr.contains("savings is in doubt")
    expect (outcome.exit_code, outcome.stdout) == (3, "")
    expect read_file("out") == "last week"
  })
}

fn run_on(fields: Str, given: [Str], records: [Str]) -> CommandResult {
  write_file("fields", fields)
  write_file("examples", given.join("\n") + "\n")
  write_file("payroll", records.join("\n") + "\n")
  run_command("{files} --yes")
}

const paisa_fields = "account 8 account\nnet 7 wage 2\n"

// This provider takes five digits of whole taka, and then a ten-digit account.
const whole_taka: [Str] = [
  "456789121290000", "129000045678912", "123456780451300", "045130012345678",
]

const whole_taka_reading = """
  The provider's records have 15 columns, and end with LF:
        1-7  net (from 9-15), with 2 implied decimals, padded with zeros before
       8-15  account (from 1-8), unpadded

  """

test "a wage's paisa don't go out as the start of an account" with scenarios {
  with_tool(() => {
    expect run_on(paisa_fields, whole_taka, ["123456780091500", "456789121376050"])
      == CommandResult {
        exit_code: 3,
        stdout: whole_taka_reading,
        stderr: """
          rearrange: please add another example to examples. Nothing was written.
            net is in doubt: no example needs more than 0 decimals, but the payroll needs 1. Give payroll line 2 as an example: "456789121376050"

          """,
      }

    expect read_file("out") == "last week"

    // That example shows that the provider doesn't keep the decimals.
    answered = whole_taka + ["456789121376050", "137600045678912"]
    expect run_on(paisa_fields, answered, ["456789121376050"]).exit_code == 1
  })
}

test "a round payroll needs no example with paisa" with scenarios {
  with_tool(() => {
    expect run_on(paisa_fields, whole_taka, ["456789121376000", "123456780091500"])
      == CommandResult {
        stdout: whole_taka_reading
          + "Before: 2 workers, wage total 14,675.00\nAfter:  2 workers, wage total 14,675.00\n",
      }

    expect read_file("out") == "137600045678912\n009150012345678\n"
  })
}

test "a second decimal is asked for too, even if the provider writes a point" with scenarios {
  given = ["456789121290050", "P45678912/12900.50", "123456780451300", "P12345678/ 4513.00"]
  records = ["123456780091570", "456789121376055"]
  with_tool(() => {
    asked = run_on(paisa_fields, given, records)
    expect asked.exit_code == 3
    expect asked.stdout == """
      The provider's records have 18 columns, and end with LF:
              1  fixed text "P"
            2-9  account (from 1-8), unpadded
             10  fixed text "/"
          11-18  net (from 9-15), with a decimal period, padded with spaces before

      """
    expect asked.stderr.contains(
      "more than 1 decimal, but the payroll needs 2. Give payroll line 2"
    )
    expect read_file("out") == "last week"

    answered = [records[1], "P45678912/13760.55"]
    expect run_on(paisa_fields, given[..] + answered, records).exit_code == 0
    expect read_file("out") == "P12345678/  915.70\nP45678912/13760.55\n"
  })
}

const savings_examples: [Str] = [
  "45678976543200000000", "X456789765432S000000", "12345621436500000000", "X123456214365S000000",
]

// Expects each of the fields to be named before the reading.
fn expect_in_doubt(names: [Str], fields: Str, given: [Str], record: Str) {
  with_tool(() => {
    outcome = run_on(fields, given, [record])
    expect (outcome.exit_code, outcome.stdout) == (3, "")
    for name in names { expect outcome.stderr.contains("\n  {name} is in doubt") }
    expect read_file("out") == "last week"
  })
}

test "a second account doesn't go out as the fewer zeros that the provider had for it"
    with scenarios {
  fields = "account 6 account\nnet 6 wage 2\nsavings 8 account\n"
  expect_in_doubt(["savings"], fields, savings_examples, "45678976543200882317")
}

test "nor as the zeros that stood for N/A" with scenarios {
  fields = "id 3 number\naccount 6 account\nsavings 4 account\nnet 6 wage 2\n"
  given = [
    "123456789N/A 987654",
    "P456789X0000Y987654",
    " 45  32150000   321",
    "P3215  X0000Y000321",
  ]
  expect_in_doubt(["savings"], fields, given, "1234567897788987654")
}

test "nor does a bonus go out as the spaces that stood for zero" with scenarios {
  fields = "account 6 account\nbonus 3 amount 0\nnet 6 wage 2\n"
  given = ["456789000987654", "P456789X   Y987654", "123456000214365", "P123456X   Y214365"]
  expect_in_doubt(["bonus"], fields, given, "456789250987654")
}

test "a field that the clerk skips needs no example with a digit" with scenarios {
  fields = "account 6 account\nnet 6 wage 2\nsavings 8 skip\n"
  with_tool(() => {
    expect run_on(fields, savings_examples, ["45678976543200882317"]) == CommandResult {
      stdout: """
        The provider's records have 20 columns, and end with LF:
                1  fixed text "X"
              2-7  account (from 1-6), unpadded
             8-13  net (from 7-12), with 2 implied decimals, unpadded
            14-20  fixed text "S000000"
        Not sent: savings
        Before: 1 worker, wage total 7,654.32
        After:  1 worker, wage total 7,654.32

        """,
    }

    expect read_file("out") == "X456789765432S000000\n"
  })
}

test "the fine doesn't go out in place of the bonus" with scenarios {
  fields = "account 6 account\nbonus 3 amount 0\nfine 3 amount 0\nnet 6 wage 2\n"
  given = ["456789   000987654", "P456789X000Y987654", "123456500500214365", "P123456X500Y214365"]
  expect_in_doubt(["bonus", "fine"], fields, given, "456789250100987654")
}

const bank_control: Str = embed "../demo/bank-control.txt"
const bank_lines: Str = embed "../demo/bank-expected.txt"
const mobile_lines: Str = embed "../demo/mobile-expected.txt"

const demo_balance =
  "Before: 8 workers, wage total 189,747.10\nAfter:  8 workers, wage total 189,747.10\n"

fn with_demo(given: Str, control_file: Str, scene: fn()) {
  with_tool(() => {
    write_file("fields", demo_fields)
    write_file("examples", given)
    write_file("payroll", demo_payroll)
    write_file("control", control_file)
    scene()
  })
}

// What's printed after the rows about the workers' lines.
fn after_fields(outcome: CommandResult) -> Text {
  rest = outcome.stdout.cut_text("Not sent: ").1 else panic("the demo has unsent fields")
  rest.cut('\n').1 else panic("that row ends")
}

test "the bank's header and trailer are shown, saved around the workers and printed"
    with scenarios {
  with_demo(bank, bank_control, () => {
    outcome = run_command("{files} --yes --control control --set date=20270107")
    expect (outcome.exit_code, outcome.stderr) == (0, "")
    expect after_fields(outcome) == """
      Header, 21 columns: "HDRACME20270107\{count 6}"
      Trailer, 22 columns: "TRL\{count 6}\{total 13}"
      {demo_balance}Header: "HDRACME20270107000008"
      Trailer: "TRL0000080000018974710"

      """
    expect read_file("out") == "HDRACME20270107000008\n{bank_lines}TRL0000080000018974710\n"
  })
}

test "headers come first and in order, once the clerk has approved them" with scenarios {
  lines = [
    "\u{feff}# The mobile provider",
    `trailer END {lines 3 spaces} {total 12 , spaces}`,
    "",
    `header {{1:{batch 4}}`,
    `header {ref 12 spaces}|{total 10 .}  `,
  ]
  with_demo(mobile, lines.join("\r\n") + "\r\n", () => {
    command = "{files} --control control --set 'ref=JAN WAGES' --set batch=0007"
    expect run_command(command, input: "n\n").exit_code == 4
    expect read_file("out") == "last week"

    outcome = run_command(command, input: "y\n")
    expect outcome.exit_code == 0
    expect after_fields(outcome) == """
      Header, 8 columns: "\{1:0007}"
      Header, 25 columns: "JAN WAGES   |\{total 10 .}  "
      Trailer, 20 columns: "END \{lines 3 spaces} \{total 12 , spaces}"
      {prompt}{demo_balance}Header: "\{1:0007}"
      Header: "JAN WAGES   |0189747.10  "
      Trailer: "END  11    189747,10"

      """
    expect read_file("out")
      == "\{1:0007}\nJAN WAGES   |0189747.10  \n{mobile_lines}END  11    189747,10\n"
  })
}

test "a slot needs only as many columns as its number" with scenarios {
  with_demo(bank, `trailer T{count 1}{total 4 .}{total 2}{lines 1}`, () => {
    write_file(
      "payroll",
      "09120Fatema Begum            PACK0070013     01520777431000004500000000045\n",
    )
    outcome = run_command("{files} --yes --control control")
    expect outcome.exit_code == 0
    expect after_fields(outcome) == """
      Trailer, 9 columns: "T\{count 1}\{total 4 .}\{total 2}\{lines 1}"
      Before: 1 worker, wage total 0.45
      After:  1 worker, wage total 0.45
      Trailer: "T10.45452"

      """
  })
}

test "a number is never cut, but an empty payroll is reported first" with scenarios {
  with_demo(bank, `trailer TRL{count 6}{total 7}`, () => {
    outcome = run_command("{files} --yes --control control")
    expect outcome.exit_code == 1
    expect after_fields(outcome) == "Trailer, 16 columns: \"TRL\{count 6}\{total 7}\"\n"
    expect outcome.stderr
      == "rearrange: \{total 7} is too narrow for 18974710. Nothing was written.\n"

    write_file("control", `header {total 1 .}`)
    write_file("payroll", "")
    expect run_command("{files} --yes --control control").stderr.contains("it has no records")
    expect read_file("out") == "last week"
  })
}

test "a bad control file, or else a bad value, stops it before the reading" with scenarios {
  (control_file, options, exit_code, message) = each(
    (bank_control, "--control control --set date=2027017", 2, "--set date has 7 bytes"),
    (bank_control, "--set date=20270107", 2, "--set date isn't used"),
    (bank_control, "--control lost", 2, `"lost": no such file`),
    (
      "# The bank\nheader HDR\{date 8}\ntrailer TRL\{count 6 .}\n",
      "--control control",
      1,
      "control: line 3: ",
    ),
  )
  with_demo(bank, control_file, () => {
    outcome = run_command("{files} --yes {options}")
    expect (Int(outcome.exit_code), outcome.stdout) == (exit_code, "")
    expect outcome.stderr.starts_with("rearrange: {message}")
    expect read_file("out") == "last week"
  })
}

test "headers and trailers end as the provider's records do" with scenarios {
  with_tool(() => {
    write_file("examples", "123498765\n987.65>1234\r\n56  00120\n  1.20>0056\r\n")
    outcome = run_command("{files} -y --control control")
    expect outcome.stdout.ends_with("{balanced}Header: \"H02\"\nTrailer: \"T010005\"\n")
    expect read_file("out") == "H02\r\n100.00>0078\r\n  0.05>9001\r\nT010005\r\n"
  })
}

const converted = "100.00>0078\n  0.05>9001\n"

fn out_and_sent() -> (Text?, Text?) { (read_file("out"), read_file("sent")) }

fn make_link(target: Path, at: Path) {
  main_host().edit_disk(disk => {
    with Fs, Disk, FileInfo, FileControl = edit disk { file_details.make_symlink(target, at) }
  })
}

fn rename(from: Path, to: Path) {
  main_host().edit_disk(disk => {
    with Fs, Disk, FileInfo, FileControl = edit disk {
      expect Fs.rename(:path(from), :path(to)) is :done
    }
  })
}

test "the old file is kept, under the name that was typed, even if OUT is a link" with scenarios {
  (out, file) = (each("out", "link"), each("sent", "./sent", "sent in May"))
  with_tool(() => {
    make_link("out", "link")
    expect run_command("fields examples payroll {out} --keep '{file}'", input: "y\n")
      == CommandResult { stdout: "{shown}{prompt}{balanced}Kept the old file as {file}\n" }
    expect (read_file("out"), read_file(file)) == (converted, "last week")
  })
}

test "that's said last, after the headers and trailers" with scenarios {
  with_demo(bank, bank_control, () => {
    write_file("archive/november.txt", "November")
    outcome = run_command(
      "{files} --control control --set date=20270107 --keep archive/december.txt",
      input: "y\n",
    )
    expect outcome.exit_code == 0
    expect after_fields(outcome) == """
      Header, 21 columns: "HDRACME20270107\{count 6}"
      Trailer, 22 columns: "TRL\{count 6}\{total 13}"
      {prompt}{demo_balance}Header: "HDRACME20270107000008"
      Trailer: "TRL0000080000018974710"
      Kept the old file as archive/december.txt

      """
    expect read_file("out") == "HDRACME20270107000008\n{bank_lines}TRL0000080000018974710\n"
    expect read_file("archive/december.txt") == "last week"
    expect read_file("archive/november.txt") == "November"
  })
}

test "a kept file can be read by a later run" with scenarios {
  with_demo(bank, bank_control, () => {
    write_file("out", "{demo_payroll.lines()[0]}\n{demo_payroll.lines()[2]}\n")
    expect after_fields(run_command("{files} --yes --keep sent"))
      == "{demo_balance}Kept the old file as sent\n"
    expect after_fields(run_command("fields examples sent check --yes"))
      == "Before: 2 workers, wage total 14,675.70\nAfter:  2 workers, wage total 14,675.70\n"
  })
}

test "with no old file, FILE is left alone, whatever it is" with scenarios {
  (out, file) = (each("new", "link", "/dev/null"), each("sent", "absent", "nowhere/sent", "fields"))
  with_tool(() => {
    make_link("new", "link")
    had = read_file(file)
    expect run_command("fields examples payroll {out} --keep {file} --yes")
      == CommandResult { stdout: "{shown}{balanced}No old file to keep\n" }
    expect read_file(file) == had
    if out != "/dev/null" { expect read_file("new") == converted }
  })
}

test "a run that isn't approved, or ends with 1 or 3, keeps nothing" with scenarios {
  (file, text, answer, exit_code) = each(
    ("payroll", "078 10000\n", "n\n", 4),
    ("payroll", "078 10000\nCASH00005\n", "y\n", 1),
    ("payroll", "", "y\n", 1),
    ("control", `trailer {total 1}`, "y\n", 1),
    ("examples", "123498765\n987.65>1234\n", "y\n", 3),
    ("examples", "123408765\n 87.65>1234\n56  00120\n  1.20>0056\n", "y\n", 3),
  )
  with_tool(() => {
    write_file(file, text)
    outcome = run_command("{files} --control control --keep sent", input: answer)
    expect outcome.exit_code == exit_code
    expect not outcome.stdout.contains("old file")
    expect out_and_sent() == ("last week", "last year")
  })
}

test "nor does one whose payroll changes, at any moment, unless it goes on to the end"
    with scenarios {
  operation = each(1..=80)
  with_tool(() => {
    (outcome, change) = sim.pause_at_file_operation(
      operation,
      1m,
      () => run_command("{files} -y --keep sent"),
      _ => write_file("payroll", "078 10000\r\n900100005\r\n"),
    )

    if operation == 80 { expect change is none }  // So no operation was left out.
    expect (outcome.exit_code, out_and_sent()) == (0, (converted, "last week"))
      or (outcome.exit_code, out_and_sent()) == (1, ("last week", "last year"))
  })
}

test "if the disk also fills, exit 1 still means that nothing was written" with scenarios {
  operation = each(1..=80)
  with_tool(() => {
    (outcome, _) = sim.pause_at_file_operation(
      operation,
      1m,
      () => run_command("{files} -y --keep sent"),
      _ => {
        write_file("payroll", "078 10000\r\n900100005\r\n")
        main_host().edit_disk(disk => disk.free_bytes = 0)
      },
    )

    saved = out_and_sent()
    expect outcome.exit_code != 1 or saved == ("last week", "last year")
    expect saved.0 == "last week" or saved == (converted, "last week")
  })
}

test "a FILE that can't be written, or mustn't be, is named after the question" with scenarios {
  (file, reason) = each(
    ("nowhere/sent.txt", `"nowhere/sent.txt": no such file or folder`),
    ("/dev/null", "it isn't a regular file"),
    (".", "it isn't a regular file"),
    ("fields", "it's one of the inputs"),
    ("examples", "it's one of the inputs"),
    ("./payroll", "it's one of the inputs"),
    ("control", "it's one of the inputs"),
    ("to-payroll", "it's one of the inputs"),
    ("./out", "it's OUT itself"),
    ("to-out", "it's OUT itself"),
  )
  out = each("out", "to-out")
  with_tool(() => {
    make_link("payroll", "to-payroll")
    make_link("out", "to-out")
    names = ["fields", "examples", "payroll", "control", "out"]
    had = names.map(name => read_file(name))
    command = "fields examples payroll {out} --control control --keep {file}"
    expect run_command(command, input: "y\n") == CommandResult {
      exit_code: 2,
      stdout: shown + shown_frame + prompt,
      stderr: "rearrange: can't keep the old file as {file}: {reason}\n",
    }

    expect names.map(name => read_file(name)) == had
  })
}

test "whatever fails, the old file is still whole, in OUT or in FILE" with scenarios {
  (out, file) = each(("out", "sent"), ("link", "archive/sent"))
  with_tool(() => {
    make_link("out", "link")
    write_file("archive/sent", "last year")
    outcome = simulate(() => run_command("fields examples payroll {out} -y --keep {file}"))
    if each(true, false) { power_loss() }

    saved = (read_file("out"), read_file(file))
    expect saved == (converted, "last week")
      or (outcome.exit_code != 0
        and saved.0 == "last week"
        and saved.1 is some("last week" | "last year"))
  })
}

test "two runs that keep act as if one ran after the other, so neither's file is lost"
    with scenarios {
  with_tool(() => {
    write_file("other", "444400700\n")
    check_concurrent(
      "{files} -y --keep sent",
      "fields examples other out -y --keep {each("sent", "also-sent")}",
    )
  })
}

const last_operation = 100

test "wherever OUT comes to lead, at any moment, the file that's kept is the one that's replaced"
    with scenarios {
  set_time_limit(120s)
  operation = each(1..=last_operation)
  (out, from, to): (Str, Path, Path) = each(
    ("link", "to-january", "link"),
    ("link", "to-nothing", "link"),
    ("link", "to-sent", "link"),
    ("link", "spare", "outbox"),
    ("outbox/dec", "spare", "outbox"),
    ("outbox/dec", "empty", "outbox"),
    ("outbox/jan", "spare", "outbox"),
    ("outbox/jan", "empty", "outbox"),
  )
  originals = [("outbox/dec", "December"), ("spare/dec", "Spare"), ("spare/jan", "January")]
  with_tool(() => {
    for (path, text) in originals { write_file(path, text) }
    write_file("empty/other", "")
    make_link("outbox/dec", "link")
    make_link("spare/jan", "to-january")
    make_link("spare/new", "to-nothing")
    make_link("sent", "to-sent")
    (outcome, change) = sim.pause_at_file_operation(
      operation,
      1m,
      () => run_command("fields examples payroll {out} -y --keep sent"),
      _ => {
        if to.display() == "outbox" { rename("outbox", "moved") }
        rename(from, to)
      },
    )

    if operation == last_operation { expect change is none }  // So no operation was left out.
    held = ["outbox", "spare", "moved"].flat_map(folder => {
      ["dec", "jan", "new"].filter_map(name => read_file("{folder}/{name}"))
    })

    replaced = originals.map(original => original.1).filter(text => not held.has(text))
    expect (outcome.exit_code, held.count(text => text == converted), replaced.size) is (
      0,
      1,
      0 | 1,
    ) | (2, 0, 0)
    expect read_file("sent") == (replaced.first() else "last year")
    expect outcome.stdout.contains("Kept the old file") == not replaced.is_empty()
  })
}

test "a file that takes OUT's place is kept or left alone, until the rename itself" with scenarios {
  has_old_file = each(true, false)
  with_tool(() => {
    var lost = 0, stopped_late = 0
    for operation in 1..=last_operation {
      write_file("newer", "yesterday")
      write_file("sent", "last year")
      write_file("out", "last week")
      if not has_old_file { rename("out", "gone") }
      (outcome, change) = sim.pause_at_file_operation(
        operation,
        1m,
        () => run_command("{files} -y --keep sent"),
        _ => rename("newer", "out"),
      )

      if change is none { break }
      expect operation < last_operation
      if outcome.exit_code != 0 {
        expect (outcome.exit_code, read_file("out")) == (2, "yesterday")
      }

      if read_file("out") != "yesterday" and read_file("sent") != "yesterday" { lost += 1 }
      if outcome.exit_code != 0 and read_file("sent") != "last year" { stopped_late += 1 }
    }

    // No program can look at a name and replace it in one step.
    expect lost == 1

    // FILE stays as it was too, unless the file comes between FILE's rename and the last look.
    expect stopped_late == if has_old_file { 3 } else { 0 }
  })
}

// The mode and the group of everything in a folder, hidden or not.
fn permissions_in(folder: Path) -> List<(Int, Int)> {
  main_host().edit_disk(disk => {
    with Fs, Disk, FileInfo, FileControl = edit disk {
      opened = io.Folder.open_to_read(folder)
      :ok(entries) = FileInfo.read_folder(opened.handle) else panic("it's a folder")
      entries.map(entry => {
        found = file_details.metadata_in(opened, entry.name.utf8_lossy()) else panic("it's listed")
        (found.mode, found.group)
      })
    }
  })
}

fn set_permissions(path: Path, mode: Int, group: Int) {
  main_host().edit_disk(disk => {
    with Fs, Disk, FileInfo, FileControl = edit disk {
      file_details.chown(path, none, group)
      file_details.chmod(path, mode)
    }
  })
}

test "the copy of a private file is private from the start" with scenarios {
  operation = each(1..=last_operation)
  with_tool(() => {
    set_permissions("out", 0o600, 0)
    write_file("archive/november", "November")
    set_permissions("archive/november", 0o600, 0)
    (outcome, seen) = sim.pause_at_file_operation(
      operation,
      1m,
      () => run_command("{files} -y --keep archive/sent"),
      _ => permissions_in("archive"),
    )

    expect outcome.exit_code == 0
    if seen is some(found) { expect found.all(((mode, _)) => mode == 0o600) }
  })
}

test "at no moment is it open to more people, whatever the umask or the file that it replaces"
    with scenarios {
  set_time_limit(120s)
  (mode, umask) = (each(0o600, 0o640, 0o604), each(0o022, 0))
  earlier: (Int, Int)? = each(none, (0o644, 0), (0o660, 9), (0o666, 7))
  with_tool(() => {
    main_host().edit_disk(disk => disk.default_umask = umask)
    for operation in 1..=last_operation {
      set_permissions("out", mode, 7)
      write_file("archive/sent", "last year")
      match earlier {
        some((its_mode, its_group)) => set_permissions("archive/sent", its_mode, its_group)
        none => remove_file("archive/sent")
      }

      (outcome, seen) = sim.pause_at_file_operation(
        operation,
        1m,
        () => run_command("{files} -y --keep archive/sent"),
        _ => permissions_in("archive"),
      )

      expect (outcome.exit_code, permissions_in("archive")) == (0, [(mode, 7)])
      found = seen else return
      wider = found.filter(((seen_mode, group)) => {
        // In another group, anyone could count as a member or as an outsider.
        for_anyone = (mode >> 3) & mode & 0o7
        allowed = if group == 7 { mode } else { 0o700 | (for_anyone << 3) | for_anyone }
        (seen_mode & 0o077 & ~allowed) != 0
      })

      expect wider.is_empty() or (wider.size == 1 and wider.first() == earlier)
    }

    panic("an operation was left out")
  })
}
