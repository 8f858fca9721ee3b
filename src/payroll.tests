import sim
import system { FakeDisk }
import ./doubts { Doubt, Doubtful }
import ./frames { Frame, TooNarrow }
import ./model
import ./refusals { WantedLines }
import ./samples { good }
import ./saving
import ./shares { Division }
import ./totals { Totals }

with Fs, Disk, FileInfo, FileControl = FakeDisk.new()

fn converted(mapping: Mapping, payroll: Str) -> (Text, Totals) {
  io.save("payroll", payroll)
  var input = io.reader("payroll"), output = List<u8>()
  balance = convert(mapping, edit input, bytes => output.extend(bytes))
  (output.utf8_lossy(), balance.after)
}

fn refusal(record: Str) -> Text {
  _ = converted(samples.bank(), good.repeat(5) + record + good.repeat(5)) catch BadPayroll(e) {
    return e.message
  }

  "accepted"
}

test "a payroll comes out as the provider would write it, whatever its line endings" (count: u8) {
  office = model.any_office()
  mapping = samples.mapping_of(office)
  var payroll: Text = sim.one_of(["", "\u{feff}"]), expected = "", wages = 0
  workers = 1 + Int(count) % 30
  for _ in 0..workers {
    worker = office.any_account_holder(true)
    payroll.add(office.source_record(worker) + sim.one_of(["\n", "\n", "\r\n", "\r\n", "\n\n"]))
    expected.add("{office.provider_record(worker) else panic("it's payable")}\n")
    wages += office.wage_of(worker)
  }

  unended = payroll.trim_suffix("\r\n").trim_suffix("\n")
  expect converted(mapping, sim.one_of([payroll[..], unended]))
    == (expected, Totals { workers, wages })
}

// The plain version, which takes a line at a time.
pub fn plainly_converted(mapping: Mapping, payroll: Str) -> Text {
  io.save("payroll", payroll)
  var input = io.reader("payroll"), output = List<u8>(), line: Size = 0
  var wanted = WantedLines.new(mapping)
  while input.read_line() is some(record) {
    line += 1
    if record.is_empty() { continue }

    var has_need = false
    refusals.find_needs(mapping, record, line, _ => has_need = true)
    if has_need {
      wanted.add(mapping, record, line)
    } else {
      output.append(mapping.rearrange(record) catch _ { panic("a record that needs nothing fits") })
    }
  }

  found = wanted.doubts(mapping)
  if not found.is_empty() { fail Doubtful { doubts: found } }
  if output.is_empty() { fail BadPayroll { message: "it has no records" } }
  output.utf8_lossy()
}

fn shared_out(mapping: Mapping, payroll: Str, share_size: Size, read_size: Size) -> Text {
  io.save("payroll", payroll)
  division = Division {
    size: payroll.size,
    cores: 3,
    share_size,
    read_size,
    sync_size: 100,
    looks: 2,
  }

  _ = saving.save_as_out(mapping, Frame {}, "payroll", division)
  io.read("out").utf8_lossy()
}

fn answer(conversion: fn() -> Text fails BadPayroll | Doubtful | TooNarrow | io.Error) -> Text {
  conversion() catch failure {
    match failure {
      BadPayroll(e) => e.message
      Doubtful(e) => "{e.doubts}"
      TooNarrow(e) => fail e
      io.Error(e) => fail e
    }
  }
}

test "a payroll gets the plain version's answer, however it's damaged" (count: u8) {
  office = model.any_office()
  mapping = samples.mapping_of(office)
  usual = sim.one_of(["\n", "\r\n"])
  odd = sim.one_of(["\n", "\r\n", "\n\r\n", "\r\r\n", "\r", "", " \n", "\t", "\n\u{feff}"])
  is_payable = sim.one_of([true, false])
  var payroll: Text = sim.one_of(["", "\u{feff}"])
  for _ in 0..Int(count) % 30 {
    fits = is_payable or Sim.below(9) > 0
    worker = if Sim.below(30) == 0 {
      office.any_worker(fits)
    } else {
      office.any_account_holder(fits)
    }

    payroll.add(office.source_record(worker))
    payroll.add(if Sim.below(12) == 0 { odd } else { usual })
  }

  expected = answer(() => plainly_converted(mapping, payroll))
  expect answer(() => converted(mapping, payroll).0) == expected
  expect answer(() => shared_out(mapping, payroll, 1 + Sim.below(900), 1 + Sim.below(500)))
    == expected
}

test "a payroll that starts or ends oddly gets the plain version's answer" {
  mapping = samples.bank()
  start = each("", "\u{feff}", "\u{feff}\u{feff}", "\n\u{feff}", "\r\n")
  payroll = start + good.repeat(each(0, 1, 4)).trim_end() + each("", "\r", "\n\r", "\r\n")
  expected = answer(() => plainly_converted(mapping, payroll))
  expect answer(() => converted(mapping, payroll).0) == expected
  expect answer(() => shared_out(mapping, payroll, each(1, 22, 23, 24), each(2, 23, 99)))
    == expected
}

test "an empty payroll is refused, but one worker with no wage isn't" {
  expect converted(samples.bank(), "") fails BadPayroll { message: "it has no records" }
  expect converted(samples.bank(), "Li      123456L1000000").1 == Totals { workers: 1, wages: 0 }
}

test "a record that can't be converted is reported with its line" {
  expect refusal("Li      123456L1100000\n")
    == "line 6: net needs 7 columns, but the provider has room for only 6"
  expect refusal("Li      123456L1-00005\n") == `line 6: net should be only digits, but is "-00005"`
  expect refusal("Li            L1000005\n") == "line 6: account is blank"
  expect refusal("Li      123456L100005\r\n") == "line 6: expected 22 columns, but there are 21"
  expect refusal("Li      123456L10000050\n") == "line 6: expected 22 columns, but there are 23"
  expect refusal("Li      123456L\n000005\n") == "line 6: expected 22 columns, but there are 15"
}

test "an account with no digit from 1 to 9 is refused, and never asked for as an example" {
  fields = "account 6 account\nnet 3 wage 0"
  mapping = samples.learned(fields, "123   456\n456123  \n789   012\n012789  ")
  cell = each("000   ", "CASH  ", "000000", "0     ")  // It fits, is long, has no room or is short.
  expect answer(() => converted(mapping, "1234  456\n{cell}456\n").0)
    == "line 2: account should have a digit from 1 to 9, but is \"{cell}\""
}

test "the first worker without an account stops the conversion, in any office" (count: u8) {
  office = model.any_office()
  mapping = samples.mapping_of(office)
  workers = List.filled_by(Int(count) % 30, _ => office.any_account_holder(true))
    + List.filled_by(3, _ => office.any_worker(true))
  payroll = workers.map(worker => "{office.source_record(worker)}\n").join("")
  got = answer(() => converted(mapping, payroll).0)
  for index, worker in workers {
    field = office.missing_account(worker) else continue
    expect got.starts_with("line {index + 1}: f{field} should have a digit from 1 to 9")
    return
  }

  expect got.lines().size == workers.size
}

test "all the examples that a payroll needs are asked for at once" {
  fields = "name 6 text\nnet 5 wage 0"
  given = "Ana   00120\n00120Ana  \nBob   00007\n00007Bob  \n"
  payroll = "Ana   01000\nLi    20000\nMariam03000\nJo    00001\n"
  expect converted(samples.learned(fields, given), payroll) fails Doubtful {
    doubts: [
      Doubt {
        field: "net",
        question: `no example needs more than 3 columns, but the payroll needs 5. Give payroll line 2 as an example: "Li    20000"`,
      },
      Doubt {
        field: "name",
        question: `no example needs more than 3 columns, but the payroll needs 6. Give payroll line 3 as an example: "Mariam03000"`,
      },
      Doubt {
        field: "name",
        question: `no example shows how a short one is padded. Give payroll line 2 as an example: "Li    20000"`,
      },
    ],
  }

  more = given + "Li    20000\n20000Li   \nMariam03000\n03000Maria\n"
  expect converted(samples.learned(fields, more), payroll)
    == ("01000Ana  \n20000Li   \n03000Maria\n00001Jo   \n", Totals { workers: 4, wages: 24001 })
}

test "any line that's asked for is taken as an example, until the payroll converts" (_seed: u32) {
  var office = model.any_office()
  account =
    office.headings.find_last_where(heading => heading.kind is "account" | "numeric_account")
  for field, heading in office.headings {
    if heading.kind != "wage" and field != account and Sim.below(2) == 0 {
      office.provider.retain(column => column.width == 0 or column.field != field)
    }
  }

  workers = List.filled_by(12, _ => office.any_account_holder(true))
  records = workers.map(worker => office.untidy_record(worker))
  wanted = workers.map(worker => "{office.provider_record(worker) else panic("it's payable")}\n")

  // These examples have only short values, so that the payroll needs more.
  fields = office.fields_file()
  var given = office.examples_file(List.filled_by(3, turn => model.Worker {
    values: List.filled_by(office.headings.size, field => "{1 + (field + turn) % 9}"),
  }))

  for _ in 0..=workers.size {
    mapping = samples.learned(fields, given) catch Doubtful(_) { return }
    (output, _) = converted(mapping, records.join("\n")) catch Doubtful(e) {
      for index, record in records {
        if e.doubts.any(doubt => doubt.question.contains("Give payroll line {index + 1} as")) {
          given.add("{record}\n{wanted[index]}")
        }
      }

      continue
    }

    expect output == wanted.join("")
    return
  }

  panic("it keeps asking for lines that it has been given")
}

test "an amount is sent if some example has as many decimals, and else it's asked for" (count: u8) {
  office = model.any_office()
  var given = office.telling_workers()
  var workers = List.filled_by(1 + Int(count) % 20, _ => office.any_account_holder(true))
  for field, heading in office.headings {
    if heading.decimals == 0 { continue }

    zeros = Sim.below(heading.decimals + 1)
    office.round(edit given[0], field, zeros)
    given[1].values[field] = "0"
    is_round = Sim.below(3) > 0
    for edit worker in workers {
      office.round(edit worker, field, if is_round { zeros } else { Sim.below(4) })
      if is_round and worker.values[field].size <= zeros { worker.values[field] = "0" }
    }
  }

  fields = office.fields_file()
  file = office.examples_file(given)
  mapping = samples.learned(fields, file) catch Doubtful(_) { return }

  // Each column asks for the first worker who has the most decimals there.
  var asked = List<Doubt>()
  for column in office.provider.filter(column => column.width > 0) {
    shown = office.decimals_of(given[0], column.field)
    needs = workers.map(worker => office.decimals_of(worker, column.field))
    at = needs.find_min_by(needed => -needed) else panic("there's a worker")
    if needs[at] <= shown { continue }

    asked.push(Doubt {
      field: "f{column.field}",
      question: "no example needs more than {shown.with_noun("decimal", "decimals")}, "
        + "but the payroll needs {needs[at]}. "
        + "Give payroll line {at + 1} as an example: \"{office.source_record(workers[at])}\"",
    })
  }

  lines = workers.map(worker => "{office.provider_record(worker) else panic("it's payable")}\n")
  expected = if asked.is_empty() { lines.join("") } else { "{asked}" }
  payroll = workers.map(worker => "{office.source_record(worker)}\n").join("")
  expect answer(() => converted(mapping, payroll).0) == expected
  expect answer(() => shared_out(mapping, payroll, 1 + Sim.below(900), 500)) == expected
}

test "a wage that's too large to be an example isn't asked for" {
  fields = "net 20 wage 2"
  point = each("", ".")
  given = ["123", "456"].map(digits => {
    "{digits.pad_start(20)}\n{"{digits[..1]}{point}{digits[1..]}".pad_start(21)}\n"
  })

  mapping = samples.learned(fields, given.join(""))
  expect converted(mapping, "9".repeat(18).pad_start(20)) fails Doubtful { .. }
  expect answer(() => converted(mapping, "9".repeat(19).pad_start(20)).0)
    == "line 1: a wage can have at most 18 significant digits"
}

test "the audit catches a mapping that makes two lines of one worker" {
  var broken = samples.bank()
  broken.template[0] = '\n'
  expect converted(broken, good.repeat(5)) fails BadPayroll {
    message: "the converted payroll doesn't balance, which is a bug in this command",
  }
}

test "names are cut between characters, and lines are counted, across several batches" {
  mapping = samples.bank()
  names = ["André B", "Li      ", "রহ  ", "Josefina", "Zoë    "]
  count = shuffles.compile(mapping).batch_size + 70
  payroll = List.filled_by(count, index => "{names[index % 5]}123456L1000005\n").join("")
  expect converted(mapping, payroll).0 == plainly_converted(mapping, payroll)

  spoiled = payroll + "Li            L1000005\n" + good.repeat(3)
  expect answer(() => shared_out(mapping, spoiled, spoiled.size, spoiled.size))
    == "line {count + 1}: account is blank"
}
