import sim
import ./model
import ./samples

fn learned(fields: Str, lines: [Str]) -> Mapping { samples.learned(fields, lines.join("\n")) }

fn questions(fields: Str, lines: [Str]) -> List<Text> {
  _ = learned(fields, lines) catch Doubtful(e) {
    return e.doubts.map(doubt => "{doubt.field}: {doubt.question}")
  }

  []
}

fn refusal(fields: Str, lines: [Str]) -> Text {
  _ = learned(fields, lines) catch NoMapping(e) { return e.message }
  "accepted"
}

test "moves, padding and fixed text are learned from two examples" {
  found = learned(samples.fields, [
    "Josefina0417  L1001250",
    "PAY00000417/ 12.50 Josef  ",
    "Li      123456L2073519",
    "PAY00123456/735.19 Li     ",
  ])
  expect found.moves == samples.bank().moves
  expect found.rearrange("Mohammed98    L3000005") == "PAY00000098/  0.05 Moham  \n".bytes
}

test "a field can be sent twice" {
  found = learned("net 4 wage 2", ["1250", "1250=12,50", "0007", "0007=0,07 "])
  expect found.rearrange("0310") == "0310=3,10 \n".bytes
}

test "an amount that's all decimals can be sent with a point" {
  found =
    learned("rate 4 amount 4\nnet 3 wage 0", ["1234567", "0.1234|567", "0750008", "0.0750|008"])
  expect found.rearrange("0005120") == "0.0005|120\n".bytes
}

test "two fields that are equal in every example are in doubt, until one tells them apart" {
  fields = "gross 3 amount 0\nnet 3 wage 0"
  expect questions(fields, ["120120", "120", "345345", "345"]) == [
    "gross: columns 1-3 could hold gross or net. Give an example in which those two are quite different.",
    "net: columns 1-3 could hold net or gross. Give an example in which those two are quite different.",
  ]
  settled = learned(fields, ["120120", "120", "345345", "345", "500450", "450"])
  expect settled.moves.map(move => move.field.name) == ["net"]
}

test "a field that never changes could be fixed text, unless the clerk skips it" {
  lines = ["USD120", "120USD", "USD345", "345USD"]
  expect questions("unit 3 code\nnet 3 wage 0", lines) == [
    "unit: columns 4-6 could hold unit or fixed text. Give an example whose unit starts differently.",
  ]
  expect learned("unit 3 skip\nnet 3 wage 0", lines).rearrange("EUR999") == "999USD\n".bytes
}

test "a field that's always blank could be hiding in any spaces" {
  fields = "memo 3 text\nnet 3 wage 0"
  expect questions(fields, ["   120", "120   ", "   345", "345   "]).map(text => text.cut(':').0)
    == ["memo"]
  expect questions(fields, ["   120", "120", "   345", "345"]) == []
}

test "a name that's cut at a space leaves its width in doubt, until one has none" {
  fields = "name 6 text\nnet 1 wage 0"
  lines = ["Ana Li1", "Ana 1", "Bo    2", "Bo  2"]
  expect questions(fields, lines) == [
    "name: columns 1-4 could hold the start of name or fixed text. Give an example whose name starts differently. Fill all of name's columns with assorted letters from A to Z.",
  ]
  expect questions(fields, lines + ["Shirin3", "Shir3"]) == []
}

test "any space could be the initial of a Bengali name, until a name has plain letters" {
  fields = "name 9 text\nnet 1 wage 0"
  lines = ["রহম1", "1 রহম", "আল   2", "2 আল   "]
  expect questions(fields, lines) == [
    "name: column 2 could hold the start of name or fixed text. Give an example whose name starts differently. Fill all of name's columns with assorted letters from A to Z.",
  ]
  expect questions(fields, lines + ["Chowdhury3", "3 Chowdhury"]) == []
}

test "two copies of a repetitive name leave their boundary in doubt" {
  expect questions("name 3 text\nnet 1 wage 0", ["aaa1", "1aaaa", "b  2", "2b  b"]) == [
    "name: columns 2-4 could hold name in more than one way. Give an example with a long name unlike the others. Fill all of name's columns with assorted letters from A to Z.",
  ]
}

test "one example is never enough" {
  expect questions("id 2 account\nnet 3 wage 0", ["17345", "34517"]).size == 2
}

test "a mistyped example is pointed out" {
  lines = ["1234120", "120-1234", "5678345", "345-5687", "9012678", "678-9012"]
  expect refusal("id 4 account\nnet 3 wage 0", lines)
    == "nothing explains column 5 of the provider's records. "
      + `It looks like id, but then line 4 should have "5678" and not "5687".`
}

test "examples can't teach it to drop an account's digits" {
  lines = ["0234120", "120-234", "0678345", "345-678"]
  expect refusal("id 4 account\nnet 3 wage 0", lines).starts_with("nothing explains column 5")
  expect refusal("id 4 numeric_account\nnet 3 wage 0", lines) == "accepted"
}

test "a mangled wage or account isn't taken for fixed text" {
  fields = "id 4 account\nnet 3 wage 0"
  expect refusal(fields, ["1234120", "120-234", "1234345", "345-234"])
    == "the provider's records don't hold a whole account number"
  expect refusal(fields, ["1234987", "98-1234", "5678987", "98-5678"])
    == "the provider's records don't hold the whole wage"
}

test "an account that never changes isn't taken for fixed text, when another one is sent" {
  fields = "bank 6 account\nphone 4 account\nnet 3 wage 0"
  lines = ["0012341711567", "1234|1711|567", "0012349822008", "1234|9822|008"]
  expect questions(fields, lines) == [
    "bank: it's the same in every example, so the fixed text could be a copy of it that has lost digits. Give an example whose bank is quite different.",
  ]

  // One more example shows whether those digits are the worker's or the factory's own.
  expect refusal(fields, lines + ["0098765555100", "9876|5555|100"])
    .starts_with("nothing explains column 1")
  expect refusal(fields, lines + ["0098765555100", "1234|5555|100"]) == "accepted"
}

test "a field that's bad in an example isn't sent, and raises no doubt" {
  fields = "bank 4 account\nphone 4 account\ngross 3 amount 0\nnet 3 wage 0"
  lines = ["88011711567567", "+88|1711|567", "    9822N/A308", "+88|9822|308"]
  ordered = if each(true, false) { copy lines[..] } else { lines[2..] + lines[..2] }
  expect learned(fields, ordered).moves.map(move => move.field.name) == ["phone", "net"]
}

const no_digit: Text = "no example has a good value for it with a digit from 1 to 9, so none shows "
  + "whether it's sent. Give an example that has one, or make its kind skip if it's never sent."

test "a number that's bad or zero in every example could be the zeros in the fixed text" {
  (kind, zero) = each(("number", "0000"), ("amount 0", "0   "), ("amount .2", "0.00"))
  fields = "id 2 account\nbonus 4 {kind}\nnet 3 wage 0"
  lines = ["17{each("    ", "N/A ")}567", "17|000|567", "25{zero}308", "25|000|308"]
  expect questions(fields, lines) == ["bonus: {no_digit}"]
}

test "an example with a bonus shows whose zeros they are, and is needed even without zeros" {
  fields = "id 2 account\nbonus 3 amount 0\nnet 3 wage 0"
  lines = ["17   567", "17|000|567", "25000308", "25|000|308"]
  expect refusal(fields, lines + ["39250124", "39|000|124"]) == "accepted"
  expect refusal(fields, lines + ["39250124", "39|250|124"]).starts_with("line 1: bonus is blank")
  expect questions(fields, ["17   567", "17|567", "25000308", "25|308"]) == ["bonus: {no_digit}"]
}

test "a second account with no digit from 1 to 9 could be the zeros in the fixed text" {
  (kind, bad, unused) = each(
    ("account", "    ", "0000"),
    ("account", "    ", "N/A "),
    ("numeric_account", "    ", "0000"),
    ("numeric_account", "N/A ", "   0"),
  )
  fields = "id 2 account\nsavings 4 {kind}\nnet 3 wage 0"
  lines = ["17{bad}567", "17|0000|567", "25{unused}308", "25|0000|308"]
  expect questions(fields, lines) == ["savings: {no_digit}"]

  // An example with such a digit shows whose zeros they are, and is needed even without zeros.
  expect refusal(fields, lines + ["390070124", "39|0000|124"]) == "accepted"
  expect refusal(fields, lines + ["390070124", "39|0070|124"]).starts_with("line 1: savings ")
  expect questions(fields, ["17{bad}567", "17|567", "25{unused}308", "25|308"])
    == ["savings: {no_digit}"]
}

test "an unsent account needs a digit from 1 to 9, even if it's bad in no example" {
  fields = "id 2 account\nsavings 4 account\nnet 3 wage 0"
  expect questions(fields, ["17N/A 567", "17|0|567", "25CASH308", "25|0|308"])
    == ["savings: {no_digit}"]

  // One that's sent needs none.
  expect refusal(fields, ["17N/A 567", "17|N/A |567", "25CASH308", "25|CASH|308"]) == "accepted"
}

test "a digit in a bad value doesn't show that a field is left out" {
  fields = "id 2 account\nbonus 3 amount 0\nnet 3 wage 0"
  expect questions(fields, ["17-50567", "17|567", "25000308", "25|308"]) == ["bonus: {no_digit}"]
}

test "examples that no reading fits are refused, even if a field is always zero" {
  fields = "id 2 account\nbonus 3 amount 0\nnet 3 wage 0"
  expect refusal(fields, ["17000567", "17|56", "25000308", "25|30"]).starts_with("nothing explains")
  expect refusal(fields, ["00000567", "|567", "00000308", "|308"])
    == "the provider's records don't hold a whole account number"
}

test "a bonus and a fine that differ only by a blank are in doubt, until they really differ" {
  fields = "id 2 account\nbonus 3 amount 0\nfine 3 amount 0\nnet 3 wage 0"
  lines = ["17   000567", "17|000|567", "25500500308", "25|500|308"]
  expect questions(fields, lines) == [
    "bonus: it has the same digits as fine in every example, taking a blank or a bad value as zero. Give an example in which those two differ.",
    "fine: it has the same digits as bonus in every example, taking a blank or a bad value as zero. Give an example in which those two differ.",
  ]
  expect refusal(fields, lines + ["39250100124", "39|100|124"]) == "accepted"
  expect refusal(fields, lines + ["39250100124", "39|250|124"])
    .starts_with("line 1: bonus is blank")

  // Zeros at the end count, and it doesn't matter if neither is sent.
  expect refusal(fields, lines[..2] + ["25050500308", "25|500|308"]) == "accepted"
  expect refusal(fields, [lines[0], "17|567", lines[2], "25|308"]) == "accepted"
}

test "if no reading fits without the bad fields, they're named with their lines" {
  fields = "id 2 number\nbank 4 account\nnet 3 wage 0"
  expect refusal(fields, ["171234567", "1234|567", "25    308", "    |308"]).starts_with(
    "line 3: bank is blank. No reading fits without that field: nothing explains column 1"
  )
  expect refusal(fields, ["  1234567", "1234|567", "259876N/A", "9876|567"])
    == `line 1: id is blank; line 3: net should be only digits, but is "N/A". `
      + "No reading fits without those fields: the provider's records don't hold the whole wage"
}

test "no example is asked for while a bad field leaves nobody paid" {
  fields = "bank 4 account\nphone 4 account\ngross 3 amount 0\nnet 3 wage 0"
  expect refusal(fields, ["12341711567567", "1234|567", "    9822308308", "1234|308"])
    == "line 3: bank is blank. No reading fits without that field: "
      + "the provider's records don't hold a whole account number"

  // With the phone sent, it's only gross and net that are left to tell apart.
  expect questions(fields, ["12341711567567", "1711|567", "    9822308308", "9822|308"]).size == 2
}

test "a wage has to be small enough to add up" {
  fields = "net 19 wage 0"
  small = "1".pad_start(19)
  large = "9".repeat(18)
  expect refusal(fields, [small, small, " {large}", " {large}"]) == "accepted"
  expect refusal(fields, [small, small, "9{large}", "9{large}"])
    == "a wage can have at most 18 significant digits"
}

test "however few the examples, a record is converted as the provider would or not at all" (
  count: u8,
) {
  office = model.any_office()
  file = office.examples_file(List.filled_by(1 + Int(count) % 6, _ => office.any_worker(true)))
  mapping = learned(office.fields_file(), [file]) catch Doubtful(_) { return }
  for _ in 0..20 {
    worker = office.any_worker(sim.one_of([true, false]))
    line = mapping.rearrange(office.source_record(worker)) catch :too_long(_) | :too_short(_) {
      continue
    }

    expect office.provider_record(worker).map(record => record + "\n") == line.utf8_lossy()
  }
}

fn any_place<T>(items: [T], is_wanted: fn(T) -> Bool) -> Size {
  sim.one_of(List.filled_by(items.size, at => at).filter(at => is_wanted(items[at])))
}

test "what's left of an account or an amount that never changes is never sent for everyone" (
  _seed: u32,
) {
  var office = model.any_office()
  field = any_place(office.headings, heading => {
    heading.kind is "account" | "numeric_account" | "amount" | "wage"
  })

  var workers = office.telling_workers()
  value = "{1 + Sim.below(9)}{office.any_worker(true).values[field][1..]}"
  for edit worker in workers { worker.values[field] = value }

  // This provider keeps some of the digits, and may put something between them.
  var mangled = ""
  significant = any_place(value.bytes, byte => byte is '1'..='9')
  for at, byte in value.bytes {
    if at == significant or Sim.below(3) > 0 { mangled.push(byte) }
    mangled.add(sim.one_of(["", "", ",", "-"]))
  }

  office.provider.retain(column => column.width == 0 or column.field != field)
  office.provider.push(model.Column { field, width: 0, align: :left, fixed: mangled })
  expect learned(office.fields_file(), [office.examples_file(workers)]) fails
}

test "a bonus is never sent as zeros because the examples had it blank or zero" (_seed: u32) {
  office = model.any_office()
  bonus = office.headings.find_where(heading => heading.kind is "number" | "amount") else return
  var workers = office.telling_workers()
  for edit worker in workers { worker.values[bonus] = "0" }

  // The first example's source has a blank where its zero was.
  at = office.source[..bonus].sum(column => column.width)
  width = office.source[bonus].width
  zeroed = office.examples_file(workers)
  file = zeroed[..at] + " ".repeat(width) + zeroed[at + width..]
  if office.sends(bonus) {
    expect learned(office.fields_file(), [file]) fails Doubtful { .. }
  }
}

test "a field with no real value in any example is asked about, whatever the provider has for it" (
  _seed: u32,
) {
  var office = model.any_office()
  fixed = sim.one_of(["", "0", "0000", "000000", "   ", "N/A", "NONE", "-"])
  office.provider.insert(Sim.below(office.provider.size + 1), model.Column {
    field: 0,
    width: 0,
    align: :left,
    fixed,
  })

  kind = sim.one_of(["number", "amount 2", "account", "numeric_account"])
  workers = office.telling_workers()
  var cells: List<Str> = [sim.one_of(["0000", "0   ", "  00"])]
  cells.insert(Sim.below(2), sim.one_of(["0000", "    ", "N/A ", "CASH"]))
  lines = List.filled_by(2, at => office.example_with(workers[at], cells[at])).join("")
  fields = "{office.fields_file()}extra 4 {kind}"
  expect questions(fields, [lines]).any(
    asked => asked.starts_with("extra: ") and asked.contains("1 to 9") and asked.contains("skip")
  )

  // Either answer settles it.
  expect questions("{office.fields_file()}extra 4 skip", [lines]) == []
  expect questions(fields, [lines, office.example_with(workers[0], "8765")]) == []
}

test "a field that a provider could be writing in another's place is asked about" (_seed: u32) {
  office = model.any_office()
  sent = sim.one_of(office.provider.filter(column => column.width > 0)).field
  workers = office.telling_workers()
  var unpaid = copy workers[1]
  unpaid.values[sent] = "0"

  // The twin has the digits of the field that's sent, and something for "none" where that's zero.
  (kind, point) = sim.one_of([
    ("number", ""),
    ("amount 2", ""),
    ("amount .1", "."),
    ("account", ""),
    ("account", "-"),
    ("numeric_account", ""),
  ])
  var lines = office.example_with(unpaid, sim.one_of(["", "N/A", "000"]).pad_end(60))
  for worker in workers {
    var cell = sim.one_of(["", "00"]) + worker.values[sent]
    cell.insert(cell.size - 1, point)
    lines.add(office.example_with(worker, cell.pad_start(60)))
  }

  fields = "{office.fields_file()}twin 60 {kind}"
  named = questions(fields, [lines]).map(asked => asked.cut(':').0)
  expect named.has("twin") and named.has("f{sent}")

  // An example in which they differ settles it.
  other = office.example_with(workers[1], "{workers[1].values[sent]}{point}7".pad_start(60))
  expect questions(fields, [lines, other]) == []
}

test "a long example and a short one settle every doubt" (_seed: u32) {
  office = model.any_office()
  mapping = samples.mapping_of(office)
  for _ in 0..20 {
    worker = office.any_worker(true)
    expect office.provider_record(worker).map(record => record + "\n")
      == mapping.rearrange(office.source_record(worker)).utf8_lossy()
  }
}

test "a clerk who does just what's asked soon settles every doubt" (_seed: u32) {
  office = model.any_office()
  var worker = office.any_worker(true)
  for field, heading in office.headings {
    if heading.kind == "text" and Sim.below(2) == 0 {
      worker.values[field] = office.answer(field, 0, "")
    }
  }

  var workers: List<model.Worker> = [worker]
  for turn in 1..=5 {
    _ = learned(office.fields_file(), [office.examples_file(workers)]) catch Doubtful(e) {
      for doubt in e.doubts {
        field = doubt.field[1..].to_int() else panic("the fields are numbered")
        worker.values[field] = office.answer(field, turn, doubt.question)
      }

      workers.push(worker)
    }
  }

  expect questions(office.fields_file(), [office.examples_file(workers)]) == []
}

test "a mapping that gets any example wrong is noticed" {
  given = examples.parse(
    samples.source(),
    "Josefina0417  L1001250\nPAY00000417/ 12.50 Josef  \nLi      123456L2073519\nPAY00123456/735.19 Li     ",
  )
  var wrong = samples.bank()
  expect gives_examples(wrong, given)

  match each(0..4) {
    0 => wrong.template[0] = 'B'
    1 => wrong.moves[2].padding = :spaces_before
    2 => wrong.moves[2].padding = :unknown
    else => wrong.ending = :crlf
  }

  expect not gives_examples(wrong, given)
}
