// A made-up factory and provider, for tests. Both format a worker's values straight from the
// README's words, and share no code with the command.
import random
import sim

pub type Align = left | right | zeros

// A width of 0 stands for fixed text.
pub data Column { field: Size, width: Size, align: Align, point: Text = "", fixed: Text = "" }

pub data Heading { kind: Text, decimals: Size }

pub data Office { headings: List<Heading>, source: List<Column>, provider: List<Column> }

// A worker has a text for each field. A number's is its digits, in its smallest unit.
pub data Worker { values: List<Text> }

pub fn any_office() -> Office {
  var kinds: List<Text> = []
  for _ in 0..Sim.below(5) {
    kinds.push(sim.one_of(["text", "text", "code", "account", "number", "amount", "skip"]))
  }

  kinds.insert(Sim.below(kinds.size + 1), "wage")
  kinds.insert(Sim.below(kinds.size + 1), sim.one_of(["account", "numeric_account"]))

  var office = Office { headings: [], source: [], provider: [] }
  for field, kind in kinds {
    heading = Heading { kind, decimals: if kind is "wage" | "amount" { Sim.below(4) } else { 0 } }
    extra = if kind == "wage" { 14 } else { sim.one_of([2, 5, 14, 42]) }
    var source = any_column(heading, field, max(heading.decimals, 1) + Sim.below(extra))
    source.width += source.point.size
    office.headings.push(heading)
    office.source.push(
      if kind == "account" and source.align is :zeros {
        Column { ..source, align: :left }
      } else {
        source
      }
    )

    is_needed = kind is "wage" | "account" | "numeric_account"
    for _ in 0..if kind == "skip" { 0 } else { sim.one_of([Int(is_needed), 1, 1, 2]) } {
      width = max(heading.decimals + 2, source.width + Sim.below(7) - 3)
      office.provider.insert(Sim.below(office.provider.size + 1), any_column(heading, field, width))
    }
  }

  for _ in 0..Sim.below(4) {
    fixed = sim.one_of(["0", "00", " ", "1", "A", ".", "PAYROLL OF THE GARMENT FACTORY, LTD"])
    office.provider.insert(Sim.below(office.provider.size + 1), Column {
      field: 0,
      width: 0,
      align: :left,
      fixed,
    })
  }

  office
}

fn any_column(heading: Heading, field: Size, width: Size) -> Column {
  align = Align.all[Sim.below(if heading.kind is "text" | "code" | "skip" { 2 } else { 3 })]
  Column {
    field,
    width,
    align,
    point: if heading.decimals > 0 { sim.one_of(["", ".", ","]) } else { "" },
  }
}

// If `is_payable` is false, the values may be too long for the provider.
pub fn Office.any_worker(self, is_payable: Bool) -> Worker {
  var values = List<Text>()
  for field, heading in @headings {
    most = @longest(field, is_payable)
    values.push(any_value(heading.kind, sim.one_of([most, Sim.below(most + 1)])))
  }

  Worker { values }
}

// The worker's first account that's sent and has no digit from 1 to 9, in the provider's order.
pub fn Office.missing_account(self, worker: Worker) -> Size? {
  @provider.first_where(
    column => column.width > 0
      and @headings[column.field].kind is "account" | "numeric_account"
      and not "123456789".bytes.any(digit => worker.values[column.field].has(digit))
  )?.field
}

// Like `any_worker`, but every account that's sent has such a digit.
pub fn Office.any_account_holder(self, is_payable: Bool) -> Worker {
  var worker = @any_worker(is_payable)
  while @missing_account(worker) is some(field) {
    worker.values[field] = @any_worker(is_payable).values[field]
  }

  worker
}

// The examples that the README advises: the longest values, then the shortest, and all different.
pub fn Office.telling_workers(self) -> List<Worker> {
  [
    Worker {
      values: List.filled_by(
        @headings.size,
        field => "{field + 1}".pad_end(@longest(field, true), '9'),
      ),
    },
    Worker { values: List.filled_by(@headings.size, field => "{field + 2}") },
  ]
}

// The clerk's `turn`th try at a field, unlike the last try and the other fields. A text is in
// Bengali if it has room, unless the question asks for something else.
pub fn Office.answer(self, field: Size, turn: Size, question: Str) -> Text {
  size = @longest(field, true)
  alphabet = if @headings[field].kind != "text" {
    "123456789"
  } else if size < 3 or question.contains("from A to Z") {
    "ABCDEFGHIJKLMNOPQRSTUVWXYZ"
  } else {
    "কখগঘচছজঝটঠড"
  }

  letters = alphabet.char_list()
  var text = "{letters[(field + turn) % letters.size]}", rng = random.new(field * 100 + turn)
  while text.size < size { text.push_char(letters[rng.below(letters.size)]) }
  text.first_bytes(size)
}

fn Office.longest(self, field: Size, is_payable: Bool) -> Size {
  var most = @source[field].width - @source[field].point.size
  for column in @provider {
    if is_payable
        and column.width > 0
        and column.field == field
        and @headings[field].kind != "text" {
      most = min(most, column.width - column.point.size)
    }
  }

  most
}

// The alphabets are small, so that fields often look like each other and like the fixed text.
fn any_value(kind: Str, size: Size) -> Text {
  alphabet = match kind {
    "text" | "code" | "skip" => "AB01 "
    "account" => "A0012"
    else => "00129"
  }

  var text = ""
  for _ in 0..size { text.push(sim.one_of(alphabet.bytes)) }
  if kind is "text" | "code" | "skip" { return text.trim() }
  digits = if kind == "account" { text[..] } else { text[text.skip(0, "0")..] }
  if digits.is_empty() { "0" } else { digits }
}

// Makes a value's last decimals zeros, as many as `count`, but never its first digit.
pub fn Office.round(self, edit worker: Worker, field: Size, count: Size) {
  value = copy worker.values[field]
  zeros = min(min(count, @headings[field].decimals), max(value.size - 1, 0))
  worker.values[field] = value[..value.size - zeros] + "0".repeat(zeros)
}

// How many decimals a value has, not counting zeros at the end.
pub fn Office.decimals_of(self, worker: Worker, field: Size) -> Size {
  decimals = @headings[field].decimals
  digits = worker.values[field].pad_start(decimals, '0').last_bytes(decimals)
  (digits.bytes.find_last_where(digit => digit != '0') else -1) + 1
}

pub fn Office.wage_of(self, worker: Worker) -> Int {
  field = @headings.find_where(heading => heading.kind == "wage") else panic("there's a wage")
  worker.values[field].to_int() else panic("a wage is a number")
}

pub fn Office.fields_file(self) -> Text {
  var text = ""
  for field, heading in @headings {
    text.add("f{field} {@source[field].width} {heading.kind}")
    if heading.kind is "wage" | "amount" { text.add(" {@source[field].point}{heading.decimals}") }
    text.add("\n")
  }

  text
}

pub fn Office.examples_file(self, workers: [Worker]) -> Text {
  workers
    .map(
      worker => "{@source_record(worker)}\n{@provider_record(worker) else panic("it's payable")}\n"
    )
    .join("")
}

// One example, whose source has another field at its end that the provider ignores.
pub fn Office.example_with(self, worker: Worker, cell: Str) -> Text {
  "{@source_record(worker)}{cell}\n{@provider_record(worker) else panic("it's payable")}\n"
}

pub fn Office.source_record(self, worker: Worker) -> Text {
  @record(@source, worker) else panic("values are made to fit the source")
}

pub fn Office.sends(self, field: Size) -> Bool {
  @provider.any(column => column.width > 0 and column.field == field)
}

// A source record whose unsent fields may be blank, or hold something other than their kind.
pub fn Office.untidy_record(self, worker: Worker) -> Text {
  var record = ""
  for column in @source {
    cell = @record([column], worker) else panic("values are made to fit the source")
    junk =
      sim.one_of(["", "N/A", "-1", "1 2", "1.5"]).first_bytes(column.width).pad_end(column.width)
    record.add(if @sends(column.field) or Sim.below(3) == 0 { cell } else { junk })
  }

  record
}

// This is none if the provider has no room for one of the worker's numbers or codes.
pub fn Office.provider_record(self, worker: Worker) -> Text? { @record(@provider, worker) }

fn Office.record(self, columns: [Column], worker: Worker) -> Text? {
  var record = ""
  for column in columns {
    record.add(column.fixed)
    if column.width == 0 { continue }

    heading = @headings[column.field]
    var value = copy worker.values[column.field]
    if heading.kind == "text" { value = value.first_bytes(column.width) }
    if not column.point.is_empty() {
      value = value.pad_start(min(heading.decimals + 1, column.width - 1), '0')
      value.insert(value.size - heading.decimals, column.point)
    }

    if value.size > column.width { return none }
    spare = column.width - value.size
    record.add(match column.align {
      :left => value + " ".repeat(spare)
      :right => " ".repeat(spare) + value
      :zeros => "0".repeat(spare) + value
    })
  }

  record
}
