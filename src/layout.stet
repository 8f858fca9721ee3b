// The source record's fields, as the clerk names them.

pub table Kind    | is_numeric: Bool | is_money: Bool | is_account: Bool | may_be_blank: Bool {
  text            | false            | false          | false            | true
  code            | false            | false          | false            | true
  account         | false            | false          | true             | false
  numeric_account | true             | false          | true             | false
  number          | true             | false          | false            | false
  amount          | true             | true           | false            | false
  wage            | true             | true           | false            | false
  skip            | false            | false          | false            | true
}

pub type Width = Int where 1 <= it <= 999
pub type Decimals = Int where 0 <= it <= 9

pub table Point | byte: u8 {
  period        | '.'
  comma         | ','
}

pub data Field {
  name: Text,
  at: Size,
  width: Width,
  kind: Kind,
  decimals: Decimals = 0,
  point: Point? = none,  // This is none if the decimals are only implied.
} where point is none or decimals > 0

pub fn Field.has_whole_part(self) -> Bool { @width > @decimals + Int(@point is not none) }

pub fn Field.cell(self, record: [u8]) -> [u8] { record[@at..@at + @width] }

// The same for proofs, which may pass a record that's too short.
pub spec fn Field.cell_in(self, record: [u8]) -> [u8] {
  if @at + @width <= record.size { record[@at..@at + @width] } else { [] }
}

pub data Layout { fields: List<Field>, width: Size }

pub data BadLayout { message: Text }

// Reads a line such as "net_pay 9 wage 2" for each field, in the order that the record has them.
pub fn parse(text: Str) -> Layout {
  var fields = List<Field>(), width: Size = 0
  for index, line in text.trim_prefix("\u{feff}").lines() {
    words = line.cut('#').0.words().list()
    if words.is_empty() { continue }

    field = parse_field(words, width) catch e {
      fail BadLayout { message: "line {index + 1}: {e.message}" }
    }

    if fields.any(other => other.name == field.name) {
      fail BadLayout { message: "line {index + 1}: there's already a field named {field.name}" }
    }

    width += field.width
    fields.push(field)
  }

  if fields.count(field => field.kind is :wage) != 1 {
    fail BadLayout { message: "exactly one field must be of the kind wage" }
  }

  Layout { fields, width }
}

fn parse_field(words: [Str], at: Size) -> Field {
  if not (3 <= words.size <= 4) {
    fail BadLayout { message: "expected NAME WIDTH KIND, and for money its DECIMALS" }
  }

  width = parse_width(words[1]) else fail BadLayout { message: "the width must be from 1 to 999" }
  kind = Kind.from_name(words[2]) else {
    names = Kind.all.map(known => known.name).join(", ")
    fail BadLayout { message: "the kind must be one of {names}" }
  }

  field = Field { name: words[0], at, width, kind }
  if not kind.is_money {
    if words.size == 4 {
      fail BadLayout { message: "only an amount or the wage has decimals" }
    }

    return field
  }

  if words.size == 3 { fail BadLayout { message: decimals_help } }
  (point, decimals) = parse_decimals(words[3]) else fail BadLayout { message: decimals_help }
  if decimals + Int(point is not none) > width {
    fail BadLayout { message: "the field is too narrow for its decimals" }
  }

  Field { ..field, decimals, point }
}

const decimals_help =
  "give the decimals: 2 if 12.50 is written 1250, .2 or ,2 if it has a point, or 0"

pub fn parse_width(word: Str) -> Width? { Width.of(try word.parse_digits(10)) }

fn parse_decimals(word: Str) -> (Point?, Decimals)? {
  match word.bytes {
    [digit] if digit is '0'..='9' => (none, Int(digit - '0'))
    ['.', digit] if digit is '1'..='9' => (:period, Int(digit - '0'))
    [',', digit] if digit is '1'..='9' => (:comma, Int(digit - '0'))
    else => none
  }
}
