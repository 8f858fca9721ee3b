import ./layout { Kind }

fn field_of(kind: Kind) -> Field { Field { name: "pay", at: 0, width: 8, kind } }

fn pointed() -> Field { Field { ..field_of(:wage), decimals: 2, point: :period } }

fn value_in(field: Field, cell: Str) -> Text? {
  span = try find(field, cell)
  cell.bytes[span.start..span.end].utf8_lossy()
}

test "text loses only the spaces around it" {
  expect value_in(field_of(:text), " Ana Li ") == "Ana Li"
  expect value_in(field_of(:text), "        ") == ""
}

test "an account's leading zeros count unless the clerk calls them padding" {
  expect value_in(field_of(:account), "00120   ") == "00120"
  expect value_in(field_of(:numeric_account), "00120   ") == "120"
}

test "an amount starts at its first significant digit" {
  expect value_in(field_of(:wage), "  001200") == "1200"
  expect value_in(field_of(:wage), "00000000") == "0"
  expect value_in(pointed(), "00010.05") == "10.05"
  expect value_in(pointed(), "    0.05") == "5"
  expect value_in(pointed(), ".50     ") == "50"
  expect value_in(pointed(), "    0.00") == "0"
}

test "what isn't a number is refused" {
  expect value_in(field_of(:wage), each("    ", "-120", "1 20", "1.20", "12O0")) is none
  expect value_in(pointed(), each("1200", "120.0", "1,20", "1.2.00", ".", "5", "1.200")) is none
  expect value_in(field_of(:account), "    ") is none
  expect complaint(pointed(), " 1200") == `pay should be a number such as 1.00, but is " 1200"`
  expect complaint(pointed(), "  ") == "pay is blank"
}

test "a record has the right width and no control characters" {
  expect record_complaint("abc", 3) is none
  expect record_complaint("ab", 3) == "expected 3 columns, but there are 2"
  expect record_complaint("a\tc", 3) == "column 2 has a tab or another control character"
}
