fn parsed(file: Str) -> Examples { parse(layout.parse("name 3 text\nnet 2 wage 0"), file) }

fn refusal(file: Str) -> Text {
  _ = parsed(file) catch BadExamples(e) { return e.message }
  "accepted"
}

test "lines pair up, with or without empty ones between them" {
  expect parsed("\u{feff}Ana12\n12Ana\n\nLi 07\n07Li ") == Examples {
    pairs: [
      Example { source: "Ana12".bytes, wanted: "12Ana".bytes, source_line: 1, wanted_line: 2 },
      Example { source: "Li 07".bytes, wanted: "07Li ".bytes, source_line: 4, wanted_line: 5 },
    ],
    width: 5,
    ending: :lf,
  }
}

test "the provider's lines show its line ending" {
  expect parsed("Ana12\n12\r\nLi 07\n07").ending == :crlf
  expect refusal("Ana12\n12\r\nLi 07\n07\n") == "line 4: its line ending differs from line 2's"
}

test "a mistake is reported with its line" {
  expect refusal("\n") == "there are no examples"
  expect refusal("Ana12\n") == "line 1: the provider's version of this record is missing"
  expect refusal("Ana1\n1\n") == "line 1: expected 5 columns, but there are 4"
  expect refusal("Ana12\n12Ana\nLi 07\n07Li\n") == "line 4: expected 5 columns, but there are 4"
  expect refusal("Ana-2\n-2\n") == `line 1: net should be only digits, but is "-2"`
}

test "a field may be bad in some examples, but not in all" {
  expect refusal("Ana-2\n-2\nLi 07\n07\n") == "accepted"
  expect refusal("\nAna  \n-2\nLi O7\n07\n") == "line 2: net is blank"
}
