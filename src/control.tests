fn refusal(file: Str, decimals: Decimals = 2) -> Text {
  _ = parse(file, decimals) catch e { return e.message }
  "accepted"
}

fn text(bytes: Str) -> Piece { :part(:text(bytes.bytes)) }

test "comments, empty lines and a byte-order mark are passed over, and a text keeps its spaces" {
  control = parse("\u{feff}# The\tbank\r\ntrailer  T \r\n\r\nheader #1\n\nheader  ", 2)
  expect control.headers == [[text("#1")], [text(" ")]]
  expect control.trailers == [[text(" T ")]]
}

test "two braces are one, and any other opens a slot" {
  expect parse(`header {{{date 8}}{total 013 , spaces}{{count 6}`, 2).headers == [
    [
      text(`{`),
      :named(NamedSlot { name: "date", width: 8, has_spaces: false }),
      text(`}`),
      :part(:slot(Slot {
        written: `{total 013 , spaces}`,
        quantity: :total,
        width: 13,
        has_spaces: true,
        point: :comma,
        decimals: 2,
      })),
      text(`{`),
      text(`count 6}`),
    ],
  ]
}

test "any other line is refused, by its number" {
  line = each("header", "header ", "trailer ", "Header H", "headerH", " header H", " ", " # note")
  expect refusal("# The bank\n\n{line}\r\ntrailer T")
    == "line 3: expected header or trailer, one space, and some text"
}

test "so is any other slot" {
  inside = each(
    "",
    "count",
    "count spaces",
    "count 0",
    "count 1000",
    "count +6",
    "count  6",
    " count 6",
    "count 6 ",
    " 6",
    "Count 6",
    "ref2 6",
    "count 6 .",
    "lines 6 , spaces",
    "date 8 .",
    "total 6 ;",
    "total 6 spaces .",
    "total 6 spaces spaces",
    `a{count 6`,
  )
  expect refusal("header H\ntrailer \{{inside}}").starts_with("line 2: \"\{{inside}}\": ")
}

expect refusal(`header {count 1}{lines 999 spaces}{spaces 5}{total 1 .}`) == "accepted"
expect refusal(`header {{{count 6`) == `line 1: a slot has no }. To get a {, write {{`
expect refusal(`header {total 6}`, 0) == "accepted"

expect refusal(`header {total 6 .}`, 0)
  == `line 1: "{total 6 .}": the wage has no decimals, so it has no point`

test "a byte below a space is refused, even a CR that doesn't end a line" {
  expect refusal("header H{each("\t\n", "\r\r\n", "\rI\n", "\r")}")
    == "line 1: column 9 has a tab or another control character"
}

test "there has to be a header or a trailer" {
  expect refusal(each("", "\u{feff}\r\n", "# header H\n")) == "it has no header or trailer"
}

test "whatever a line holds, it's read or refused" (bytes: List<u8>) {
  _ = parse(concat([each("header ", `trailer {total `), bytes]), 2) catch BadControl(_) { return }
}
