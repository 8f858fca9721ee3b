import ./totals { Totals }

fn refusal(file: Str, decimals: Decimals = 2) -> Text {
  _ = parse(file, decimals) catch e { return e.message }
  "accepted"
}

fn text(bytes: Str) -> Piece { :part(:text(bytes.bytes)) }

test "comments, empty lines and a byte-order mark are passed over, and a text keeps its spaces" {
  control = parse("\u{feff}# The\tbank\r\ntrailer  T \r\n\r\nheader #1\n\nheader  ", 2)
  expect control.headers == [[text("#1")], [text(" ")]]
  expect control.trailers == [[text(" T ")]]
}

test "two braces are one, and any other opens a slot" {
  expect parse(`header {{{date 8}}{total 013 , spaces}{{count 6}`, 2).headers == [
    [
      text(`{`),
      :named(NamedSlot { name: "date", width: 8, has_spaces: false }),
      text(`}`),
      :part(:slot(Slot {
        written: `{total 013 , spaces}`,
        quantity: :total,
        width: 13,
        has_spaces: true,
        point: :comma,
        decimals: 2,
      })),
      text(`{`),
      text(`count 6}`),
    ],
  ]
}

test "a line that isn't a header, a trailer or a comment is refused, by its number" {
  line = each("header", "header ", "trailer ", "Header H", "headerH", " header H", " ", " # note")
  expect refusal("# The bank\n\n{line}\r\ntrailer T")
    == "line 3: expected header or trailer, one space, and some text"
}

test "a slot that's written wrongly is refused" {
  inside = each(
    "",
    "count",
    "count spaces",
    "count 0",
    "count 1000",
    "count +6",
    "count  6",
    " count 6",
    "count 6 ",
    " 6",
    "Count 6",
    "ref2 6",
    "count 6 .",
    "lines 6 , spaces",
    "date 8 .",
    "total 6 ;",
    "total 6 spaces .",
    "total 6 spaces spaces",
    `a{count 6`,
  )
  expect refusal("header H\ntrailer \{{inside}}").starts_with("line 2: \"\{{inside}}\": ")
}

expect refusal(`header {count 1}{lines 999 spaces}{spaces 5}{total 1 .}`) == "accepted"
expect refusal(`header {{{count 6`) == `line 1: a slot has no }. To get a {, write {{`
expect refusal(`header {total 6}`, 0) == "accepted"

expect refusal(`header {total 6 .}`, 0)
  == `line 1: "{total 6 .}": the wage has no decimals, so it has no point`

test "a byte below a space is refused, even a CR that doesn't end a line" {
  expect refusal("header H{each("\t\n", "\r\r\n", "\rI\n", "\r")}")
    == "line 1: column 9 has a tab or another control character"
}

test "there has to be a header or a trailer" {
  expect refusal(each("", "\u{feff}\r\n", "# header H\n")) == "it has no header or trailer"
}

test "whatever a line holds, it's read or refused" (bytes: List<u8>) {
  _ = parse(concat([each("header ", `trailer {total `), bytes]), 2) catch BadControl(_) { return }
}

// The header that a text comes to, or what's wrong with the values.
fn header(line: Str, given: [(Text, Text)]) -> Text {
  frame = parse("header {line}", 2).with_values(given) catch BadValues(e) { return e.message }
  frame.fill(Totals {}, :lf).headers.utf8_lossy()
}

test "a value is copied as it is, to each of its slots" {
  expect header(`{ref 9}|{ref 11 spaces}|`, [("ref", `{count 6}`)])
    == `{count 6}|{count 6}  |` + "\n"
  expect header(`{ref 4}{note 2 spaces}|`, [("note", ""), ("ref", " é ")]) == " é   |\n"
}

test "a value has to fill its slot, in bytes, unless that has spaces" {
  expect header(`{date 8}`, [("date", "2027017")]) == "--set date has 7 bytes, but its slot has 8"
  expect header(`{ref 3 spaces}`, [("ref", "Zoë")]) == "--set ref has 4 bytes, but its slot has 3"
  expect header(`{ref 1}{ref 2}`, [("ref", "A")]) == "--set ref has 1 byte, but its slot has 2"
}

test "a value that's missing, unused, repeated or has a control character is named" {
  expect header(`{date 1}{date 1}`, [("day", "7")])
    == "--set date is missing; --set day isn't used by any header or trailer"
  expect header(`{count 1}`, [("count", "7")]) == "--set count isn't used by any header or trailer"
  expect header(`{day 1}`, [("day", "7"), ("day", "7")]) == "--set day is given more than once"
  expect header(`{day 1}`, [("day", "\n")]) == "--set day has a tab or another control character"
}

test "a name that's unused can't garble the terminal" {
  expect header("H", [("a\u{1b}[8m", "7")])
    == "--set a\u{fffd}[8m isn't used by any header or trailer"
}
