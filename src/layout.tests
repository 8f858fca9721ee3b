test "fields follow one another, and comments and blank lines are passed over" {
  expect parse("\u{feff}# Wages\r\nname 20 text\r\n\r\nbonus 7 amount ,2  # weekly\nnet 9 wage 2")
    == Layout {
      fields: [
        Field { name: "name", at: 0, width: 20, kind: :text },
        Field { name: "bonus", at: 20, width: 7, kind: :amount, decimals: 2, point: :comma },
        Field { name: "net", at: 27, width: 9, kind: :wage, decimals: 2 },
      ],
      width: 36,
    }
}

fn refusal(text: Str) -> Text {
  _ = parse(text) catch e { return e.message }
  "accepted"
}

test "a mistake is reported with its line" {
  expect refusal("net 9") == "line 1: expected NAME WIDTH KIND, and for money its DECIMALS"
  expect refusal("net 9 money").starts_with("line 1: the kind must be one of text, code, account")
  expect refusal("id 9 number 2") == "line 1: only an amount or the wage has decimals"
  expect refusal("net 2 wage .2") == "line 1: the field is too narrow for its decimals"
  expect refusal("a 1 text\n\na 2 wage 0") == "line 3: there's already a field named a"
}

test "a width has to be in range" {
  width = each("0", "-1", "1000", "x", "99999999999999999999999")
  expect refusal("net {width} wage 0") == "line 1: the width must be from 1 to 999"
}

test "money has to say where its point is" {
  expect refusal("net 9 wage {each("", ".0", "10", ".", "x")}") == "line 1: {decimals_help}"
}

test "there's exactly one wage" {
  expect refusal(each("", "a 1 text", "a 1 wage 0\nb 1 wage 0"))
    == "exactly one field must be of the kind wage"
}
