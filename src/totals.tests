test "padding and points don't count" {
  var totals = Totals {}
  totals.add("9001250\n9 12.50\n90,05  \n", 8, 1, 6)
  expect totals == Totals { workers: 3, wages: 2505 }
}

test "a total can pass the range of an Int" {
  var totals = Totals {}
  totals.add("999999999999999999\n".repeat(100), 19, 0, max_wage_digits)
  expect totals.wage_text(2) == "999,999,999,999,999,999.00"
}

test "a total shows every decimal" {
  expect Totals { wages: 5 }.wage_text(2) == "0.05"
  expect Totals { wages: 1234 }.wage_text(0) == "1,234"
  expect Totals {}.wage_text(3) == "0.000"
}
