import sim

test "padding and points don't count" {
  var totals = Totals {}
  totals.add("9001250\n9 12.50\n90,05  \n", 8, 1, 6)
  expect totals == Totals { workers: 3, wages: 2505 }
}

test "a total can pass the range of an Int" {
  var totals = Totals {}
  totals.add("999999999999999999\n".repeat(100), 19, 0, max_wage_digits)
  expect totals.wage_text(2) == "999,999,999,999,999,999.00"
}

test "a total shows every decimal" {
  expect Totals { wages: 5 }.wage_text(2) == "0.05"
  expect Totals { wages: 1234 }.wage_text(0) == "1,234"
  expect Totals {}.wage_text(3) == "0.000"
}

test "wages are added up exactly, whether or not they line up" (count: u8) {
  width = 4 + Sim.below(15)
  point = sim.one_of(["", ".", ","])
  after = sim.one_of(["", "7", " 7", "1234567890123456"])
  strays = sim.one_of([0, 1, 50])
  var lines = "", wages: i128 = 0
  for _ in 0..count {
    wage = Sim.below(10.pow(Sim.below(width - point.size + 1)))
    written = "{wage / 100}{point}{(wage % 100).zero_pad(2)}"
    padded = written.pad_start(width, sim.one_of([' ', '0']))
    lines.add("5{if Sim.below(100) < strays { written.pad_end(width) } else { padded }}{after}\n")
    wages += wage
  }

  var totals = Totals {}
  totals.add(lines, width + after.size + 2, 1, width)
  expect totals == Totals { workers: count, wages }
}

test "a long column of nines doesn't overflow" {
  workers = 2 * most_lines + 9
  var totals = Totals {}
  totals.add("9999999999999999\n".repeat(workers), 17, 0, 16)
  expect totals == Totals { workers, wages: i128(9_999_999_999_999_999) * workers }
}

test "a long count of lines doesn't overflow" {
  count = 256 * row_size + 5
  expect count_lines("\n".repeat(count)) == count
}
