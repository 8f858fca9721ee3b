import ./layout { Kind }

// The rows that break a rule, if each has one of the cells. Their neighbors are digits, which
// mustn't count as their own.
fn rows_refused(kind: Kind, unseen_decimals: Decimals, cells: [Text]) -> List<Size> {
  width = cells[0].size
  wage = Field { name: "net", at: 0, width: 1, kind: :wage }
  field = Field { name: "f", at: 1, width, kind, decimals: if kind.is_money { 2 } else { 0 } }
  mapping = Mapping {
    source_width: width + 2,
    template: List.filled(width + 1, u8('?')),
    moves: [
      Move { field: wage, at: 0, width: 1, padding: :unknown },
      Move { field, at: 1, width, padding: :zeros_before, unseen_decimals },
    ],
  }

  bytes = concat([cells.map(cell => "7{cell}7\n").join(""), "7".repeat(reach)])
  lines = Lines { bytes, stride: width + 3, count: cells.size }
  var survey = Survey.new(width + 2)
  survey.measure(lines)
  broken_rows(mapping, lines, survey)
}

test "for an account, one digit from 1 to 9 is enough, in any column of any width" {
  width = each(1, 12, 31, 32, 33, 70)
  empty = each(" ", "0", ":", "A").repeat(width)
  for at in 0..width {
    one = "{empty[..at]}1{empty[at + 1..]}"
    nine = one.replace("1", "9")
    expect rows_refused(:account, 0, [one, nine]) == []
    expect rows_refused(:account, 0, [empty, one, nine, empty]) == [0, 3]
  }
}

test "the decimals are a value's last digits, wherever it is in a cell of any width" {
  kind: Kind = each(:wage, :amount)
  (width, spaces) = (each(4, 31, 32, 33, 70), each(0, 1, 99))
  cells = ["0", "900", "90", "110", "1", "509"].map(value => {
    (value + " ".repeat(min(spaces, width - value.size))).pad_start(width)
  })

  expect rows_refused(kind, 0, cells) == []
  expect rows_refused(kind, 1, cells) == [4, 5]
  expect rows_refused(kind, 2, cells) == [2, 3, 4, 5]
  expect rows_refused(kind, 2, cells[..2]) == []
  expect rows_refused(kind, 2, [cells[1], cells[3]]) == [1]
}
