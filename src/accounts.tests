import ./moves { Move }

// The account's neighbors are digits, which mustn't count as its own.
fn rows_refused(cells: [Text]) -> List<Size> {
  width = cells[0].size
  wage = Field { name: "net", at: 0, width: 1, kind: :wage }
  account = Field { name: "account", at: 1, width, kind: :account }
  mapping = Mapping {
    source_width: width + 2,
    template: List.filled(width + 1, u8('?')),
    moves: [wage, account].map(field => Move {
      field,
      at: field.at,
      width: field.width,
      padding: :unknown,
    }),
  }

  bytes = concat([cells.map(cell => "7{cell}7\n").join(""), "7".repeat(reach)])
  lines = Lines { bytes, stride: width + 3, count: cells.size }
  var survey = Survey.new(width + 2)
  survey.measure(lines)
  impossible_rows(mapping, lines, survey)
}

test "one digit from 1 to 9 is enough, in any column of any width" {
  width = each(1, 12, 31, 32, 33, 70)
  empty = each(" ", "0", ":", "A").repeat(width)
  for at in 0..width {
    one = "{empty[..at]}1{empty[at + 1..]}"
    nine = one.replace("1", "9")
    expect rows_refused([one, nine]) == []
    expect rows_refused([empty, one, nine, empty]) == [0, 3]
  }
}
