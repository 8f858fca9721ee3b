// The amount's neighbors are digits, which mustn't count as its own.
fn rows_refused(cells: [Text], unseen_decimals: Decimals) -> List<Size> {
  width = cells[0].size
  field = Field { name: "net", at: 1, width, kind: :wage, decimals: 2 }
  mapping = Mapping {
    source_width: width + 2,
    template: List.filled(width, u8('?')),
    moves: [Move { field, at: 0, width, padding: :zeros_before, unseen_decimals }],
  }

  bytes = concat([cells.map(cell => "7{cell}7\n").join(""), "7".repeat(reach)])
  lines = Lines { bytes, stride: width + 3, count: cells.size }
  var survey = Survey.new(width + 2)
  survey.measure(lines)
  unseen_rows(mapping, lines, survey)
}

test "the decimals are a value's last digits, wherever it is in a cell of any width" {
  (width, spaces) = (each(4, 31, 32, 33, 70), each(0, 1, 99))
  cells = ["0", "900", "90", "110", "1", "509"].map(value => {
    (value + " ".repeat(min(spaces, width - value.size))).pad_start(width)
  })

  expect rows_refused(cells, 0) == []
  expect rows_refused(cells, 1) == [4, 5]
  expect rows_refused(cells, 2) == [2, 3, 4, 5]
  expect rows_refused(cells[..2], 2) == []
  expect rows_refused([cells[1], cells[3]], 2) == [1]
}
