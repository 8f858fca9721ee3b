fn pieces_of(lines: [Str]) -> Text {
  source = layout.parse("name 4 text\nnet 4 wage 2")
  given = examples.parse(source, lines.join("\n"))
  useful_pieces(candidates(source, given), given)
    .map(piece => "{piece.at}..{piece.end} {piece.move?.field.name else "fixed"}")
    .join(", ")
}

test "a move is only as wide as its longest example" {
  expect pieces_of(["Ana 0125", "00125/Ana ", "Li  0007", "00007/Li  "])
    == "0..1 fixed, 1..2 fixed, 2..5 net, 5..6 fixed, 6..9 name, 9..10 fixed"
}

test "a piece that leads nowhere is dropped" {
  // The name also fits when it's cut to one or two letters, but nothing explains the rest of it.
  expect pieces_of(["Anna0125", "Ann1.25", "Lise0007", "Lis0.07"]) == "0..3 name, 3..7 net"
}

test "rival pieces are all kept" {
  expect pieces_of(["Ana 0012", "12", "Li  0012", "12"]) == "0..1 fixed, 0..2 net, 1..2 fixed"
}

test "nothing explains an amount that has lost a digit" {
  expect pieces_of(["Ana 1256", "#125", "Li  3478", "#347"]) fails Stuck { column: 1 }
  expect pieces_of(["Ana 1256", "#256", "Li  3478", "#478"]) fails Stuck { column: 1 }
}
