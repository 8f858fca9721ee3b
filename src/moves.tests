import ./layout { Kind }

fn move_of(kind: Kind, width: Size, padding: Padding) -> Move {
  Move { field: Field { name: "f", at: 0, width: 8, kind }, at: 0, width, padding }
}

fn money(source: Point?, point: Point?, padding: Padding) -> Move {
  field = Field { name: "f", at: 0, width: 8, kind: :wage, decimals: 2, point: source }
  Move { field, at: 0, width: 6, padding, point }
}

fn Move.shown(self, record: Str) -> Text { @write(record).utf8_lossy() }

test "each kind of padding" {
  expect move_of(:account, 6, :spaces_after).shown("  0123  ") == "0123  "
  expect move_of(:account, 6, :spaces_before).shown("0123    ") == "  0123"
  expect move_of(:account, 6, :zeros_before).shown("0123    ") == "000123"
  expect move_of(:number, 6, :spaces_before).shown("00000123") == "   123"
}

test "a decimal point is added, changed or dropped" {
  expect money(none, :period, :spaces_before).shown("00001250") == " 12.50"
  expect money(none, :period, :spaces_after).shown("       5") == "0.05  "
  expect money(:period, :comma, :zeros_before).shown("   12.50") == "012,50"
  expect money(:period, none, :zeros_before).shown(" 1234.56") == "123456"
  expect money(:period, none, :spaces_before).shown("    0.05") == "     5"
}

test "a number that needs more columns is refused, and never cut" {
  expect move_of(:account, 6, :zeros_before).write("0123456 ") fails :too_long(7)
  expect money(none, :period, :zeros_before).write("00123456") fails :too_long(7)
  expect money(none, none, :zeros_before).write("    -125") fails :unreadable
}

test "without known padding, a value has to fill its columns or be blank" {
  move = move_of(:text, 3, :unknown)
  expect move.shown("SEW     ") == "SEW"
  expect move.shown("        ") == "   "
  expect move.write("QA      ") fails :too_short(2)
}

test "text is cut between characters" {
  move = Move { ..move_of(:text, 4, :spaces_after), is_cut: true }
  expect move.shown("Josefina") == "Jose"
  expect move.shown("José Li") == "Jos "
  expect move.write(concat(["Jos", [u8(0xe9)], " Li "])) == concat(["Jos", [u8(0xe9)]])  // Latin-1
}
