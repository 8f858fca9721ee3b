// Why a move's columns spell the same number as its cell.
part of moves

// How many of a value's bytes are used up before `column`.
spec fn Move.used(self, size: Size, column: Int) -> Int {
  left = max(@value_end(size) - column, 0)
  digits_left = if @point is not none and left > @field.decimals { left - 1 } else { left }
  has_point_left = @field.point is not none and digits_left > @field.decimals
  max(size - digits_left - Int(has_point_left), 0)
}

proof fn padding_is_zero(cell: [u8], end: Int) {
  require 0 <= end <= cell.size, every i in 0..end { not ('1' <= cell[i] <= '9') }
  claim number_in(cell[..end]) == 0

  if end > 0 { padding_is_zero(cell, end - 1) }
}

proof fn spaces_add_nothing(cell: [u8], end: Int) {
  require values.value_end(cell) <= end <= cell.size
  claim number_in(cell[..end]) == number_in(cell[..values.value_end(cell)])

  if end > values.value_end(cell) { spaces_add_nothing(cell, end - 1) }
}

proof fn next_byte(cell: [u8], at: Int) {
  require 0 <= at < cell.size

  spec before = number_in(cell[..at])
  claim number_in(cell[..at + 1])
    == if '0' <= cell[at] <= '9' { before * 10 + (cell[at] - '0') } else { before }
}

proof fn same_so_far(move: Move, cell: [u8], columns: [u8], column: Int) {
  require move.field.kind.is_numeric, move.writes(cell, columns), 0 <= column <= move.width

  spec start = value_start(move.field, cell)
  spec size = value_size(move.field, cell)
  claim number_in(columns[..column]) == number_in(cell[..start + move.used(size, column)])

  padding_is_zero(cell, start)
  if column > 0 {
    same_so_far(move, cell, columns, column - 1)
    next_byte(columns, column - 1)
    spec at = start + move.used(size, column - 1)
    if at < cell.size { next_byte(cell, at) }
    if at + 1 < cell.size { next_byte(cell, at + 1) }
    prove columns[column - 1] == move.byte_for(cell, column - 1)
  }
}

proof fn number_is_kept(move: Move, cell: [u8], columns: [u8]) {
  require move.field.kind.is_numeric, move.writes(cell, columns)
  claim move.keeps(cell, columns)

  same_so_far(move, cell, columns, move.width)
  spaces_add_nothing(cell, cell.size)

  spec end = move.value_end(value_size(move.field, cell))
  prove '0' <= columns[end - 1] <= '9'
}
