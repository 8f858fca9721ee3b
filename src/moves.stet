// How one source field is written into the provider's record.
part proofs/moves

import ./layout { Decimals, Field, Point }
import ./totals { number_in }
import ./values { Span, value_size, value_start }

pub table Padding | byte: u8 {
  unknown         | ' '  // No example shows it, so a value has to fill its columns or be blank.
  spaces_after    | ' '
  spaces_before   | ' '
  zeros_before    | '0'
}

pub data Move {
  field: Field,
  at: Size,
  width: Size,
  padding: Padding,
  point: Point? = none,           // The provider's decimal point.
  is_cut: Bool = false,           // If this is true, a longer value loses its end.
  unseen_decimals: Decimals = 0,  // How many of the last decimals are zeros in every example.
}
  where not is_cut or field.kind is :text,
    unseen_decimals <= field.decimals,
    point is none or field.decimals > 0,
    field.kind.is_numeric or (point is none and field.point is none)

// Why a move can't write a value. The sizes are the columns that the value needs.
pub type Misfit = unreadable | too_long(Size) | too_short(Size)

// Where a byte of the output comes from: a position in the value, or the mapping itself.
pub type Origin = moved(Size) | fixed(u8)

// The characters of a value of `size` bytes, apart from the source's decimal point.
fn digit_count(field: Field, size: Size) -> Size {
  if field.point is not none and size > field.decimals { size - 1 } else { size }
}

// The columns that a value needs. With a point it has a whole part and every decimal, as in 0.05.
pub fn written_size(field: Field, point: Point?, size: Size) -> Size {
  digits = digit_count(field, size)
  if point is none { digits } else { max(digits, field.decimals + 1) + 1 }
}

pub fn Move.misfit(self, size: Size) -> Misfit? {
  needed = written_size(@field, @point, size)
  if needed > @width { return :too_long(needed) }
  if @padding is :unknown and 0 < needed < @width { return :too_short(needed) }
  none
}

// Whether the move is the wage's, and a wage that needs these columns is too large to add up.
pub fn Move.is_too_large(self, needed: Size) -> Bool {
  @field.kind is :wage and needed - Int(@point is not none) > totals.max_wage_digits
}

pub const too_large: Text = "a wage can have at most {totals.max_wage_digits} significant digits"

// What goes in one of the move's columns, for a value of `size` bytes. This is the whole meaning of
// a move: examples are matched against it, and the shuffles are compiled from it.
pub fn Move.origin(self, size: Size, column: Size) -> Origin {
  require @misfit(size) is none, column < @width

  written = written_size(@field, @point, size)
  end = if @padding is :spaces_after { written } else { @width }
  if not (end - written <= column < end) { return :fixed(@padding.byte) }

  var place = end - 1 - column  // This counts from the last digit.
  if @point is some(point) {
    if place == @field.decimals { return :fixed(point.byte) }
    if place > @field.decimals { place -= 1 }
  }

  if place >= digit_count(@field, size) { return :fixed('0') }
  is_before_point = @field.point is not none and place >= @field.decimals
  :moved(size - 1 - place - Int(is_before_point))
}

// The position of the digit that's worth 10^place of the smallest unit, in a number that ends at
// `end`.
spec fn position_of(place: Int, end: Int, point: Point?, decimals: Int) -> Int {
  if point is not none and place >= decimals { end - place - 2 } else { end - place - 1 }
}

// Where a value of `size` bytes ends among the move's columns.
spec fn Move.value_end(self, size: Size) -> Int {
  if @padding is :spaces_after { written_size(@field, @point, size) } else { @width }
}

// Each digit of a value that fits is written, in the column where it's worth what it was before.
pub proof fn every_digit_keeps_its_worth(move: Move, size: Size, place: Size) {
  require move.misfit(size) is none
  require position_of(place, size, move.field.point, move.field.decimals) >= 0

  spec source = position_of(place, size, move.field.point, move.field.decimals)
  spec column = position_of(place, move.value_end(size), move.point, move.field.decimals)
  claim 0 <= column < move.width
  claim move.origin(size, column) is :moved(offset) and offset == source
}

// A move adds only spaces, zeros and its point. After the value, it adds only spaces.
pub proof fn no_digit_is_made_up(move: Move, size: Size, column: Size) {
  require move.misfit(size) is none, column < move.width

  claim if move.origin(size, column) is :fixed(byte) { byte is ' ' | '0' | '.' | ',' }
  claim if column >= move.value_end(size) { move.origin(size, column) is :fixed(' ') }
}

// No byte of a value is written twice, or out of order.
pub proof fn digits_stay_in_order(move: Move, size: Size, left: Size, right: Size) {
  require move.misfit(size) is none, left < right < move.width

  claim if move.origin(size, left) is :moved(a) and move.origin(size, right) is :moved(b) { a < b }
}

// The part of a field's `cell` that the move writes. Fails with a Misfit.
pub fn Move.span_in(self, cell: [u8]) -> Span {
  // Anything but text is written whole or not at all.
  claim if succeeds and @field.kind is not :text { values.find(@field, cell) == result }
  claim if succeeds { @misfit(result.size()) is none }
  claim if cell.size == @field.width {
    succeeds == @takes(cell)
      and if succeeds {
        result.start == value_start(@field, cell) and result.size() == @size_kept(cell)
      }
  }

  whole = values.find(@field, cell) else fail Misfit.unreadable
  span = if @is_cut {
    Span { ..whole, end: whole.start + cut_size(cell[whole.start..whole.end], @width) }
  } else {
    whole
  }

  if @misfit(span.size()) is some(misfit) { fail misfit }
  span
}

// How much of a text fits in `width` columns, without splitting a UTF-8 character.
pub fn cut_size(text: [u8], width: Size) -> Size {
  claim result <= min(text.size, width)

  if text.size <= width { return text.size }
  if text.utf8() is none { width } else { text[..width].trim_partial_char().size }
}

pub spec fn Move.fits(self, size: Int) -> Bool {
  0 <= size <= @field.width and @misfit(size) is none
}

// How much of a cell's value is written.
pub spec fn Move.size_kept(self, cell: [u8]) -> Int {
  if @is_cut and cell.size == @field.width {
    cut_size(cell[value_start(@field, cell)..values.value_end(cell)], @width)
  } else {
    value_size(@field, cell)
  }
}

// Whether a cell can be written.
pub spec fn Move.takes(self, cell: [u8]) -> Bool {
  cell.size == @field.width and values.is_readable(@field, cell) and @fits(@size_kept(cell))
}

// What a column gets, if the `size` bytes from `start` are written.
pub spec fn Move.byte_from(self, bytes: [u8], start: Int, size: Int, column: Int) -> u8 {
  if not (@fits(size) and 0 <= column < @width) { return 0 }
  match @origin(size, column) {
    :moved(offset) => bytes.get(start + offset) else 0
    :fixed(byte) => byte
  }
}

pub spec fn Move.byte_for(self, cell: [u8], column: Int) -> u8 {
  @byte_from(cell, value_start(@field, cell), @size_kept(cell), column)
}

// Whether `columns` are exactly what the move makes of a cell.
pub spec fn Move.writes(self, cell: [u8], columns: [u8]) -> Bool {
  @takes(cell)
    and columns.size == @width
    and every column in 0..@width { columns[column] == @byte_for(cell, column) }
}

// Rule 1, as someone who compares a cell with its columns would check it. A number's digits spell
// the same number, with any point in its place. Anything else is there whole, among padding.
pub spec fn Move.keeps(self, cell: [u8], columns: [u8]) -> Bool {
  if @field.kind.is_numeric {
    point_at = values.value_end(columns) - 1 - @field.decimals
    return number_in(columns) == number_in(cell)
      and (@point is none or columns.get(point_at) == @point?.byte)
  }

  start = values.filled_start(cell)
  size = values.value_end(cell) - start
  at = if @padding is :spaces_after { 0 } else { columns.size - size }
  0 <= size <= columns.size and every column, byte in columns {
    byte == if at <= column < at + size { cell[start + column - at] } else { @padding.byte }
  }
}

pub proof fn no_digit_is_lost(move: Move, cell: [u8], columns: [u8]) {
  require move.writes(cell, columns), not move.is_cut
  claim move.keeps(cell, columns)

  if move.field.kind.is_numeric { number_is_kept(move, cell, columns) }
}

// Returns the move's columns for a source record. Fails with a Misfit.
pub fn Move.write(self, record: [u8]) -> List<u8> {
  claim if @takes(@field.cell_in(record)) { succeeds } else { fails }
  claim if succeeds { @writes(@field.cell_in(record), result) }

  cell = @field.cell(record)
  span = @span_in(cell)
  List.filled_by(@width, column => match @origin(span.size(), column) {
    :moved(offset) => cell[span.start + offset]
    :fixed(byte) => byte
  })
}

pub fn Move.end(self) -> Size { @at + @width }
