// Works out from a survey how little a move has to look at each record of a batch.
import ./layout { Field }
import ./moves { Move }
import ./scanning
import ./survey { Survey }
import ./values { Span, has_number, value_end, value_start }

pub type Shape =
  | same(Span)    // The source pads as the provider does, so this span of every cell can be moved.
  | left_aligned  // Every cell starts with its value, which isn't a number.
  | zero_filled   // Every cell is a number with no spaces.
  | ragged        // Each cell has to be searched and checked.

pub spec fn Shape.suits(self, move: Move, cell: [u8]) -> Bool {
  field = move.field
  match self {
    :same(span) => move.fits(span.size()) and (move.is_cut or serves(span, move, cell))
    :left_aligned => not field.kind.is_numeric and cell.size > 0 and cell[0] != ' '
    :zero_filled => field.kind.is_numeric and has_number(field, cell, 0, cell.size)
    :ragged => true
  }
}

// Whether moving `span` of a cell comes to the same as moving its value.
pub spec fn serves(span: Span, move: Move, cell: [u8]) -> Bool {
  span.end <= cell.size and move.takes(cell) and every column in 0..move.width {
    move.byte_from(cell, span.start, span.size(), column) == move.byte_for(cell, column)
  }
}

spec fn is_possible(cell: [u8], field: Field, survey: Survey) -> Bool {
  cell.size == field.width and survey.allows(field.at, cell)
}

pub fn shape_of(move: Move, survey: Survey) -> Shape {
  claim every cell: List<u8> {
    if is_possible(cell, move.field, survey) { result.suits(move, cell) }
  }

  field = move.field
  is_aligned = if field.kind.is_numeric {
    is_zero_filled(field, survey)
  } else {
    survey.is_never_blank(field.at)
  }

  if not is_aligned { return :ragged }

  span = if field.kind.is_numeric { number_span(move, survey) } else { text_span(move, survey) }
  if span is some(same) and move.misfit(same.size()) is none { return :same(same) }
  if field.width > scanning.reach { return :ragged }
  if field.kind.is_numeric { :zero_filled } else { :left_aligned }
}

// Finds the value of the cell that `input` starts with, looking no more than the shape needs.
pub inline fn Shape.find(self, move: Move, input: [u8]) -> Span? {
  require move.field.width <= input.size
  proved require input.size < move.field.width or @suits(move, input[..move.field.width])
  claim scanning.is_answer(move.field, input[..move.field.width], result)

  match self {
    :left_aligned => scanning.find_left_aligned(move.field.width, input[..scanning.reach])
    :zero_filled => scanning.find_zero_filled(move.field.width, input[..scanning.reach])
    else => scanning.find(move.field, input, 0)
  }
}

// Whether any point is in the same column of every line.
spec fn has_steady_point(field: Field, survey: Survey) -> Bool {
  point = field.point else return true
  point_at = field.at + field.width - 1 - field.decimals
  survey.high.get(point_at) == point.byte and survey.low.get(point_at) == point.byte
}

fn is_zero_filled(field: Field, survey: Survey) -> Bool {
  claim if result { has_steady_point(field, survey) }
  claim every cell: List<u8> {
    if result and is_possible(cell, field, survey) { has_number(field, cell, 0, cell.size) }
  }

  end = field.at + field.width
  point = field.point else return survey.has_only(field.at, end, '0', '9')
  point_at = end - 1 - field.decimals
  survey.has_only(field.at, point_at, '0', '9')
    and survey.is_always(point_at, point.byte)
    and survey.has_only(point_at + 1, end, '0', '9')
}

// The longest number's span serves for all, if the others are as long or are padded with zeros.
fn number_span(move: Move, survey: Survey) -> Span? {
  require move.field.kind.is_numeric
  proved require has_steady_point(move.field, survey)
  claim if result is some(span) { span.end == move.field.width }
  claim every cell: List<u8> {
    if result is some(span)
        and move.fits(span.size())
        and is_possible(cell, move.field, survey)
        and has_number(move.field, cell, 0, cell.size) {
      serves(span, move, cell)
    }
  }

  field = move.field
  var start: Size = 0

  // A period and a comma are both less than a zero.
  while start < field.width - 1 and survey.high[field.at + start] <= '0' { start += 1 }
  if move.padding is not :zeros_before and survey.low[field.at + start] <= '0' { return none }

  prove every cell: List<u8> {
    if move.fits(field.width - start)
        and is_possible(cell, field, survey)
        and has_number(field, cell, 0, cell.size) {
      serves(Span { start, end: field.width }, move, cell)
    }
  } by {
    zeros_serve(move, cell, start)
  }

  Span { start, end: field.width }
}

// A cell's own spaces serve as the provider's, if those come after the value too.
fn text_span(move: Move, survey: Survey) -> Span? {
  require not move.field.kind.is_numeric
  claim if result is some(span) { span.end <= move.field.width }
  claim every cell: List<u8> {
    if result is some(span)
        and move.fits(span.size())
        and is_possible(cell, move.field, survey)
        and cell[0] != ' '
        and not move.is_cut {
      serves(span, move, cell)
    }
  }

  field = move.field
  end = field.at + field.width
  if move.padding is not :spaces_after {
    return if survey.is_never_blank(end - 1) { Span { start: 0, end: field.width } } else { none }
  }

  size = min(field.width, move.width)
  if not move.is_cut and not survey.has_only(field.at + size, end, ' ', ' ') { return none }
  Span { start: 0, end: size }
}

proof fn zeros_serve(move: Move, cell: [u8], start: Size) {
  require move.field.kind.is_numeric, start < cell.size == move.field.width
  require has_number(move.field, cell, 0, cell.size), move.fits(cell.size - start)
  require every i in 0..start { cell[i] <= '0' }
  require cell[start] >= '0'
  require move.padding is :zeros_before or cell[start] != '0'
  claim serves(Span { start, end: cell.size }, move, cell)

  prove value_end(cell) == cell.size and values.filled_start(cell) == 0
  prove start <= value_start(move.field, cell) < cell.size
  prove every i in 0..value_start(move.field, cell) { cell[i] <= '0' }
}
