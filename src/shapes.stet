// Works out from a survey how little a move has to look at each record of a batch.
import ./layout { Field }
import ./moves { Move }
import ./scanning
import ./survey { Survey }
import ./values { Span }

pub type Shape =
  | same(Span)    // The source pads as the provider does, so this span of every cell can be moved.
  | left_aligned  // Every cell starts with its value, which isn't a number.
  | zero_filled   // Every cell is a number with no spaces.
  | ragged        // Each cell has to be searched and checked.

pub fn shape_of(move: Move, survey: Survey) -> Shape {
  field = move.field
  is_aligned = if field.kind.is_numeric {
    is_zero_filled(field, survey)
  } else {
    survey.is_never_blank(field.at)
  }

  if not is_aligned { return :ragged }

  span = if field.kind.is_numeric { number_span(move, survey) } else { text_span(move, survey) }
  if span is some(same) and move.misfit(same.size()) is none { return :same(same) }
  if field.width > scanning.reach { return :ragged }
  if field.kind.is_numeric { :zero_filled } else { :left_aligned }
}

fn is_zero_filled(field: Field, survey: Survey) -> Bool {
  end = field.at + field.width
  point = field.point else return survey.has_only(field.at, end, '0', '9')
  point_at = end - 1 - field.decimals
  survey.has_only(field.at, point_at, '0', '9')
    and survey.is_always(point_at, point.byte)
    and survey.has_only(point_at + 1, end, '0', '9')
}

// The longest number's span serves for all, if the others are as long or are padded with zeros.
fn number_span(move: Move, survey: Survey) -> Span? {
  field = move.field
  var start: Size = 0

  // A period and a comma are both less than a zero.
  while start < field.width - 1 and survey.high[field.at + start] <= '0' { start += 1 }
  if move.padding is not :zeros_before and survey.low[field.at + start] == '0' { return none }
  Span { start, end: field.width }
}

// A cell's own spaces serve as the provider's, if those come after the value too.
fn text_span(move: Move, survey: Survey) -> Span? {
  field = move.field
  end = field.at + field.width
  if move.padding is not :spaces_after {
    return if survey.is_never_blank(end - 1) { Span { start: 0, end: field.width } } else { none }
  }

  size = min(field.width, move.width)
  if not move.is_cut and not survey.has_only(field.at + size, end, ' ', ' ') { return none }
  Span { start: 0, end: size }
}
