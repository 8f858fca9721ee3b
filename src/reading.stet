// Puts a mapping and a frame into words, for the clerk to approve.
import ./frames { Filled, Frame, Line }
import ./layout { Layout }
import ./mapping { Mapping }
import ./moves { Move }
import ./values

pub fn describe(mapping: Mapping, layout: Layout) -> Text {
  var text = "The provider's records have {mapping.template.size.with_noun("column", "columns")}"
  text.add(", and end with {mapping.ending.title}:\n")

  var at: Size = 0
  for index in 0..=mapping.moves.size {
    for part in fixed_parts(mapping, index) {
      text.add(row(at, part.size, describe_fixed(part)))
      at += part.size
    }

    move = mapping.moves.get(index) else break
    text.add(row(at, move.width, describe_move(move)))
    at += move.width
  }

  unsent = layout.fields.filter(field => mapping.moves.all(move => move.field != field))
  if not unsent.is_empty() {
    text.add("Not sent: {unsent.map(field => field.name).join(", ")}\n")
  }

  text
}

pub fn describe_frame(frame: Frame) -> Text {
  frame.headers.map(line => frame_row("Header", line)).join("")
    + frame.trailers.map(line => frame_row("Trailer", line)).join("")
}

// The numbers aren't known yet, so their slots stand for them.
fn frame_row(title: Str, line: Line) -> Text {
  shown = line.parts.flat_map(part => match part {
    :text(bytes) => bytes[..]
    :slot(slot) => slot.written.bytes
  })

  "{title}, {line.width().with_noun("column", "columns")}: {values.quoted(shown)}\n"
}

pub fn describe_saved(filled: Filled) -> Text {
  saved_rows("Header", filled.headers) + saved_rows("Trailer", filled.trailers)
}

fn saved_rows(title: Str, bytes: [u8]) -> Text {
  lines = bytes.split('\n').filter(line => not line.is_empty())
  lines.map(line => "{title}: {values.quoted(line.trim_chars("\r"))}\n").join("")
}

// Columns as a clerk counts them, from 1.
pub fn columns(at: Size, width: Size) -> Text {
  if width == 1 { "{at + 1}" } else { "{at + 1}-{at + width}" }
}

fn row(at: Size, width: Size, holds: Str) -> Text { "{columns(at, width).pad_start(9)}  {holds}\n" }

// Sets the fixed text before a move apart from what looks like its neighbors' padding.
fn fixed_parts(mapping: Mapping, index: Size) -> List<[u8]> {
  fixed = mapping.fixed_before(index)
  start = if index == 0 { 0 } else { mapping.spare_after(index - 1) }
  spare = if index == mapping.moves.size { 0 } else { mapping.spare_before(index) }
  end = max(start, fixed.size - spare)
  [fixed[..start], fixed[start..end], fixed[end..]].filter(part => not part.is_empty())
}

fn describe_fixed(bytes: [u8]) -> Text {
  if bytes.all(byte => byte == ' ') { return bytes.size.with_noun("space", "spaces") }
  if bytes.all(byte => byte == '0') { return bytes.size.with_noun("zero", "zeros") }
  "fixed text {values.quoted(bytes)}"
}

fn describe_move(move: Move) -> Text {
  field = move.field
  var text = "{field.name} (from {columns(field.at, field.width)})"
  if field.decimals > 0 {
    text.add(match move.point {
      some(point) => ", with a decimal {point.name}"
      none => ", with {field.decimals.with_noun("implied decimal", "implied decimals")}"
    })
  }

  text.add(match move.padding {
    :unknown => ", unpadded"
    :spaces_after => ", padded with spaces after"
    :spaces_before => ", padded with spaces before"
    :zeros_before => ", padded with zeros before"
  })

  if move.is_cut { text.add(", cut short if it's longer") }
  text
}
