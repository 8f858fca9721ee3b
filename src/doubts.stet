// Names the fields that the examples leave in doubt, and says what example would settle each.
import ./examples { Examples }
import ./fits { Piece }
import ./layout { Field, Layout }
import ./mapping { Mapping }
import ./moves { Move }
import ./reading

pub data Doubt { field: Text, question: Text }

pub data Doubtful { doubts: List<Doubt> } where not doubts.is_empty()

pub spec fn are_rivals(a: Piece, b: Piece) -> Bool { a != b and a.at < b.end and b.at < a.end }

pub spec fn is_named(field: Field, doubts: [Doubt]) -> Bool {
  any doubt in doubts { doubt.field == field.name }
}

// Asks about each field that two readings place differently. Every piece is part of some reading,
// so two that share a column belong to different ones.
pub fn about_rivals(pieces: [Piece], layout: Layout) -> List<Doubt> {
  claim every field in layout.fields { not has_rival(field, pieces) or is_named(field, result) }

  widest_first = pieces.sorted_by(piece => piece.at - piece.end)
  var doubts = List<Doubt>()
  for field in layout.fields {
    if question_about(field, widest_first) is some(asked) {
      doubts.push(Doubt { field: field.name, question: asked })
    }
  }

  doubts
}

pub spec fn has_rival(field: Field, pieces: [Piece]) -> Bool {
  any piece in pieces {
    piece.move?.field == field and any other in pieces { are_rivals(piece, other) }
  }
}

// Asks about the field's first piece that has a rival.
fn question_about(field: Field, pieces: [Piece]) -> Text? {
  claim if result is none { not has_rival(field, pieces) }

  for piece in pieces {
    move = piece.move else continue
    if move.field != field { continue }

    rivals =
      pieces.filter(other => other.at < piece.end and piece.at < other.end and other != piece)

    // Prefer another field.
    rival = rivals.min_by(other => other.move?.field == field) else continue
    asked = question(move, rival.move)
    if field.kind is not :text { return asked }

    // A cut can hide behind a space, or behind a letter of several bytes that it leaves out.
    return "{asked} Fill all of {field.name}'s columns with assorted letters from A to Z."
  }

  none
}

fn question(move: Move, rival: Move?) -> Text {
  name = move.field.name
  place =
    "{if move.width == 1 { "column" } else { "columns" }} {reading.columns(move.at, move.width)}"
  opening = "{place} could hold {if move.is_cut { "the start of " } else { "" }}{name}"
  other =
    rival else return "{opening} or fixed text. Give an example whose {name} starts differently."

  if other.field == move.field {
    return "{opening} in more than one way. Give an example with a long {name} unlike the others."
  }

  "{opening} or {other.field.name}. Give an example in which those two are quite different."
}

// Asks about each number, amount or account that isn't sent and is only ever zero or bad, and about
// each that's a twin of another field, with the same digits in every example, if either is sent.
pub fn about_zeros_and_twins(sent: [Move], layout: Layout, examples: Examples) -> List<Doubt> {
  claim if result.is_empty() {
    every field in layout.fields {
      not is_figure(field) or is_sent(field, sent) or examples.shows_nonzero_digit_spec(field)
    }
  }

  var doubts = List<Doubt>()
  for field in layout.fields {
    if could_be_hidden(field, sent, examples) {
      doubts.push(Doubt {
        field: field.name,
        question: "no example has a good value for it with a digit from 1 to 9, so none shows whether "
          + "it's sent. Give an example that has one, or make its kind skip if it's never sent.",
      })
    } else if twin_of(field, sent, layout, examples) is some(twin) {
      doubts.push(Doubt {
        field: field.name,
        question: "it has the same digits as {twin.name} in every example, taking a blank or a bad "
          + "value as zero. Give an example in which those two differ.",
      })
    }
  }

  doubts
}

// A provider may write anything for a value that's missing or zero, and that passes for fixed text.
// So only an example with a real value shows that a field isn't sent.
fn could_be_hidden(field: Field, sent: [Move], examples: Examples) -> Bool {
  is_figure(field) and not is_sent(field, sent) and not examples.shows_nonzero_digit(field)
}

fn twin_of(field: Field, sent: [Move], layout: Layout, examples: Examples) -> Field? {
  layout.fields.first_where(other => {
    could_pass_for(field, other, sent, examples) or could_pass_for(other, field, sent, examples)
  })
}

// A provider may write zeros for a bad value. Such a field has no moves to rival another's, so the
// other would be sent in its columns.
fn could_pass_for(field: Field, other: Field, sent: [Move], examples: Examples) -> Bool {
  is_figure(field)
    and examples.pairs.all(pair => pair.digits(field) == pair.digits(other))
    and field != other
    and is_sent(other, sent)
    and examples.shows_nonzero_digit(field)
}

fn is_sent(field: Field, sent: [Move]) -> Bool { sent.any(move => move.field == field) }

// Whether it's a number, an amount or an account. The wage is always good, and always sent.
fn is_figure(field: Field) -> Bool {
  field.kind is :number | :amount | :account | :numeric_account
}

// Asks about each account or amount that's the same in every example, if the fixed text has any of
// its digits from 1 to 9.
pub fn about_unchanging_values(
  mapping: Mapping,
  layout: Layout,
  examples: Examples,
) -> List<Doubt> {
  var fixed = List<u8>(), doubts = List<Doubt>()
  for index in 0..=mapping.moves.size { fixed.extend(mapping.fixed_before(index)) }
  for field in layout.fields {
    if could_be_mangled(field, fixed, examples) {
      doubts.push(Doubt {
        field: field.name,
        question: "it's the same in every example, so the fixed text could be a copy of it that has "
          + "lost digits. Give an example whose {field.name} is quite different.",
      })
    }
  }

  doubts
}

// An account or an amount that never changes passes for fixed text, however many digits the
// provider has dropped from it. Everyone would then get what's left of that one.
fn could_be_mangled(field: Field, fixed: [u8], examples: Examples) -> Bool {
  if not (field.kind.is_account or field.kind.is_money) { return false }

  value = only_value(field, examples) else return false
  value.any(byte => byte is '1'..='9' and fixed.has(byte))
}

// The field's value, if every example has the same one.
fn only_value(field: Field, examples: Examples) -> List<u8>? {
  first = try examples.pairs[0].value(field)
  if examples.pairs.all(pair => pair.value(field) == first) { first } else { none }
}
