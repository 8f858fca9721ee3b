// Learns the one mapping that the examples fit, or says why there isn't one.
part proofs/learn

import ./doubts { Doubt, Doubtful }
import ./examples { Examples }
import ./fits { Candidate, Piece }
import ./layout { Layout }
import ./mapping { Mapping }
import ./moves { Move, too_large }
import ./values

pub data NoMapping { message: Text }

// Whether a piece gives its columns of every example, as fixed text or as a field that may be sent.
pub spec fn explains(piece: Piece, layout: Layout, examples: Examples) -> Bool {
  piece.at < piece.end <= examples.width and match piece.move {
    none => piece.end == piece.at + 1 and every pair in examples.pairs {
      pair.wanted[piece.at] == examples.pairs[0].wanted[piece.at]
    }
    some(move) => move.at == piece.at
      and move.width == piece.end - piece.at
      and layout.fields.has(move.field)
      and move.field.kind is not :skip
      and fits.is_shown(move, examples)
      and every pair in examples.pairs {
        move.writes(move.field.cell_in(pair.source), pair.wanted[piece.at..piece.end])
      }
  }
}

// A reading is one way to explain all of the provider's columns.
pub spec fn is_reading(chain: [Piece], layout: Layout, examples: Examples) -> Bool {
  fits.is_chain(chain, examples.width)
    and every piece in chain { explains(piece, layout, examples) }
}

pub spec fn has_move(pieces: [Piece], move: Move) -> Bool {
  any piece in pieces { piece.move == move }
}

spec fn are_good(layout: Layout, examples: Examples) -> Bool {
  every field in layout.fields {
    every pair in examples.pairs { values.is_readable(field, field.cell_in(pair.source)) }
  }
}

// Whether a reading has the wage, and an account if the source has any.
spec fn pays(reading: [Piece], layout: Layout) -> Bool {
  (any piece in reading { piece.move is some(move) and move.field.kind is :wage })
    and ((any piece in reading { piece.move is some(move) and move.field.kind.is_account })
      or every field in layout.fields { not field.kind.is_account })
}

pub fn learn(layout: Layout, examples: Examples) -> Mapping {
  // It never guesses: whichever reading the provider has in mind, these are its moves.
  claim every reading: List<Piece> {
    if succeeds and is_reading(reading, layout, examples) {
      every move: Move { result.moves.has(move) == has_move(reading, move) }
    }
  }

  // If two readings differ in a move, its field is named as doubtful. Examples with a bad field may
  // be refused instead, but only if neither reading would pay anyone.
  claim every a: List<Piece> {
    every b: List<Piece> {
      every move: Move {
        if is_reading(a, layout, examples)
            and is_reading(b, layout, examples)
            and has_move(a, move)
            and not has_move(b, move)
            and (are_good(layout, examples) or pays(a, layout) or pays(b, layout)) {
          fails Doubtful { doubts: named } and doubts.is_named(move.field, named)
        }
      }
    }
  }

  // A number, an amount or an account is left out only if the provider was seen to leave out a real
  // one.
  claim every field in layout.fields {
    if succeeds and field.kind is :number | :amount | :account | :numeric_account {
      (any move in result.moves { move.field == field }) or examples.shows_nonzero_digit_spec(field)
    }
  }

  // A move allows just the decimals that some example has.
  claim if succeeds {
    every move in result.moves { fits.are_unseen(move.unseen_decimals, move.field, examples) }
  }

  // The verdicts come in this order. First, examples that no reading fits are refused.
  pieces = pieces_of_readings(layout, examples)
  moves = pieces.filter_map(piece => piece.move)
  rivalries = doubts.about_rivals(pieces, layout)
  proof other_moves_are_named(pieces, rivalries, layout, examples)

  // So are those that another example wouldn't mend.
  if reason_to_refuse(moves, not rivalries.is_empty(), layout, examples) is some(refused) {
    fail refused
  }

  // Then all the doubts are raised at once. A field with a rival isn't yet known to be sent.
  sent = moves.filter(move => rivalries.all(doubt => doubt.field != move.field.name))
  lookalikes = doubts.about_zeros_and_twins(sent, layout, examples)
  if not rivalries.is_empty() { fail Doubtful { doubts: rivalries + lookalikes } }

  // Only if there's just one reading is its fixed text known, which may raise doubts of its own.
  learned = only_mapping(moves, layout, examples)
  found = doubts.about_unchanging_values(learned, layout, examples) + lookalikes
  if not found.is_empty() { fail Doubtful { doubts: found } }

  learned
}

// Returns the pieces of all the readings that fit, and fails if none does.
fn pieces_of_readings(layout: Layout, examples: Examples) -> List<Piece> {
  claim every reading: List<Piece> {
    if is_reading(reading, layout, examples) {
      succeeds and every piece in reading { result.has(piece) }
    }
  }

  claim if succeeds {
    every piece in result {
      if piece.move is some(move) { fits.are_unseen(move.unseen_decimals, move.field, examples) }
    }
  }

  candidates = fits.candidates(layout, examples)
  prove every reading: List<Piece> {
    if is_reading(reading, layout, examples) { fits.is_chain_of(reading, candidates, examples) }
  } by {
    prove every piece in reading { piece.is_among(candidates, examples) } by {
      piece_is_found(piece, layout, examples, candidates)
    }
  }

  fits.useful_pieces(candidates, examples) catch stuck {
    fail no_mapping(explain(stuck.column, candidates, examples), layout, examples)
  }
}

// Says why the examples are refused, though some readings fit them and have these moves.
fn reason_to_refuse(
  moves: [Move],
  has_rivals: Bool,
  layout: Layout,
  examples: Examples,
) -> NoMapping? {
  // No further example can make a bad field good, so none is asked for if that leaves nobody paid.
  if missing_payment(moves, layout) is some(reason)
      and (not has_rivals or not layout.fields.all(field => examples.can_send(field))) {
    return no_mapping(reason, layout, examples)
  }

  if not has_rivals and moves.any(move => move.is_too_large(move.width)) {
    return NoMapping { message: too_large }
  }

  none
}

fn only_mapping(moves: [Move], layout: Layout, examples: Examples) -> Mapping {
  claim result.moves == moves

  learned = Mapping {
    source_width: layout.width,
    template: examples.pairs[0].wanted,
    moves,
    ending: examples.ending,
  }

  if not gives_examples(learned, examples) { panic("a chain of pieces gives every example") }
  learned
}

// The proof shows that no other reading fits. This checks that the one which was learned does.
fn gives_examples(learned: Mapping, examples: Examples) -> Bool {
  for pair in examples.pairs {
    line = learned.rearrange(pair.source) catch _ { return false }
    if line != concat([pair.wanted, examples.ending.bytes]) { return false }
  }

  true
}

// A wage or an account that's mangled alike in every example passes for fixed text. Everyone would
// then be paid one amount, or into one account.
fn missing_payment(sent: [Move], layout: Layout) -> Text? {
  if not sent.any(move => move.field.kind is :wage) {
    return "the provider's records don't hold the whole wage"
  }

  has_account = layout.fields.any(field => field.kind.is_account)
  if has_account and not sent.any(move => move.field.kind.is_account) {
    return "the provider's records don't hold a whole account number"
  }

  none
}

// The reason may be a field that couldn't be sent, so any of those are named first.
fn no_mapping(reason: Str, layout: Layout, examples: Examples) -> NoMapping {
  complaints = examples.complaints(layout)
  if complaints.is_empty() { return NoMapping { message: reason } }

  those = if complaints.size == 1 { "that field" } else { "those fields" }
  NoMapping { message: "{complaints.join("; ")}. No reading fits without {those}: {reason}" }
}

// Looks for a typing mistake: a move over the unexplained column that fits at least half of the
// examples. The best one fits the most, and then is the widest.
fn explain(column: Size, candidates: [Candidate], examples: Examples) -> Text {
  var best = (0, 0)
  var hint: Text = "Check each field's width and kind, and that no number has lost a digit."
  for found in candidates {
    width = found.move.width
    for at in max(column + 1 - width, 0)..=min(column, examples.width - width) {
      miss = found.first_miss(at, examples) else continue
      hits = found.hit_count(at, examples)
      if hits * 2 < examples.pairs.size or (hits, width) <= best { continue }

      best = (hits, width)
      pair = examples.pairs[miss]
      hint = "It looks like {found.move.field.name}, but then line {pair.wanted_line} should have "
        + "{values.quoted(found.written[miss])} and not {values.quoted(pair.wanted[at..at + width])}."
    }
  }

  "nothing explains column {column + 1} of the provider's records. {hint}"
}
