// Learns the one mapping that the examples fit, or says why there isn't one.
part proofs/learn

import ./doubts { Doubtful }
import ./examples { Examples }
import ./fits { Candidate, Piece }
import ./layout { Layout }
import ./mapping { Mapping }
import ./moves { Move }
import ./totals
import ./values

pub data NoMapping { message: Text }

// Whether a piece gives its columns of every example, as fixed text or as a field that may be sent.
pub spec fn explains(piece: Piece, layout: Layout, examples: Examples) -> Bool {
  piece.at < piece.end <= examples.width and match piece.move {
    none => piece.end == piece.at + 1 and every pair in examples.pairs {
      pair.wanted[piece.at] == examples.pairs[0].wanted[piece.at]
    }
    some(move) => move.at == piece.at
      and move.width == piece.end - piece.at
      and layout.fields.has(move.field)
      and move.field.kind is not :skip
      and fits.is_shown(move, examples)
      and every pair in examples.pairs {
        move.writes(move.field.cell_in(pair.source), pair.wanted[piece.at..piece.end])
      }
  }
}

// A reading is one way to explain all of the provider's columns.
pub spec fn is_reading(chain: [Piece], layout: Layout, examples: Examples) -> Bool {
  fits.is_chain(chain, examples.width)
    and every piece in chain { explains(piece, layout, examples) }
}

pub spec fn has_move(pieces: [Piece], move: Move) -> Bool {
  any piece in pieces { piece.move == move }
}

pub fn learn(layout: Layout, examples: Examples) -> Mapping {
  // It never guesses: whichever reading the provider has in mind, these are its moves.
  claim every reading: List<Piece> {
    if succeeds and is_reading(reading, layout, examples) {
      every move: Move { result.moves.has(move) == has_move(reading, move) }
    }
  }

  // If two readings differ in a move, its field is named as doubtful.
  claim every a: List<Piece> {
    every b: List<Piece> {
      every move: Move {
        if is_reading(a, layout, examples)
            and is_reading(b, layout, examples)
            and has_move(a, move)
            and not has_move(b, move) {
          fails Doubtful { doubts: named } and doubts.is_named(move.field, named)
        }
      }
    }
  }

  candidates = fits.candidates(layout, examples)
  prove every reading: List<Piece> {
    if is_reading(reading, layout, examples) { fits.is_chain_of(reading, candidates, examples) }
  } by {
    prove every piece in reading { piece.is_among(candidates, examples) } by {
      piece_is_found(piece, layout, examples, candidates)
    }
  }

  pieces = fits.useful_pieces(candidates, examples) catch stuck {
    fail NoMapping { message: explain(stuck.column, candidates, examples) }
  }

  found = doubts.among(pieces, layout)
  prove every reading: List<Piece> {
    every piece in pieces {
      if is_reading(reading, layout, examples)
          and piece.move is some(move)
          and not reading.has(piece) {
        doubts.is_named(move.field, found)
      }
    }
  } by {
    chain_covers(reading, examples.width, piece.at, reading.size)
  }

  if not found.is_empty() { fail Doubtful { doubts: found } }

  moves = pieces.filter_map(piece => piece.move)
  check_payable(moves, layout)
  learned = Mapping {
    source_width: layout.width,
    template: examples.pairs[0].wanted,
    moves,
    ending: examples.ending,
  }

  if not gives_examples(learned, examples) { panic("a chain of pieces gives every example") }

  hidden = doubts.in_fixed_text(learned, layout, examples)
  if not hidden.is_empty() { fail Doubtful { doubts: hidden } }
  learned
}

// The proof shows that no other reading fits. This checks that the one which was learned does.
fn gives_examples(learned: Mapping, examples: Examples) -> Bool {
  for pair in examples.pairs {
    line = learned.rearrange(pair.source) catch _ { return false }
    if line != concat([pair.wanted, examples.ending.bytes]) { return false }
  }

  true
}

// A wage or an account that's mangled alike in every example passes for fixed text. Everyone would
// then be paid one amount, or into one account.
fn check_payable(moves: [Move], layout: Layout) {
  if not moves.any(move => move.field.kind is :wage) {
    fail NoMapping { message: "the provider's records don't hold the whole wage" }
  }

  for move in moves {
    if move.field.kind is :wage
        and move.width - Int(move.point is not none) > totals.max_wage_digits {
      fail NoMapping {
        message: "a wage can have at most {totals.max_wage_digits} significant digits",
      }
    }
  }

  has_account = layout.fields.any(field => field.kind.is_account)
  if has_account and not moves.any(move => move.field.kind.is_account) {
    fail NoMapping { message: "the provider's records don't hold a whole account number" }
  }
}

// Looks for a typing mistake: a move over the unexplained column that fits at least half of the
// examples. The best one fits the most, and then is the widest.
fn explain(column: Size, candidates: [Candidate], examples: Examples) -> Text {
  var best = (0, 0)
  var hint: Text = "Check each field's width and kind, and that no number has lost a digit."
  for found in candidates {
    width = found.move.width
    for at in max(column + 1 - width, 0)..=min(column, examples.width - width) {
      miss = found.first_miss(at, examples) else continue
      hits = found.hit_count(at, examples)
      if hits * 2 < examples.pairs.size or (hits, width) <= best { continue }

      best = (hits, width)
      pair = examples.pairs[miss]
      hint = "It looks like {found.move.field.name}, but then line {pair.wanted_line} should have "
        + "{values.quoted(found.written[miss])} and not {values.quoted(pair.wanted[at..at + width])}."
    }
  }

  "nothing explains column {column + 1} of the provider's records. {hint}"
}
