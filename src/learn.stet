// Learns the one mapping that the examples fit, or says why there isn't one.
import ./doubts { Doubtful }
import ./examples { Examples }
import ./fits { Candidate }
import ./layout { Layout }
import ./mapping { Mapping }
import ./moves { Move }
import ./totals
import ./values

pub data NoMapping { message: Text }

pub fn learn(layout: Layout, examples: Examples) -> Mapping {
  candidates = fits.candidates(layout, examples)
  pieces = fits.useful_pieces(candidates, examples) catch stuck {
    fail NoMapping { message: explain(stuck.column, candidates, examples) }
  }

  found = doubts.among(pieces, layout)
  if not found.is_empty() { fail Doubtful { doubts: found } }

  moves = pieces.filter_map(piece => piece.move)
  check_payable(moves, layout)
  Mapping {
    source_width: layout.width,
    template: examples.pairs[0].wanted,
    moves,
    ending: examples.ending,
  }
}

// A wage or an account that's mangled alike in every example passes for fixed text. Everyone would
// then be paid one amount, or into one account.
fn check_payable(moves: [Move], layout: Layout) {
  if not moves.any(move => move.field.kind is :wage) {
    fail NoMapping { message: "the provider's records don't hold the whole wage" }
  }

  for move in moves {
    if move.field.kind is :wage
        and move.width - Int(move.point is not none) > totals.max_wage_digits {
      fail NoMapping {
        message: "a wage can have at most {totals.max_wage_digits} significant digits",
      }
    }
  }

  has_account = layout.fields.any(field => field.kind.is_account)
  if has_account and not moves.any(move => move.field.kind.is_account) {
    fail NoMapping { message: "the provider's records don't hold a whole account number" }
  }
}

// Looks for a typing mistake: a move over the unexplained column that fits at least half of the
// examples. The best one fits the most, and then is the widest.
fn explain(column: Size, candidates: [Candidate], examples: Examples) -> Text {
  var best = (0, 0)
  var hint: Text = "Check each field's width and kind, and that no number has lost a digit."
  for found in candidates {
    width = found.move.width
    for at in max(column + 1 - width, 0)..=min(column, examples.width - width) {
      miss = found.first_miss(at, examples) else continue
      hits = found.hit_count(at, examples)
      if hits * 2 < examples.pairs.size or (hits, width) <= best { continue }

      best = (hits, width)
      pair = examples.pairs[miss]
      hint = "It looks like {found.move.field.name}, but then line {pair.wanted_line} should have "
        + "{values.quoted(found.written[miss])} and not {values.quoted(pair.wanted[at..at + width])}."
    }
  }

  "nothing explains column {column + 1} of the provider's records. {hint}"
}
