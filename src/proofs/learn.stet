// Why every reading is among the pieces that are found, and meets any piece that isn't its own.
part of learn

proof fn piece_is_found(piece: Piece, layout: Layout, examples: Examples, candidates: [Candidate]) {
  require explains(piece, layout, examples)
  require every move: Move {
    if layout.fields.has(move.field)
        and move.field.kind is not :skip
        and move.at == 0
        and fits.is_shown(move, examples) {
      fits.has_candidate(candidates, move, examples)
    }
  }

  claim piece.is_among(candidates, examples)

  if piece.move is some(move) {
    spec unplaced = Move { ..move, at: 0 }
    prove fits.is_shown(unplaced, examples)
    if candidates.first_where(each => each.move == unplaced and each.is_right(examples))
        is some(found) {
      prove found.fits_at(piece.at, examples)
    }
  }
}

// A move that some reading lacks shares a column with one of that reading's pieces.
proof fn other_moves_are_named(
  pieces: [Piece],
  rivalries: [Doubt],
  layout: Layout,
  examples: Examples,
) {
  require every piece in pieces {
    piece.at < piece.end <= examples.width
      and if piece.move is some(move) { layout.fields.has(move.field) }
  }

  require every field in layout.fields {
    not doubts.has_rival(field, pieces) or doubts.is_named(field, rivalries)
  }

  require every reading: List<Piece> {
    if is_reading(reading, layout, examples) {
      every piece in reading { pieces.has(piece) }
    }
  }

  claim every reading: List<Piece> {
    every piece in pieces {
      if is_reading(reading, layout, examples)
          and piece.move is some(move)
          and not reading.has(piece) {
        doubts.is_named(move.field, rivalries)
      }
    }
  } by {
    chain_covers(reading, examples.width, piece.at, reading.size)
  }
}

proof fn chain_covers(chain: [Piece], width: Size, column: Int, count: Int) {
  require fits.is_chain(chain, width), 0 < count <= chain.size, 0 <= column < chain[count - 1].end
  claim any piece in chain { piece.at <= column < piece.end }

  if column < chain[count - 1].at { chain_covers(chain, width, column, count - 1) }
}
