// Finds every way to explain the examples.
//
// A piece explains some neighboring columns in all of the examples at once. A mapping is a chain of
// pieces from the first column to the last. There can be exponentially many chains, but one pass in
// each direction finds the pieces that belong to any of them.
import ./examples { Examples }
import ./layout { Field, Layout, Point }
import ./moves { Move, Padding }
import ./values

// A piece with no move is one column of fixed text.
pub data Piece { at: Size, end: Size, move: Move? }

// A move that has no position yet, and what it writes for each example.
pub data Candidate { move: Move, written: List<List<u8>> }
  where move.width > 0, written.all(columns => columns.size == move.width)

// No chain of pieces gets past this column.
pub data Stuck { column: Size }

// Each candidate is as narrow as the examples allow. Padding that no example has reached into is
// left to be fixed text, since it might be just that.
pub fn candidates(layout: Layout, examples: Examples) -> List<Candidate> {
  var found = List<Candidate>()
  for field in layout.fields {
    if field.kind is :skip { continue }

    points: List<Point?> = if field.decimals > 0 { [none, :period, :comma] } else { [none] }
    for point in points {
      longest = longest_written(field, point, examples)
      narrowest = if field.kind is :text { 1 } else { longest }
      for width in narrowest..=longest {
        move = Move { field, at: 0, width, padding: :unknown, point, is_cut: width < longest }
        found.append(with_each_padding(move, examples))
      }
    }
  }

  found
}

// A field that's always blank gets one column, so that it's a rival to any fixed space.
fn longest_written(field: Field, point: Point?, examples: Examples) -> Size {
  var longest: Size = 1
  for pair in examples.pairs {
    span = values.find(field, field.cell(pair.source)) else panic("the examples were checked")
    longest = max(longest, moves.written_size(field, point, span.size()))
  }

  longest
}

fn with_each_padding(unpadded: Move, examples: Examples) -> List<Candidate> {
  if candidate(unpadded, examples) is some(found) { return [found] }

  var paddings: List<Padding> = [:spaces_after, :spaces_before]
  if not unpadded.field.kind.may_be_blank { paddings.push(:zeros_before) }
  paddings.filter_map(padding => candidate(Move { ..unpadded, padding }, examples))
}

fn candidate(move: Move, examples: Examples) -> Candidate? {
  written = examples.pairs.map(pair => move.write(pair.source)) catch _ { return none }
  Candidate { move, written }
}

// Whether a piece gives its columns of every example.
pub spec fn Piece.is_among(self, candidates: [Candidate], examples: Examples) -> Bool {
  @at < @end <= examples.width and match @move {
    none => @end == @at + 1
      and every pair in examples.pairs { pair.wanted[@at] == examples.pairs[0].wanted[@at] }
    some(move) => @end == @at + move.width and any found in candidates {
      move == Move { ..found.move, at: @at } and found.fits_at(@at, examples)
    }
  }
}

pub spec fn Candidate.fits_at(self, at: Size, examples: Examples) -> Bool {
  @written.size == examples.pairs.size
    and every index, pair in examples.pairs { appears_at(pair.wanted, @written[index], at) }
}

// Whether some pieces follow one another from the first column to the last.
pub spec fn is_chain(chain: [Piece], width: Size) -> Bool {
  chain.size > 0
    and chain[0].at == 0
    and chain[chain.size - 1].end == width
    and every i in 1..chain.size { chain[i - 1].end == chain[i].at }
}

pub spec fn is_chain_of(chain: [Piece], candidates: [Candidate], examples: Examples) -> Bool {
  is_chain(chain, examples.width) and every piece in chain { piece.is_among(candidates, examples) }
}

// Returns the pieces that are part of some mapping, in order of their first columns.
pub fn useful_pieces(candidates: [Candidate], examples: Examples) -> List<Piece> {
  // No chain is missed.
  claim every chain: List<Piece> {
    if is_chain_of(chain, candidates, examples) {
      succeeds and every piece in chain { result.has(piece) }
    }
  }

  claim if succeeds {
    every piece in result { piece.at < piece.end <= examples.width }
  }

  reached = reached_pieces(candidates, examples)
  furthest = reached.map(piece => piece.end).max() else 0
  if furthest < examples.width { fail Stuck { column: furthest } }

  leading_to_end(reached, examples.width)
}

spec fn is_in_order(pieces: [Piece], width: Size) -> Bool {
  every j, piece in pieces {
    piece.at < piece.end <= width and every i in 0..j { pieces[i].at <= piece.at }
  }
}

// The pieces that some chain from the first column gets to.
fn reached_pieces(candidates: [Candidate], examples: Examples) -> List<Piece> {
  claim is_in_order(result, examples.width)
  claim every chain: List<Piece> {
    if is_chain_of(chain, candidates, examples) {
      every piece in chain { result.has(piece) }
    }
  }

  var reached = List<Piece>(), is_reached = List.filled(examples.width + 1, false)
  is_reached[0] = true
  for at in 0..examples.width {
    invariant is_reached.size == examples.width + 1
      and is_reached[0]
      and is_in_order(reached, examples.width)
    invariant every piece in reached { piece.at < at and is_reached[piece.end] }
    invariant every chain: List<Piece> {
      if is_chain_of(chain, candidates, examples) {
        every piece in chain { piece.at >= at or reached.has(piece) }
      }
    }

    prove every chain: List<Piece> {
      if is_chain_of(chain, candidates, examples) {
        every piece in chain { piece.at != at or is_reached[at] }
      }
    }

    if not is_reached[at] { continue }

    pieces = pieces_at(at, candidates, examples)
    for piece in pieces { is_reached[piece.end] = true }
    reached.extend(pieces)
  }

  reached
}

// The pieces from which some chain gets to the last column.
fn leading_to_end(pieces: [Piece], width: Size) -> List<Piece> {
  proved require is_in_order(pieces, width)
  claim every piece in result { pieces.has(piece) }
  claim every chain: List<Piece> {
    if is_chain(chain, width) and every piece in chain { pieces.has(piece) } {
      every piece in chain { result.has(piece) }
    }
  }

  var leads_to_end = List.filled(width + 1, false)
  leads_to_end[width] = true
  for index, piece in reverse pieces {
    invariant leads_to_end.size == width + 1 and leads_to_end[width]
    invariant every chain: List<Piece> {
      if is_chain(chain, width) and every link in chain { pieces.has(link) } {
        every j in index..pieces.size {
          not chain.has(pieces[j]) or (leads_to_end[pieces[j].at] and leads_to_end[pieces[j].end])
        }
      }
    }

    prove every chain: List<Piece> {
      if is_chain(chain, width)
          and (every link in chain { pieces.has(link) })
          and chain.has(piece) {
        leads_to_end[piece.end]
      }
    } by {
      if chain.find(piece) is some(i) and i + 1 < chain.size {
        prove pieces.has(chain[i + 1])
        if pieces.find(chain[i + 1]) is some(j) { prove j > index and chain.has(pieces[j]) }
      }
    }

    if leads_to_end[piece.end] { leads_to_end[piece.at] = true }
  }

  pieces.filter(piece => leads_to_end[piece.end])
}

fn pieces_at(at: Size, candidates: [Candidate], examples: Examples) -> List<Piece> {
  require at < examples.width
  claim every piece in result { at == piece.at < piece.end <= examples.width }
  claim every piece: Piece {
    if piece.at == at and piece.is_among(candidates, examples) { result.has(piece) }
  }

  var pieces = List<Piece>()
  if examples.pairs.all(pair => pair.wanted[at] == examples.pairs[0].wanted[at]) {
    pieces.push(Piece { at, end: at + 1, move: none })
  }

  for found in candidates {
    if found.first_miss(at, examples) is none {
      pieces.push(Piece { at, end: at + found.move.width, move: Move { ..found.move, at } })
    }
  }

  pieces
}

// The first example that the candidate gets wrong, if it's put at column `at`.
pub fn Candidate.first_miss(self, at: Size, examples: Examples) -> Size? {
  require at <= examples.width, @written.size == examples.pairs.size
  claim (result is none) == @fits_at(at, examples)

  for index, pair in examples.pairs {
    if not pair.wanted[at..].starts_with(@written[index]) { return index }
  }

  none
}

// How many examples the candidate gets right there.
pub fn Candidate.hit_count(self, at: Size, examples: Examples) -> Size {
  var hits: Size = 0
  for index, pair in examples.pairs { hits += Int(pair.wanted[at..].starts_with(@written[index])) }
  hits
}
