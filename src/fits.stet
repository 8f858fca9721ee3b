// Finds every way to explain the examples.
//
// A piece explains some neighboring columns in all of the examples at once. A mapping is a chain of
// pieces from the first column to the last. There can be exponentially many chains, but one pass in
// each direction finds the pieces that belong to any of them.
import ./examples { Examples }
import ./layout { Field, Layout, Point }
import ./moves { Move, Padding }
import ./values

// A piece with no move is one column of fixed text.
pub data Piece { at: Size, end: Size, move: Move? }

// A move that has no position yet, and what it writes for each example.
pub data Candidate { move: Move, written: List<List<u8>> }

// No chain of pieces gets past this column.
pub data Stuck { column: Size }

// Each candidate is as narrow as the examples allow. Padding that no example has reached into is
// left to be fixed text, since it might be just that.
pub fn candidates(layout: Layout, examples: Examples) -> List<Candidate> {
  var found = List<Candidate>()
  for field in layout.fields {
    if field.kind is :skip { continue }

    points: List<Point?> = if field.decimals > 0 { [none, :period, :comma] } else { [none] }
    for point in points {
      longest = longest_written(field, point, examples)
      narrowest = if field.kind is :text { 1 } else { longest }
      for width in narrowest..=longest {
        move = Move { field, at: 0, width, padding: :unknown, point, is_cut: width < longest }
        found.append(with_each_padding(move, examples))
      }
    }
  }

  found
}

// A field that's always blank gets one column, so that it's a rival to any fixed space.
fn longest_written(field: Field, point: Point?, examples: Examples) -> Size {
  var longest: Size = 1
  for pair in examples.pairs {
    span = values.find(field, field.cell(pair.source)) else panic("the examples were checked")
    longest = max(longest, moves.written_size(field, point, span.size()))
  }

  longest
}

fn with_each_padding(unpadded: Move, examples: Examples) -> List<Candidate> {
  if candidate(unpadded, examples) is some(found) { return [found] }

  var paddings: List<Padding> = [:spaces_after, :spaces_before]
  if not unpadded.field.kind.may_be_blank { paddings.push(:zeros_before) }
  paddings.filter_map(padding => candidate(Move { ..unpadded, padding }, examples))
}

fn candidate(move: Move, examples: Examples) -> Candidate? {
  written = examples.pairs.map(pair => move.write(pair.source)) catch _ { return none }
  Candidate { move, written }
}

// Returns the pieces that are part of some mapping, in order of their first columns.
pub fn useful_pieces(candidates: [Candidate], examples: Examples) -> List<Piece> {
  var reached = List<Piece>(), is_reached = List.filled(examples.width + 1, false)
  var furthest: Size = 0
  is_reached[0] = true
  for at in 0..examples.width {
    if not is_reached[at] { continue }
    for piece in pieces_at(at, candidates, examples) {
      is_reached[piece.end] = true
      furthest = max(furthest, piece.end)
      reached.push(piece)
    }
  }

  if furthest < examples.width { fail Stuck { column: furthest } }

  var leads_to_end = List.filled(examples.width + 1, false)
  leads_to_end[examples.width] = true
  for piece in reverse reached {
    if leads_to_end[piece.end] { leads_to_end[piece.at] = true }
  }

  reached.filter(piece => leads_to_end[piece.end])
}

fn pieces_at(at: Size, candidates: [Candidate], examples: Examples) -> List<Piece> {
  var pieces = List<Piece>()
  if examples.pairs.all(pair => pair.wanted[at] == examples.pairs[0].wanted[at]) {
    pieces.push(Piece { at, end: at + 1, move: none })
  }

  for found in candidates {
    if found.first_miss(at, examples) is none {
      pieces.push(Piece { at, end: at + found.move.width, move: Move { ..found.move, at } })
    }
  }

  pieces
}

// The first example that the candidate gets wrong, if it's put at column `at`.
pub fn Candidate.first_miss(self, at: Size, examples: Examples) -> Size? {
  for index, pair in examples.pairs {
    if not pair.wanted[at..].starts_with(@written[index]) { return index }
  }

  none
}

// How many examples the candidate gets right there.
pub fn Candidate.hit_count(self, at: Size, examples: Examples) -> Size {
  var hits: Size = 0
  for index, pair in examples.pairs { hits += Int(pair.wanted[at..].starts_with(@written[index])) }
  hits
}
