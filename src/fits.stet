// Finds every way to explain the examples.
//
// A piece explains some neighboring columns in all of the examples at once. A mapping is a chain of
// pieces from the first column to the last. There can be exponentially many chains, but one pass in
// each direction finds the pieces that belong to any of them.
import ./examples { Example, Examples }
import ./layout { Decimals, Field, Layout, Point }
import ./moves { Move }
import ./values

// A piece with no move is one column of fixed text.
pub data Piece { at: Size, end: Size, move: Move? }

// A move that has no position yet, and what it writes for each example.
pub data Candidate { move: Move, written: List<List<u8>> }
  where move.width > 0, written.all(columns => columns.size == move.width)

// No chain of pieces gets past this column.
pub data Stuck { column: Size }

pub spec fn takes_all(move: Move, examples: Examples) -> Bool {
  every pair in examples.pairs { move.takes(move.field.cell_in(pair.source)) }
}

// The columns that a field's whole value needs in an example.
pub spec fn needed(field: Field, point: Point?, pair: Example) -> Int {
  moves.written_size(field, point, values.value_size(field, field.cell_in(pair.source)))
}

// Whether a move supposes no more than the examples show. Some value has to fill its columns, or to
// run past them if it's cut, and it has a padding only if some value needs one. An amount that's
// all decimals always follows "0." or "0,", so its point counts as fixed text.
pub spec fn is_shown(move: Move, examples: Examples) -> Bool {
  move.width > 0
    and (move.point is none or move.field.has_whole_part())
    and has_shown_padding(move, examples)
    and are_unseen(move.unseen_decimals, move.field, examples)
    and if move.is_cut {
      any pair in examples.pairs { needed(move.field, move.point, pair) > move.width }
    } else {
      move.width == 1
        or any pair in examples.pairs { needed(move.field, move.point, pair) == move.width }
    }
}

pub spec fn has_shown_padding(move: Move, examples: Examples) -> Bool {
  takes_all(move, examples)
    and (move.padding is :unknown or not takes_all(Move { ..move, padding: :unknown }, examples))
    and not (move.padding is :zeros_before and move.field.kind.may_be_blank)
}

// Whether just the last `count` of a field's decimals are zeros in every example.
pub spec fn are_unseen(count: Int, field: Field, examples: Examples) -> Bool {
  count <= field.decimals
    and (every pair in examples.pairs { values.is_round(field.cell_in(pair.source), count) })
    and (count == field.decimals
      or any pair in examples.pairs { not values.is_round(field.cell_in(pair.source), count + 1) })
}

pub spec fn has_candidate(found: [Candidate], move: Move, examples: Examples) -> Bool {
  any each in found { each.move == move and each.is_right(examples) }
}

pub spec fn Candidate.is_right(self, examples: Examples) -> Bool {
  @written.size == examples.pairs.size and every index, pair in examples.pairs {
    @move.writes(@move.field.cell_in(pair.source), @written[index])
  }
}

// Each candidate is as narrow as the examples allow. Padding that no example has reached into is
// left to be fixed text, since it might be just that.
pub fn candidates(layout: Layout, examples: Examples) -> List<Candidate> {
  claim every each in result { layout.fields.has(each.move.field) }
  claim every each in result {
    are_unseen(each.move.unseen_decimals, each.move.field, examples)
  }

  claim every move: Move {
    if layout.fields.has(move.field)
        and move.field.kind is not :skip
        and move.at == 0
        and is_shown(move, examples) {
      has_candidate(result, move, examples)
    }
  }

  var found = List<Candidate>()
  for field in layout.fields {
    if field.kind is not :skip and examples.can_send(field) {
      found.append(with_each_point(field, examples))
    }
  }

  found
}

fn with_each_point(field: Field, examples: Examples) -> List<Candidate> {
  claim every each in result {
    each.move.field == field and are_unseen(each.move.unseen_decimals, field, examples)
  }

  claim every move: Move {
    if move.field == field and move.at == 0 and is_shown(move, examples) {
      has_candidate(result, move, examples)
    }
  }

  var found = with_each_width(field, none, examples)
  if field.decimals > 0 and field.has_whole_part() {
    found.append(with_each_width(field, :period, examples))
    found.append(with_each_width(field, :comma, examples))
  }

  found
}

fn with_each_width(field: Field, point: Point?, examples: Examples) -> List<Candidate> {
  claim every each in result {
    each.move.field == field and are_unseen(each.move.unseen_decimals, field, examples)
  }

  claim every move: Move {
    if move.field == field and move.point == point and move.at == 0 and is_shown(move, examples) {
      has_candidate(result, move, examples)
    }
  }

  longest = longest_written(field, point, examples)
  narrowest = if field.kind is :text { 1 } else { longest }
  unseen_decimals = fewest_zero_decimals(field, examples)

  var found = List<Candidate>()
  for width in narrowest..longest + 1 {
    invariant every move: Move {
      if move.field == field
          and move.point == point
          and move.at == 0
          and is_shown(move, examples)
          and move.width < width {
        has_candidate(found, move, examples)
      }
    }

    unpadded = Move {
      field,
      at: 0,
      width,
      padding: :unknown,
      point,
      is_cut: width < longest,
      unseen_decimals,
    }

    found.append(with_each_padding(unpadded, examples))
  }

  found
}

// A field that's always blank gets one column, so that it's a rival to any fixed space.
fn longest_written(field: Field, point: Point?, examples: Examples) -> Size {
  claim result >= 1 and every pair in examples.pairs { needed(field, point, pair) <= result }
  claim result == 1 or any pair in examples.pairs { needed(field, point, pair) == result }

  var longest: Size = 1
  for pair in examples.pairs {
    span = values.find(field, field.cell(pair.source)) else panic("the field can be sent")
    longest = max(longest, moves.written_size(field, point, span.size()))
  }

  longest
}

fn fewest_zero_decimals(field: Field, examples: Examples) -> Decimals {
  claim are_unseen(result, field, examples)

  var fewest = field.decimals
  for pair in examples.pairs {
    fewest = min(fewest, values.zero_decimals(field, field.cell(pair.source)))
  }

  fewest
}

fn with_each_padding(unpadded: Move, examples: Examples) -> List<Candidate> {
  require unpadded.padding is :unknown
  claim every each in result { Move { ..each.move, padding: :unknown } == unpadded }
  claim every move: Move {
    if Move { ..move, padding: :unknown } == unpadded and has_shown_padding(move, examples) {
      has_candidate(result, move, examples)
    }
  }

  if candidate(unpadded, examples) is some(found) { return [found] }

  var padded = List<Candidate>()
  if candidate(Move { ..unpadded, padding: :spaces_after }, examples) is some(found) {
    padded.push(found)
  }

  if candidate(Move { ..unpadded, padding: :spaces_before }, examples) is some(found) {
    padded.push(found)
  }

  if not unpadded.field.kind.may_be_blank
      and candidate(Move { ..unpadded, padding: :zeros_before }, examples) is some(found) {
    padded.push(found)
  }

  padded
}

fn candidate(move: Move, examples: Examples) -> Candidate? {
  claim (result is not none) == takes_all(move, examples)
  claim if result is some(found) { found.move == move and found.is_right(examples) }

  var written = List<List<u8>>()
  for pair in examples.pairs {
    written.push(move.write(pair.source) catch _ { return none })
  }

  Candidate { move, written }
}

// Whether a piece gives its columns of every example.
pub spec fn Piece.is_among(self, candidates: [Candidate], examples: Examples) -> Bool {
  @at < @end <= examples.width and match @move {
    none => @end == @at + 1
      and every pair in examples.pairs { pair.wanted[@at] == examples.pairs[0].wanted[@at] }
    some(move) => @end == @at + move.width and any found in candidates {
      move == Move { ..found.move, at: @at } and found.fits_at(@at, examples)
    }
  }
}

pub spec fn Candidate.fits_at(self, at: Size, examples: Examples) -> Bool {
  @written.size == examples.pairs.size
    and every index, pair in examples.pairs { appears_at(pair.wanted, @written[index], at) }
}

// Whether some pieces follow one another from the first column to the last.
pub spec fn is_chain(chain: [Piece], width: Size) -> Bool {
  chain.size > 0
    and chain[0].at == 0
    and chain[chain.size - 1].end == width
    and every i in 1..chain.size { chain[i - 1].end == chain[i].at }
}

pub spec fn is_chain_of(chain: [Piece], candidates: [Candidate], examples: Examples) -> Bool {
  is_chain(chain, examples.width) and every piece in chain { piece.is_among(candidates, examples) }
}

// Returns the pieces that are part of some mapping, in order of their first columns.
pub fn useful_pieces(candidates: [Candidate], examples: Examples) -> List<Piece> {
  // No chain is missed.
  claim every chain: List<Piece> {
    if is_chain_of(chain, candidates, examples) {
      succeeds and every piece in chain { result.has(piece) }
    }
  }

  claim if succeeds {
    every piece in result { piece.is_among(candidates, examples) }
  }

  reached = reached_pieces(candidates, examples)
  furthest = reached.map(piece => piece.end).max() else 0
  if furthest < examples.width { fail Stuck { column: furthest } }

  leading_to_end(reached, examples.width)
}

spec fn is_in_order(pieces: [Piece], width: Size) -> Bool {
  every j, piece in pieces {
    piece.at < piece.end <= width and every i in 0..j { pieces[i].at <= piece.at }
  }
}

// The pieces that some chain from the first column gets to.
fn reached_pieces(candidates: [Candidate], examples: Examples) -> List<Piece> {
  claim is_in_order(result, examples.width)
  claim every piece in result { piece.is_among(candidates, examples) }
  claim every chain: List<Piece> {
    if is_chain_of(chain, candidates, examples) {
      every piece in chain { result.has(piece) }
    }
  }

  var reached = List<Piece>(), is_reached = List.filled(examples.width + 1, false)
  is_reached[0] = true
  for at in 0..examples.width {
    invariant is_reached.size == examples.width + 1
      and is_reached[0]
      and is_in_order(reached, examples.width)
    invariant every piece in reached {
      piece.at < at and is_reached[piece.end] and piece.is_among(candidates, examples)
    }

    invariant every chain: List<Piece> {
      if is_chain_of(chain, candidates, examples) {
        every piece in chain { piece.at >= at or reached.has(piece) }
      }
    }

    if not is_reached[at] { continue }

    pieces = pieces_at(at, candidates, examples)
    for piece in pieces { is_reached[piece.end] = true }
    reached.extend(pieces)
  }

  reached
}

// The pieces from which some chain gets to the last column.
fn leading_to_end(pieces: [Piece], width: Size) -> List<Piece> {
  proved require is_in_order(pieces, width)
  claim every piece in result { pieces.has(piece) }
  claim every chain: List<Piece> {
    if is_chain(chain, width) and every piece in chain { pieces.has(piece) } {
      every piece in chain { result.has(piece) }
    }
  }

  var leads_to_end = List.filled(width + 1, false)
  leads_to_end[width] = true
  for index, piece in reverse pieces {
    invariant leads_to_end.size == width + 1 and leads_to_end[width]
    invariant every chain: List<Piece> {
      if is_chain(chain, width) and every link in chain { pieces.has(link) } {
        every j in index..pieces.size {
          not chain.has(pieces[j]) or (leads_to_end[pieces[j].at] and leads_to_end[pieces[j].end])
        }
      }
    }

    if leads_to_end[piece.end] { leads_to_end[piece.at] = true }
  }

  pieces.filter(piece => leads_to_end[piece.end])
}

fn pieces_at(at: Size, candidates: [Candidate], examples: Examples) -> List<Piece> {
  require at < examples.width
  claim every piece in result { piece.at == at and piece.is_among(candidates, examples) }
  claim every piece: Piece {
    if piece.at == at and piece.is_among(candidates, examples) { result.has(piece) }
  }

  var pieces = List<Piece>()
  if examples.pairs.all(pair => pair.wanted[at] == examples.pairs[0].wanted[at]) {
    pieces.push(Piece { at, end: at + 1, move: none })
  }

  for found in candidates {
    if found.first_miss(at, examples) is none {
      pieces.push(Piece { at, end: at + found.move.width, move: Move { ..found.move, at } })
    }
  }

  pieces
}

// The first example that the candidate gets wrong, if it's put at column `at`.
pub fn Candidate.first_miss(self, at: Size, examples: Examples) -> Size? {
  require at <= examples.width, @written.size == examples.pairs.size
  claim (result is none) == @fits_at(at, examples)

  for index, pair in examples.pairs {
    if not pair.wanted[at..].starts_with(@written[index]) { return index }
  }

  none
}

// How many examples the candidate gets right there.
pub fn Candidate.hit_count(self, at: Size, examples: Examples) -> Size {
  var hits: Size = 0
  for index, pair in examples.pairs { hits += Int(pair.wanted[at..].starts_with(@written[index])) }
  hits
}
