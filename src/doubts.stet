// Names the fields that the examples leave in doubt, and says what example would settle each.
import ./fits { Piece }
import ./layout { Layout }
import ./moves { Move }
import ./reading

pub data Doubt { field: Text, question: Text }

pub data Doubtful { doubts: List<Doubt> } where not doubts.is_empty()

// Every piece is part of some mapping, so two that share a column belong to different ones.
pub fn among(pieces: [Piece], layout: Layout) -> List<Doubt> {
  widest_first = pieces.sorted_by(piece => piece.at - piece.end)
  var doubts = List<Doubt>()
  for field in layout.fields {
    for piece in widest_first {
      move = piece.move else continue
      if move.field != field { continue }

      rivals = widest_first.filter(
        other => other.at < piece.end and piece.at < other.end and other != piece
      )

      // Prefer another field.
      rival = rivals.min_by(other => other.move?.field == field) else continue
      doubts.push(Doubt { field: field.name, question: question(move, rival.move) })
      break
    }
  }

  doubts
}

fn question(move: Move, rival: Move?) -> Text {
  name = move.field.name
  place =
    "{if move.width == 1 { "column" } else { "columns" }} {reading.columns(move.at, move.width)}"
  opening = "{place} could hold {if move.is_cut { "the start of " } else { "" }}{name}"
  other =
    rival else return "{opening} or fixed text. Give an example whose {name} starts differently."

  if other.field == move.field {
    return "{opening} in more than one way. Give an example with a long {name} unlike the others."
  }

  "{opening} or {other.field.name}. Give an example in which those two are quite different."
}
