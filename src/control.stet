// The control file, in which the clerk spells out the provider's headers and trailers.
import printf
import system
import ./frames { Frame, Line, Part, Quantity, Slot }
import ./layout { Decimals, Point, Width }
import ./values

// A slot whose value comes from the command line.
data NamedSlot { name: Text, width: Width, has_spaces: Bool }

type Piece = part(Part) | named(NamedSlot)

pub type Control { headers: List<List<Piece>> = [], trailers: List<List<Piece>> = [] }

// Without a control file, there are no headers or trailers.
pub fn Control.empty() -> Control { Control {} }

pub data BadControl { message: Text }

pub data BadValues { message: Text }

// Reads lines such as "trailer TRL{count 6}{total 13}". `decimals` is how many the wage has.
pub fn parse(file: [u8], decimals: Decimals) -> Control {
  lines = (file.strip_prefix("\u{feff}") else file).replace("\r\n", "\n")
  var control = Control.empty()
  for index, line in lines.split('\n').list() {
    if line.is_empty() or line.starts_with("#") { continue }

    control.add(line, decimals) catch e {
      fail BadControl { message: "line {index + 1}: {e.message}" }
    }
  }

  if control.headers.is_empty() and control.trailers.is_empty() {
    fail BadControl { message: "it has no header or trailer" }
  }

  control
}

fn Control.add(edit self, line: [u8], decimals: Decimals) {
  if values.control_character_complaint(line) is some(message) { fail BadControl { message } }

  if line.strip_prefix("header ") is some(text) and not text.is_empty() {
    @headers.push(parse_text(text, decimals))
  } else if line.strip_prefix("trailer ") is some(text) and not text.is_empty() {
    @trailers.push(parse_text(text, decimals))
  } else {
    fail BadControl { message: "expected header or trailer, one space, and some text" }
  }
}

fn parse_text(text: [u8], decimals: Decimals) -> List<Piece> {
  var pieces = List<Piece>(), rest = text
  while not rest.is_empty() {
    if rest.strip_prefix(`{{`) is some(after) {
      pieces.push(:part(:text(['{'])))
      rest = after
    } else if rest.strip_prefix(`{`) is some(opened) {
      (inside, some(after)) = opened.cut('}')
        else fail BadControl { message: `a slot has no }. To get a {, write {{` }

      pieces.push(parse_slot(inside.utf8_lossy(), decimals) catch e {
        fail BadControl { message: "{values.quoted(rest[..inside.size + 2])}: {e.message}" }
      })

      rest = after
    } else {
      end = rest.find_or_end('{')
      pieces.push(:part(:text(rest[..end])))
      rest = rest[end..]
    }
  }

  pieces
}

// Reads what's between a slot's braces.
fn parse_slot(inside: Str, decimals: Decimals) -> Piece {
  words = inside.trim_suffix(" spaces")
  has_spaces = words.size < inside.size
  (name, width_word, point): (Str, Str, Point?) = match words.split(' ').list() {
    [name, width] => (name, width, none)
    ["total", width, point] => ("total", width, parse_point(point, decimals))
    else => fail BadControl { message: slot_help }
  }

  if name.is_empty() or not name.bytes.all(byte => byte is 'a'..='z') {
    fail BadControl { message: "a name has only lowercase letters from a to z" }
  }

  width = layout.parse_width(width_word)
    else fail BadControl { message: "the width must be from 1 to 999" }

  quantity = Quantity.from_name(name) else return :named(NamedSlot { name, width, has_spaces })
  :part(:slot(Slot { written: "\{{inside}}", quantity, width, has_spaces, point, decimals }))
}

const slot_help =
  `expected a slot such as {date 8}, {count 6 spaces}, {total 13 .} or {total 13 , spaces}`

fn parse_point(word: Str, decimals: Decimals) -> Point {
  point = Point.all.first_where(known => word.bytes == [known.byte])
    else fail BadControl { message: slot_help }

  if decimals == 0 {
    fail BadControl { message: "the wage has no decimals, so it has no point" }
  }

  point
}

// Puts each `--set NAME=VALUE` in its slots. A misspelled name is both missing and unused, so the
// failure has every mistake.
pub fn Control.with_values(self, given: [(Text, Text)]) -> Frame {
  var mistakes = List<Text>(), used = Set<Text>()
  for pieces in @headers + @trailers {
    for piece in pieces {
      :named(slot) = piece else continue
      used.add(slot.name)
      _ = slot.fill(given) catch e { _ = mistakes.push_unique(e.message) }
    }
  }

  for (name, _) in given {
    if not used.has(name) {
      shown = printf.replace_control_chars(name)
      _ = mistakes.push_unique("--set {shown} isn't used by any header or trailer")
    }
  }

  if not mistakes.is_empty() { fail BadValues { message: mistakes.join("; ") } }
  Frame {
    headers: @headers.map(pieces => line_of(pieces, given)),
    trailers: @trailers.map(pieces => line_of(pieces, given)),
  }
}

fn line_of(pieces: [Piece], given: [(Text, Text)]) -> Line {
  Line {
    parts: pieces.map(piece => match piece {
      :part(part) => part
      :named(slot) => Part.text(slot.fill(given))
    }),
  }
}

fn NamedSlot.fill(self, given: [(Text, Text)]) -> List<u8> {
  var value = match given.filter(((name, _)) => name == @name) {
    [] => fail @mistake("is missing")
    [(_, text)] => system.raw_name_bytes(text)
    else => fail @mistake("is given more than once")
  }

  if value.any(byte => byte < ' ') { fail @mistake("has a tab or another control character") }
  if value.size > @width or (value.size < @width and not @has_spaces) {
    fail @mistake("has {value.size.with_noun("byte", "bytes")}, but its slot has {@width}")
  }

  value.grow_to(@width, ' ')
  value
}

fn NamedSlot.mistake(self, message: Str) -> BadValues {
  BadValues { message: "--set {@name} {message}" }
}
