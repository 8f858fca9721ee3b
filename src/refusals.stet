// Explains the payroll lines that the shuffles refused. Either a line is bad, or it needs something
// that no example has shown, and then it's asked for as an example.
import ./doubts { Doubt }
import ./layout { Field }
import ./mapping { Mapping }
import ./moves { Move }
import ./rules { Rule }
import ./values

pub data BadPayroll { message: Text }

// What a value can need that no example has shown, in the order that it's asked about.
type Lack = columns | padding | decimals

// The value of the move at `index` needs `count` columns or decimals. Padding always counts as 1.
pub type Need { index: Size, lack: Lack, count: Size }

// Passes `note` each thing that a record needs before it can be converted. It fails if the record
// is bad, so that no example could help.
pub fn find_needs(mapping: Mapping, record: [u8], line: Size, note: fn(Need)) {
  if values.record_complaint(record, mapping.source_width) is some(complaint) {
    fail bad_line(line, complaint)
  }

  for index, move in mapping.moves {
    cell = move.field.cell(record)
    for rule in Rule.all {
      if rule.allows(move, cell) { continue }
      match rule {
        :nonzero_account => fail bad_line(line, account_complaint(move.field, cell))
        :seen_decimals => {
          count = move.field.decimals - values.zero_decimals(move.field, cell)
          note(Need { index, lack: :decimals, count })
        }
      }
    }

    _ = move.span_in(cell) catch misfit {
      match misfit {
        :unreadable => fail bad_line(line, values.complaint(move.field, cell))
        :too_short(_) => note(Need { index, lack: :padding, count: 1 })
        :too_long(count) => {
          if length_complaint(mapping, index, count) is some(why) { fail bad_line(line, why) }
          note(Need { index, lack: :columns, count })
        }
      }
    }
  }
}

fn account_complaint(field: Field, cell: [u8]) -> Text {
  if values.find(field, cell) is none { return values.complaint(field, cell) }
  "{field.name} should have a digit from 1 to 9, but is {values.quoted(cell)}"
}

// Says why no example could give the move at `index` as many columns as it needs.
fn length_complaint(mapping: Mapping, index: Size, needed: Size) -> Text? {
  move = mapping.moves[index]
  if move.field.kind is not :text and needed > mapping.room(index) {
    return "{move.field.name} needs {needed} columns, but the provider has room for only {mapping.room(index)}"
  }

  if move.is_too_large(needed) { moves.too_large } else { none }
}

fn bad_line(line: Size, message: Str) -> BadPayroll {
  BadPayroll { message: "line {line}: {message}" }
}

type WantedLine { need: Need, line: Size, record: List<u8> }

// For each move and each lack, the first line that needs the most. As examples, these would settle
// all the rest.
pub type WantedLines { by_move: List<List<WantedLine?>> }

pub fn WantedLines.new(mapping: Mapping) -> WantedLines {
  WantedLines { by_move: mapping.moves.map(_ => List<WantedLine?>.filled(Lack.all.size, none)) }
}

// Takes a line that was refused, and fails if it's bad.
pub fn WantedLines.add(edit self, mapping: Mapping, record: [u8], line: Size) {
  var has_need = false
  find_needs(mapping, record, line, need => {
    has_need = true
    edit wanted = @by_move[need.index][Int(need.lack)]
    if need.count > (wanted?.need.count else 0) { wanted = WantedLine { need, line, record } }
  })

  if not has_need { panic("the shuffles refuse only what the plain code does") }
}

pub fn WantedLines.doubts(self, mapping: Mapping) -> List<Doubt> {
  @by_move.flat_map(lines => lines.filter_map(wanted => (try wanted).doubt(mapping)))
}

fn WantedLine.doubt(self, mapping: Mapping) -> Doubt {
  move = mapping.moves[@need.index]
  Doubt {
    field: move.field.name,
    question: "{@need.reason(move)}. Give payroll line {@line} as an example: {values.quoted(@record)}",
  }
}

fn Need.reason(self, move: Move) -> Text {
  match @lack {
    :columns => "no example needs more than {move.width} columns, but the payroll needs {@count}"
    :padding => "no example shows how a short one is padded"
    :decimals => {
      seen = (move.field.decimals - move.unseen_decimals).with_noun("decimal", "decimals")
      "no example needs more than {seen}, but the payroll needs {@count}"
    }
  }
}
