import sim
import ./layout { Field, Kind, Point }
import ./mapping { LineEnding }
import ./model
import ./moves { Move, Padding }
import ./samples

// Each record's line, or none if it's refused.
fn shuffled(mapping: Mapping, records: [List<u8>], ending: LineEnding = :lf) -> List<List<u8>?> {
  bytes = records.flat_map(record => concat([record, ending.bytes]))
    + List.filled(scanning.reach, u8('7'))
  lines = Lines { bytes, stride: mapping.source_width + ending.bytes.size, count: records.size }
  var output = List<u8>()
  var survey = Survey.new(mapping.source_width)
  survey.measure(lines)
  refused = compile(mapping).run(lines, survey, edit output)
  expect output.size == records.size * mapping.line_size()

  List.filled_by(records.size, row => if refused.has(row) {
    none
  } else {
    copy output.chunk(row, mapping.line_size())
  })
}

fn plain(mapping: Mapping, records: [List<u8>]) -> List<List<u8>?> {
  var lines = List<List<u8>?>()
  for record in records {
    lines.push(mapping.rearrange(record)) catch _ { lines.push(none) }
  }

  lines
}

test "the shuffles write what the plain code does, and refuse what it does" (
  ending: LineEnding,
  stray: u8,
) {
  office = model.any_office()
  mapping = samples.mapping_of(office)
  var records =
    List.filled_by(12, index => office.source_record(office.any_worker(index < 8)).into_bytes())
  expect shuffled(mapping, records, ending) == plain(mapping, records)

  records[Sim.below(8)][Sim.below(mapping.source_width)] =
    sim.one_of([stray, ' ', '.', '0', '\n', 0xa9])
  expect shuffled(mapping, records, ending) == plain(mapping, records)
}

// Mostly a cell that's aligned as `shapes` hopes, with a value of about `size` bytes.
fn any_cell(field: Field, size: Size) -> List<u8> {
  var cell = List<u8>()
  if field.kind.is_numeric {
    cell.grow_to(field.width - size, '0')
    for _ in 0..size { cell.push(sim.one_of("01289".bytes)) }
    if field.point is some(point) { cell[field.width - 1 - field.decimals] = point.byte }
  } else {
    while cell.size < size { cell.extend(sim.one_of(["A", "0", "b c", "é", "র", "😀"])) }
    cell.grow_to(field.width, ' ')
    cell.truncate(field.width)
  }

  if Sim.below(12) == 0 {
    cell[Sim.below(cell.size)] = sim.one_of([' ', '.', '/', ':', '1', 0xa9])
  }

  cell
}

test "the shuffles match the plain code for any move, whatever shape a batch has" (
  kind: Kind,
  padding: Padding,
) {
  width = sim.one_of([16, 17, 32, 33, 3 + Sim.below(6), 3 + Sim.below(70)])
  points: List<Point?> = if kind.is_money { [none, :period, :comma] } else { [none] }
  decimals = if kind.is_money { 2 } else { 0 }
  field = Field { name: "f", at: 1, width, kind, decimals, point: sim.one_of(points) }
  move = Move {
    field,
    at: 1,
    width: sim.one_of([width, 1 + Sim.below(width + 2)]),
    padding,
    point: sim.one_of(points),
    is_cut: kind is :text and Sim.below(4) > 0,
  }

  wage = Move {
    field: Field { name: "net", at: 0, width: 1, kind: :wage },
    at: 0,
    width: 1,
    padding: :unknown,
  }

  mapping = Mapping {
    source_width: 1 + width,
    template: List.filled(move.end(), u8('?')),
    moves: [wage, move],
  }

  longest = min(sim.one_of([move.width, move.width + 1, Sim.below(width + 1)]), width)
  records = List.filled_by(1 + Sim.below(5), _ => {
    concat(["7", any_cell(field, sim.one_of([longest, Sim.below(longest + 1)]))])
  })

  expect shuffled(mapping, records) == plain(mapping, records)
}

test "a name is cut between characters" {
  expect shuffled(samples.bank(), ["André B0417  L1001250".bytes])
    == [copy "PAY00000417/ 12.50 Andr   \n".bytes]
}

test "sixteen digits around a point take two loads" {
  field = Field { name: "net", at: 0, width: 17, kind: :wage, decimals: 2, point: :period }
  move = Move { field, at: 0, width: 16, padding: :unknown }
  mapping = Mapping { source_width: 17, template: List.filled(16, u8(' ')), moves: [move] }
  expect compile(mapping).stages[0].plans[17].size == 2
  expect shuffled(mapping, ["12345678901234.56".bytes, " 2345678901234.56".bytes])
    == [copy "1234567890123456\n".bytes, none]
}

// The proof leaves out what a cut text's columns hold, so this tries every short cell.
test "any text is cut as the plain code cuts it, alone or in a batch" {
  set_time_limit(120s)
  move = Move {
    field: Field { name: "name", at: 1, width: 4, kind: :text },
    at: 1,
    width: each(1..=4),
    padding: each(:unknown, :spaces_after, :spaces_before),
    is_cut: true,
  }

  wage = Move {
    field: Field { name: "net", at: 0, width: 1, kind: :wage },
    at: 0,
    width: 1,
    padding: :unknown,
  }

  mapping = Mapping {
    source_width: 6,
    template: List.filled(move.end(), u8('?')),
    moves: [wage, move],
  }

  // These make characters of one to three bytes, and broken ones. The next field starts like the
  // rest of a character.
  alphabet: [u8; 5] = [' ', 'A', 0xc3, 0xe2, 0xa9]
  records = List.filled_by(alphabet.size.pow(4), number => {
    cell = List.filled_by(4, place => alphabet[number / alphabet.size.pow(place) % alphabet.size])
    concat(["7", cell, [u8(0xa9)]])
  })

  left_aligned = records.filter(record => record[1] != ' ')
  for batch in [records, left_aligned] { expect shuffled(mapping, batch) == plain(mapping, batch) }
  for record in left_aligned.filter(record => record[4] != ' ') {
    expect shuffled(mapping, [record]) == plain(mapping, [record])
  }
}
