import sim
import ./examples
import ./learn
import ./model
import ./moves { Move }
import ./samples
import ./values

fn shuffled(mapping: Mapping, records: [List<u8>], ending: LineEnding = :lf) -> List<u8> {
  input = records.flat_map(record => concat([record, ending.bytes])) + List.filled(slack, u8('7'))
  var output = List.filled(records.size * mapping.line_size() + slack, u8('?'))
  count = compile(mapping).run(input, ending, edit output)
  output[..count * mapping.line_size()]
}

fn plain(mapping: Mapping, records: [List<u8>]) -> List<u8> {
  var output = List<u8>()
  for record in records {
    if values.record_complaint(record, mapping.source_width) is not none { break }
    output.append(mapping.rearrange(record) catch _ { break })
  }

  output
}

test "the shuffles write what the plain code does, and stop where it refuses" (
  ending: LineEnding,
  stray: u8,
) {
  office = model.any_office()
  source = layout.parse(office.fields_file())
  mapping =
    learn.learn(source, examples.parse(source, office.examples_file(office.telling_workers())))
  var records =
    List.filled_by(12, index => office.source_record(office.any_worker(index < 8)).into_bytes())
  expect shuffled(mapping, records, ending) == plain(mapping, records)

  records[Sim.below(8)][Sim.below(source.width)] = sim.one_of([stray, ' ', '.', '0', '\n', 0xa9])
  expect shuffled(mapping, records, ending) == plain(mapping, records)
}

test "a name is cut between characters" {
  expect shuffled(samples.bank(), ["André B0417  L1001250".bytes])
    == "PAY00000417/ 12.50 Andr   \n".bytes
}

test "sixteen digits around a point take two loads" {
  field = Field { name: "net", at: 0, width: 17, kind: :wage, decimals: 2, point: :period }
  move = Move { field, at: 0, width: 16, padding: :unknown }
  mapping = Mapping { source_width: 17, template: List.filled(16, u8(' ')), moves: [move] }
  expect compile(mapping).stages[0].plans[17].size == 2
  expect shuffled(mapping, ["12345678901234.56".bytes, " 2345678901234.56".bytes])
    == "1234567890123456\n".bytes
}

test "a record without slack after it is left alone" {
  program = compile(samples.bank())
  input = "Li      123456L1000005\n".repeat(4)
  var output = List.filled(1000, u8(0))
  expect program.run(input, :lf, edit output) == 2
  expect program.run(input, :lf, edit output[..27 + slack]) == 1
  expect program.run(input, :crlf, edit output) == 0
}
