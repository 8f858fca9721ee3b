// The clerk's examples: a source record on one line, and the provider's version on the next.
import ./layout { Field, Layout }
import ./mapping { LineEnding }
import ./records
import ./values

pub data Example { source: List<u8>, wanted: List<u8>, source_line: Size, wanted_line: Size }

// What a field of the source record holds, without its padding. It's none if the field is bad
// there.
pub fn Example.value(self, field: Field) -> [u8]? {
  cell = field.cell(@source)
  span = try values.find(field, cell)
  cell[span.start..span.end]
}

// A field's digits, without leading zeros. It has none if it's zero or bad.
pub fn Example.digits(self, field: Field) -> List<u8> {
  value = @value(field) else return []
  value[value.find_where(byte => byte is '1'..='9') else value.size..].filter(
    byte => byte.is_digit()
  )
}

fn Example.complaint(self, field: Field) -> Text {
  "line {@source_line}: {values.complaint(field, field.cell(@source))}"
}

pub data Examples { pairs: List<Example>, width: Size, ending: LineEnding }
  where not pairs.is_empty(), pairs.all(pair => pair.wanted.size == width)

// A field that's bad in some example can't be sent.
pub fn Examples.can_send(self, field: Field) -> Bool {
  claim result == every pair in @pairs { values.is_readable(field, field.cell_in(pair.source)) }

  @pairs.all(pair => pair.value(field) is not none)
}

// Says where each such field is first bad.
pub fn Examples.complaints(self, layout: Layout) -> List<Text> {
  layout.fields.filter_map(field => {
    (try @pairs.first_where(pair => pair.value(field) is none)).complaint(field)
  })
}

// Whether some example has a good value for the field, with a digit from 1 to 9.
pub spec fn Examples.shows_nonzero_digit_spec(self, field: Field) -> Bool {
  any pair in @pairs {
    values.is_readable(field, field.cell_in(pair.source))
      and records.has_nonzero_digit(field.cell_in(pair.source))
  }
}

// The same, as code that runs.
pub fn Examples.shows_nonzero_digit(self, field: Field) -> Bool {
  claim result == @shows_nonzero_digit_spec(field)

  @pairs.any(pair => {
    pair.value(field) is not none and values.has_nonzero_digit(field.cell(pair.source))
  })
}

pub data BadExamples { message: Text }

type Line { number: Size, bytes: [u8], ending: LineEnding? }

pub fn parse(layout: Layout, file: [u8]) -> Examples {
  lines = filled_lines(file)
  last = lines.last() else fail BadExamples { message: "there are no examples" }
  if lines.size % 2 == 1 {
    fail last.mistake("the provider's version of this record is missing")
  }

  first = lines[1]
  var pairs = List<Example>()
  for at in 0..lines.size by 2 {
    source = lines[at]
    wanted = lines[at + 1]
    source.check_width(layout.width)
    wanted.check_width(first.bytes.size)
    if wanted.ending is not none and wanted.ending != first.ending {
      fail wanted.mistake("its line ending differs from line {first.number}'s")
    }

    pairs.push(Example {
      source: source.bytes,
      wanted: wanted.bytes,
      source_line: source.number,
      wanted_line: wanted.number,
    })
  }

  // A field that's never good points to a mistake in the fields file.
  for field in layout.fields {
    if pairs.all(pair => pair.value(field) is none) {
      fail BadExamples { message: pairs[0].complaint(field) }
    }
  }

  Examples { pairs, width: first.bytes.size, ending: first.ending else :lf }
}

fn filled_lines(file: [u8]) -> List<Line> {
  parts = (file.strip_prefix("\u{feff}") else file).split('\n').list()
  var lines = List<Line>()
  for index, part in parts {
    bytes = part.strip_suffix("\r") else part
    ending: LineEnding? = if bytes.size < part.size {
      :crlf
    } else if index < parts.size - 1 {
      :lf
    } else {
      none
    }

    if not bytes.is_empty() { lines.push(Line { number: index + 1, bytes, ending }) }
  }

  lines
}

fn Line.check_width(self, width: Size) {
  if values.record_complaint(@bytes, width) is some(complaint) { fail @mistake(complaint) }
}

fn Line.mistake(self, message: Str) -> BadExamples {
  BadExamples { message: "line {@number}: {message}" }
}
