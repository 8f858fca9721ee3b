test "a control character is noticed anywhere in the lines, and not after them" {
  ending = each(LineEnding.all)
  line = "é".repeat(35) + ending.bytes
  var bytes = line.repeat(3).into_bytes()
  at = each(0..2 * line.size + 2)
  bytes[at] = '\t'

  var survey = Survey.new(70)
  survey.measure(Lines { bytes, stride: line.size, count: 2 })
  expect survey.has_records(70, ending) == (at >= 2 * line.size)
}
