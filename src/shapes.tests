import ./layout { Kind }
import ./moves { Padding }
import ./survey { Lines }

fn shape(cells: Str, kind: Kind, width: Size, padding: Padding) -> Shape {
  bytes = concat([cells, "|".repeat(1 + scanning.reach)])
  var survey = Survey.new(4)
  survey.measure(Lines { bytes, stride: 5, count: 2 })
  field = Field { name: "f", at: 0, width: 4, kind }
  shape_of(Move { field, at: 0, width, padding }, survey)
}

test "numbers need no search if their zeros are the provider's" {
  expect shape("0012|0345", :number, 3, :zeros_before) == :same(Span { start: 1, end: 4 })
  expect shape("0912|0345", :number, 6, :spaces_after) == :same(Span { start: 1, end: 4 })
  expect shape("0012|0345", :number, 3, :spaces_before) == :zero_filled
  expect shape("0012|1345", :number, 3, :zeros_before) == :zero_filled
  expect shape("0012| 345", :number, 3, :zeros_before) == :ragged
}

test "text needs no search if its spaces are the provider's" {
  expect shape("A   |B C ", :code, 3, :spaces_after) == :same(Span { start: 0, end: 3 })
  expect shape("ABCD|B  C", :code, 4, :unknown) == :same(Span { start: 0, end: 4 })
  expect shape("A   |B  C", :code, 3, :spaces_after) == :left_aligned
  expect shape("A   |B C ", :code, 3, :spaces_before) == :left_aligned
  expect shape("A   | BC ", :code, 3, :spaces_after) == :ragged
}
