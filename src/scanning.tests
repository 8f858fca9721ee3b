import sim
import ./layout { Kind, Point }

test "every short cell is read as the plain code reads it" {
  set_time_limit(120s)
  alphabet = " 07.,/:".bytes
  point: Point? = each(none, :period, :comma)
  field = Field {
    name: "f",
    at: 0,
    width: 4,
    kind: each(:text, :account, :wage),
    decimals: 2,
    point,
  }

  for number in 0..alphabet.size.pow(4) {
    cell = List.filled_by(4, place => alphabet[number / alphabet.size.pow(place) % alphabet.size])
    expect find(field, concat([".", cell, "5".repeat(reach)]), 1) == values.find(field, cell)
  }
}

test "a cell of any width is read as the plain code reads it" (kind: Kind, point: Point?) {
  width = sim.one_of([31, 32, 33, 1 + Sim.below(40)])
  field = Field { name: "f", at: 0, width, kind, decimals: 2, point }
  number =
    "0".repeat(Sim.below(9)) + "19".repeat(Sim.below(9)) + sim.one_of(["", ".", ",", "é"]) + "05"
  cell = number.pad_start(sim.one_of([width, Sim.below(width)])).pad_end(width)
  input = concat([cell, "5".repeat(reach)])
  expect find(field, input, 0) == values.find(field, input[..width])
}
