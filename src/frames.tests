fn total(width: Width) -> Slot { Slot { written: "total", quantity: :total, width } }

fn written(slot: Slot, number: i128) -> Text { slot.fill(number).utf8_lossy() }

test "a number is padded with zeros or spaces, and needs only its significant digits" {
  expect written(total(6), 1250) == "001250"
  expect written(Slot { ..total(6), has_spaces: true }, 1250) == "  1250"
  expect written(Slot { ..total(3), has_spaces: true }, 0) == "  0"
  expect written(total(1), 5) == "5"
}

test "a point has a digit before it, and every decimal after it" {
  expect written(Slot { ..total(7), point: :period, decimals: 2 }, 1250) == "0012.50"
  expect written(Slot { ..total(6), point: :comma, decimals: 2, has_spaces: true }, 5) == "  0,05"
  expect written(Slot { ..total(3), point: :period, decimals: 2 }, 45) fails TooNarrow {
    slot: "total",
    number: "0.45",
  }
}

test "the largest number that a slot has digits for fits, and the next doesn't" {
  digits = each(3..=30)
  point: Point? = each(none, :comma)
  slot = Slot { ..total(digits + Int(point is not none)), point, decimals: 2 }
  var largest: i128 = 0
  for _ in 0..digits { largest = largest * 10 + 9 }
  expect written(slot, largest).replace(",", "") == "9".repeat(digits)
  expect written(slot, largest + 1) fails TooNarrow { .. }
}

test "lines counts the headers and trailers, and count doesn't" {
  line = Line {
    parts: Quantity.all.flat_map(quantity => [
      Part.text(copy "|".bytes),
      Part.slot(Slot { written: "", quantity, width: 3 }),
    ]),
  }

  frame = Frame { headers: [Line { parts: [:text(copy "HDR ".bytes)] }, line], trailers: [line] }
  filled = frame.fill(Totals { workers: 8, wages: 250 }, :crlf)
  expect filled.headers == "HDR \r\n|008|011|250\r\n".bytes
  expect filled.trailers == "|008|011|250\r\n".bytes
  expect frame.header_size(:crlf) == filled.headers.size
}
