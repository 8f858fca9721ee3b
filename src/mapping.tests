import ./samples

test "a record is rearranged around the fixed text" {
  bank = samples.bank()
  expect bank.rearrange("Josefina0417  L1001250") == "PAY00000417/ 12.50 Josef  \n".bytes
  expect Mapping { ..bank, ending: :crlf }.rearrange("Li      123456L1000005")
    == "PAY00123456/  0.05 Li     \r\n".bytes
  expect bank.rearrange("Li      123456L1100000") fails :too_long(7)
}

test "a move might have room only where the fixed text looks like its padding" {
  bank = samples.bank()
  expect (bank.room(0), bank.room(1), bank.room(2)) == (8, 6, 7)
}
