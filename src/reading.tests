import ./samples

test "the reading accounts for every column and every field" {
  expect describe(samples.bank(), samples.source()) == """
    The provider's records have 26 columns, and end with LF:
          1-3  fixed text "PAY"
          4-5  2 zeros
         6-11  account (from 9-14), padded with zeros before
           12  fixed text "/"
        13-18  net (from 17-22), with a decimal period, padded with spaces before
           19  1 space
        20-24  name (from 1-8), padded with spaces after, cut short if it's longer
        25-26  2 spaces
    Not sent: line

    """
}

test "the reading says when the decimals are implied, and when no padding has been seen" {
  var bank = samples.bank()
  bank.moves[0].padding = :unknown
  bank.moves[1].point = none
  shown = describe(bank, samples.source()).lines()
  expect shown[2..6] == [
    "      4-5  2 zeros",
    "     6-11  account (from 9-14), unpadded",
    `       12  fixed text "/"`,
    "    13-18  net (from 17-22), with 2 implied decimals, padded with spaces before",
  ]
}
