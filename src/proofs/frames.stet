// Why a number's digits still spell it, once they have a point and padding.
part of frames

proof fn digits_spell(number: Int) {
  require number >= 0
  claim number_in(decimal(number)) == number

  if number >= 10 { digits_spell(number / 10) }
}

proof fn point_adds_nothing(digits: [u8], at: Int, point: u8) {
  require 0 <= at <= digits.size, point is '.' | ','
  claim number_in(digits[..at] + [point] + digits[at..]) == number_in(digits)

  if at < digits.size { point_adds_nothing(digits[..digits.size - 1], at, point) }
}

proof fn padding_adds_nothing(columns: [u8], count: Int) {
  require 0 <= count <= columns.size, every at in 0..count { columns[at] is '0' | ' ' }
  claim number_in(columns) == number_in(columns[count..])

  if columns.size > 0 {
    padding_adds_nothing(columns[..columns.size - 1], min(count, columns.size - 1))
  }
}
