test "a code fits if it has the right length and allowed symbols" {
  format = Format.new("0123456789X", 3).allowing("0123456789", first: 0, last: 1)
  expect format.fits("123".char_list()) and format.fits("12X".char_list())
  expect not format.fits(each("", "12", "1234", "X23", "1X3", "12Y").char_list())
}

test "a symbol is a character, and not a byte" {
  format = Format.new("аб🙂", 2)
  expect format.alphabet.size == 3 and format.fits("🙂б".char_list())
}

test "a format that makes no sense is refused" {
  expect Format.new("", 3) fails :no_symbols
  expect Format.new("010", 3) fails :repeated_symbol('0')

  format = Format.new("01", 3)
  expect format.allowing("", 0, 0) fails :no_symbols
  expect format.allowing("00", 0, 0) fails :repeated_symbol('0')
  expect format.allowing("02", 0, 0) fails :unknown_symbol('2')
  (first, last) = each((-1, 0), (2, 1), (0, 3))
  expect format.allowing("0", first, last) fails :bad_positions(first, last)
}

test "the alphabet is checked before the length, and positions before their symbols" {
  expect Format.new("", 0) fails e and "{e}" == "a position needs at least one symbol"
  expect Format.new("010", 1001) fails e and "{e}" == "the symbol 0 is listed twice"

  format = Format.new("01", 3)
  expect format.allowing("2", 0, 3) fails e and "{e}" == "a code has no positions from 0 to 3"
  expect format.allowing("2", 0, 2) fails e and "{e}" == "the symbol 2 isn't in the alphabet"
}

test "characters look alike only if they share a group" {
  format = Format.new("0123456789", 3, look_alikes: ["17", "1Il", "711"])
  expect format.look_alikes_of('1') == "7Il".char_list()
  expect format.look_alikes_of('7') == "1".char_list()
  expect format.look_alikes_of('2').is_empty()
}
