import checkdigit { Format, Machine }
import ./schemes

test "published codes are valid, and aren't with another last digit" {
  for (machine, code) in [
    (checkdigit.luhn(11), "79927398713"),
    (schemes.weighted_sum(13, [1, 3]), "4006381333931"),  // This is an EAN-13.
    (schemes.isbn_10(), "080442957X"),
    (checkdigit.verhoeff(4), "2363"),
    (schemes.iban(22), "WEST12345698765432GB82"),
  ] {
    expect machine.is_valid(code)
    expect not machine.is_valid("{code[..code.size - 1]}5")
  }
}

test "a code that doesn't fit the format isn't valid, whatever its sum" {
  expect schemes.isbn_10().is_valid("0000000000")
  expect not schemes.isbn_10().is_valid(each("", "000000000", "00000000000", "X00000000X"))
}

test "a state can be any value that can be a key" {
  no_repeats = Machine.new(
    Format.new("ab", 3),
    start: (-1, true),
    step: ((previous, is_fine), _, value) => (value, is_fine and value != previous),
    accepts: state => state.1,
  )

  expect no_repeats.is_valid("aba") and not no_repeats.is_valid("aab")
}
