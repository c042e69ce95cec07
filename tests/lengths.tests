import checkdigit { Format, FormatError, damm, luhn, verhoeff }
import tasks
import ./schemes { digits }

// Every public call that's given a length.
type Maker = own | by_luhn | by_verhoeff | by_damm

fn Maker.format(self, length: Int) -> Format fails FormatError {
  match self {
    :own => Format.new(digits, length)
    :by_luhn => luhn(length).format
    :by_verhoeff => verhoeff(length).format
    :by_damm => damm(length).format
  }
}

// Returns the length of what was built. The test fails if that takes a second, or much memory.
fn Maker.promptly(self, length: Int) -> Int {
  limits = tasks.Limits { cpu: :total(1s), memory: 64 << 20 }
  tasks.isolated(limits, f: () => @format(length).length())
}

test "a length under 1 is refused" {
  length = each(0, -1, Int.min_value())
  expect each(Maker.all).format(length) fails FormatError.bad_length(length)
}

test "a length over 1,000 is refused at once" {
  length = each(1001, 12345678, 79927398713)
  expect each(Maker.all).promptly(length) fails FormatError.bad_length(length)
}

test "the failure gives the length and the range" {
  length = each(-1, 0, 1001, 12345678, 79927398713)
  expect "{FormatError.bad_length(length)}" == "a code can have 1 to 1000 symbols, and not {length}"
}

test "a length of 1,000 is built" { expect each(Maker.all).format(1000).length() == 1000 }

// The claims are about calls that return, so this is what shows that they do.
test "any length is built or refused at once" (maker: Maker, length: Int) {
  if 1 <= length <= 1000 {
    expect maker.promptly(length) == length
  } else {
    expect maker.promptly(length) fails FormatError.bad_length(length)
  }
}
