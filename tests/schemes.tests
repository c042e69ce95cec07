// The schemes that several files of tests examine, besides the package's ready-made ones.
import checkdigit { Format, Machine, Report, StateLimit, count, damm, luhn, verhoeff }
import ./model { Scheme }

pub const digits = "0123456789"

pub fn isbn_10() -> Machine {
  Machine.new(
    Format.new("0123456789X", 10).allowing(digits, first: 0, last: 8),
    start: 0,
    step: (sum, position, value) => (sum + (10 - position) * value) % 11,
    accepts: sum => sum == 0,
  )
}

// ISO 7064's MOD 97-10, as an IBAN uses it: a letter stands for two digits.
pub fn iban(length: Int) -> Machine {
  Machine.new(
    Format.new("0123456789ABCDEFGHIJKLMNOPQRSTUVWXYZ", length)
      .allowing(digits, first: length - 2, last: length - 1),
    start: 0,
    step: (rest, _, value) => (rest * (if value < 10 { 10 } else { 100 }) + value) % 97,
    accepts: rest => rest == 1,
  )
}

// The digits' weights repeat from the left, and the sum has to be a multiple of 10.
pub fn weighted_sum(length: Int, weights: [Int]) -> Machine {
  Machine.new(
    Format.new(digits, length),
    start: 0,
    step: (sum, position, digit) => (sum + digit * weights[position % weights.size]) % 10,
    accepts: sum => sum == 0,
  )
}

// Accepts the numbers that leave 1 when divided by 97, and perhaps the one that's all zeros.
pub fn mod_97(length: Int, accepts_zeros: Bool) -> Machine {
  Machine.new(
    Format.new(digits, length),
    start: (0, true),
    step: ((rest, is_zero), _, digit) => ((rest * 10 + digit) % 97, is_zero and digit == 0),
    accepts: ((rest, is_zero)) => rest == 1 or (is_zero and accepts_zeros),
  )
}

// Returns four named reports to rank, with the worst first.
pub fn four_schemes() -> List<(Text, Report)> {
  [
    ("1-3", count(weighted_sum(10, [1, 3]))),
    ("Luhn", count(luhn(10))),
    ("Damm", count(damm(10))),
    ("Verhoeff", count(verhoeff(10))),
  ]
}

// Builds one of the model's random schemes with the package.
pub fn machine_of(scheme: Scheme, max_states: StateLimit = 2000) -> Machine {
  Machine.new(
    format_of(scheme),
    start: 0,
    step: (state, position, value) => scheme.next[position][state][value],
    accepts: state => scheme.accepting[state],
    max_states,
  )
}

pub fn format_of(scheme: Scheme) -> Format {
  var format = Format.new(Text.from_chars(scheme.alphabet), scheme.allowed.size, scheme.look_alikes)
  for position, symbols in scheme.allowed {
    format = format.allowing(Text.from_chars(symbols), position, position)
  }

  format
}
