// Well-known schemes, whose codes and detection rates have been published.
import checkdigit { Format, Machine, StateLimit }

pub const digits = "0123456789"

pub fn luhn(length: Int, max_states: StateLimit = 2000) -> Machine {
  Machine.new(
    Format.new(digits, length),
    start: 0,
    step: (sum, position, digit) => {
      value = if (length - position) % 2 == 0 { digit * 2 } else { digit }
      (sum + value / 10 + value % 10) % 10
    },
    accepts: sum => sum == 0,
    max_states,
  )
}

pub fn ean_13() -> Machine {
  Machine.new(
    Format.new(digits, 13),
    start: 0,
    step: (sum, position, digit) => (sum + digit * (1 + position % 2 * 2)) % 10,
    accepts: sum => sum == 0,
  )
}

pub fn isbn_10() -> Machine {
  Machine.new(
    Format.new("0123456789X", 10).allowing(digits, first: 0, last: 8),
    start: 0,
    step: (sum, position, value) => (sum + (10 - position) * value) % 11,
    accepts: sum => sum == 0,
  )
}

// The product in the dihedral group of order 10.
fn dihedral(a: Int, b: Int) -> Int {
  turn = if a < 5 { a + b } else { a - b }
  turn.floor_mod(5) + if (a < 5) == (b < 5) { 0 } else { 5 }
}

pub fn verhoeff(length: Int) -> Machine {
  permutation = [1, 5, 7, 6, 2, 8, 3, 0, 9, 4]
  Machine.new(
    Format.new(digits, length),
    start: 0,
    step: (product, position, digit) => {
      var permuted = digit
      for _ in 0..(length - 1 - position) % 8 { permuted = permutation[permuted] }
      dihedral(permuted, product)
    },
    accepts: product => product == 0,
  )
}

// ISO 7064's MOD 97-10, as an IBAN uses it: a letter stands for two digits.
pub fn mod_97(length: Int) -> Machine {
  Machine.new(
    Format.new("0123456789ABCDEFGHIJKLMNOPQRSTUVWXYZ", length)
      .allowing(digits, first: length - 2, last: length - 1),
    start: 0,
    step: (rest, _, value) => (rest * (if value < 10 { 10 } else { 100 }) + value) % 97,
    accepts: rest => rest == 1,
  )
}

// The digits' weights repeat from the left, and the sum has to be a multiple of 10.
pub fn weighted_sum(length: Int, weights: [Int]) -> Machine {
  Machine.new(
    Format.new(digits, length),
    start: 0,
    step: (sum, position, digit) => (sum + digit * weights[position % weights.size]) % 10,
    accepts: sum => sum == 0,
  )
}
