// Luhn's, Verhoeff's and Damm's schemes, as machines over the ten digits with the check digit last.
import ./format { Format, FormatError }
import ./machine { Machine, TooManyStates }

// Doubles every second digit from the right, and adds up the digits of the results.
internal fn luhn(length: Int, look_alikes: [Text]) -> Machine fails FormatError {
  decimal_machine(length, look_alikes, (sum, position, digit) => {
    value = if (length - position) % 2 == 0 { digit * 2 } else { digit }
    (sum + value / 10 + value % 10) % 10
  })
}

// Permutes each digit once for each digit to its right, and multiplies the results from right to
// left. A machine reads the other way, so each new factor goes in front of the product.
internal fn verhoeff(length: Int, look_alikes: [Text]) -> Machine fails FormatError {
  decimal_machine(length, look_alikes, (product, position, digit) => {
    dihedral_product(verhoeff_permutations[(length - 1 - position) % 8][digit], product)
  })
}

// Row n is the second row's permutation applied n times. Eight times is the same as none.
const verhoeff_permutations = [
  [0, 1, 2, 3, 4, 5, 6, 7, 8, 9],
  [1, 5, 7, 6, 2, 8, 3, 0, 9, 4],
  [5, 8, 0, 3, 7, 9, 6, 1, 4, 2],
  [8, 9, 1, 6, 0, 4, 3, 5, 2, 7],
  [9, 4, 5, 3, 1, 2, 6, 8, 7, 0],
  [4, 2, 8, 6, 5, 7, 3, 9, 0, 1],
  [2, 7, 9, 3, 8, 0, 6, 4, 1, 5],
  [7, 0, 4, 6, 9, 1, 3, 2, 5, 8],
]

// Combines two symmetries of a pentagon: 0 to 4 are its rotations, and 5 to 9 its reflections.
fn dihedral_product(a: Int, b: Int) -> Int {
  turn = if a < 5 { a + b } else { a - b }
  turn.floor_mod(5) + if (a < 5) == (b < 5) { 0 } else { 5 }
}

internal fn damm(length: Int, look_alikes: [Text]) -> Machine fails FormatError {
  decimal_machine(length, look_alikes, (state, _, digit) => damm_table[state][digit])
}

const damm_table = [
  [0, 3, 1, 7, 5, 9, 8, 6, 4, 2],
  [7, 0, 9, 2, 1, 5, 4, 8, 6, 3],
  [4, 2, 0, 6, 8, 7, 1, 3, 5, 9],
  [1, 7, 5, 0, 9, 8, 3, 4, 2, 6],
  [6, 1, 2, 3, 0, 4, 5, 9, 7, 8],
  [3, 6, 7, 4, 2, 0, 9, 5, 8, 1],
  [5, 8, 6, 9, 7, 2, 0, 1, 3, 4],
  [8, 9, 4, 5, 3, 6, 2, 0, 1, 7],
  [9, 4, 3, 8, 6, 1, 7, 2, 0, 5],
  [2, 5, 8, 1, 4, 3, 6, 7, 9, 0],
]

// Each of these schemes has the states 0 to 9, and starts and ends in 0.
fn decimal_machine(length: Int, look_alikes: [Text], step: fn(Int, Int, Int) -> Int) -> Machine
    fails FormatError {
  format = Format.new("0123456789", length, look_alikes)
  Machine.new(format, start: 0, step, accepts: state => state == 0) catch TooManyStates(_) {
    panic("ten states are within the limit")
  }
}
