import big { Nat }
import checkdigit { Format, Machine, StateLimit, TooManyStates }
import ./schemes { digits }

// This forgets to reduce its number by 7, so each digit multiplies the states by 10.
fn unreduced(number: Int, _position: Int, digit: Int) -> Int { number * 10 + digit }

fn is_multiple_of_7(number: Int) -> Bool { number % 7 == 0 }

fn multiples_of_7(length: Int, max_states: StateLimit) -> Machine {
  Machine.new(Format.new(digits, length), 0, unreduced, is_multiple_of_7, max_states)
}

test "a step that forgets its modulus is refused, and isn't called for a later position" {
  var calls_at_3 = 0
  expect Machine.new(
    Format.new(digits, each(16, 5)),
    start: 0,
    step: (number, position, digit) => {
      expect position <= 3
      if position == 3 { calls_at_3 += 1 }
      unreduced(number, position, digit)
    },
    accepts: is_multiple_of_7,
  ) fails TooManyStates { max_states: 2000, position: 3 }

  // Each of those calls finds a new state, so this is the first that's over the limit.
  expect calls_at_3 == 2001
}

test "one state more than the limit is refused, at the first position or the last" {
  expect multiples_of_7(1, 9) fails TooManyStates { max_states: 9, position: 0 }
  expect multiples_of_7(3, 999) fails TooManyStates { max_states: 999, position: 2 }
  expect multiples_of_7(5, 99_999) fails TooManyStates { max_states: 99_999, position: 4 }
}

test "exactly as many states as the limit are allowed" {
  expect checkdigit.count(multiples_of_7(3, 1000)).basis == :all_codes(Nat.from_u64(143))

  machine = multiples_of_7(5, 100_000)
  expect machine.is_valid("00007") and not machine.is_valid("00008")
}

test "only the symbols that a position allows lead to states" {
  format = Format.new(digits, 5).allowing("4", first: 0, last: 0).allowing("2", first: 1, last: 1)
  machine = Machine.new(format, 0, unreduced, is_multiple_of_7)
  expect checkdigit.count(machine).basis == :all_codes(Nat.from_u64(143))
}

test "the limit counts states that aren't numbers, and those that no valid code passes through" {
  expect Machine.new(
    Format.new("ab", 4),
    start: (0, Text()),
    step: ((_, read), position, value) => (position, "{read}{value}"),
    accepts: _ => false,
    max_states: 4,
  ) fails TooManyStates { max_states: 4, position: 2 }
}

test "Luhn's report is the same with a limit of 10" {
  // The ready-made scheme takes no limit, so this one spells out its step.
  doubled = [0, 2, 4, 6, 8, 1, 3, 5, 7, 9]
  own = Machine.new(
    Format.new(digits, 16),
    start: 0,
    step: (sum, position, digit) => (sum + if position % 2 == 0 { doubled[digit] } else { digit })
      % 10,
    accepts: sum => sum == 0,
    max_states: 10,
  )

  limited = checkdigit.count(own)
  by_default = checkdigit.count(checkdigit.luhn(16))
  expect "{limited}" == "{by_default}"
  expect limited.rates() == by_default.rates() and limited.misses == by_default.misses
  expect limited.rates_of(:neighbor_swap) is some(swaps) and "{swaps.overall}" == "97.78%"
}

test "a refusal gives both numbers, and the three ways out" {
  expect "{TooManyStates { max_states: 2000, position: 3 }}"
    == "the states at position 3 are over the limit of 2000: reduce the state at each step, "
      + "raise max_states, or use estimate"
}
