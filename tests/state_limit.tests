import checkdigit { Format, Machine }
import ./schemes { digits }

// The step forgets to reduce its number by 7, so each digit multiplies the states by 10.
fn unreduced(length: Int, on_step: fn(Int)) -> Machine {
  Machine.new(
    Format.new(digits, length),
    start: 0,
    step: (number, position, digit) => {
      on_step(position)
      number * 10 + digit
    },
    accepts: number => number % 7 == 0,
  )
}

test "a step that forgets its modulus is refused, and isn't called for a later position" {
  expect unreduced(16, position => { expect position <= 3 }) fails _
}
