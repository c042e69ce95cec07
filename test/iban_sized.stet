// Examines a scheme as large as the longest IBAN: 34 symbols from 36, with 97 states.
import big { Nat }
import checkdigit { Format, Machine }

const length = 34
const modulus = 97

fn main() -> u8 {
  // A code is valid if, read as a number in base 36, it's a multiple of 97.
  scheme = Machine.new(
    Format.new("0123456789ABCDEFGHIJKLMNOPQRSTUVWXYZ", length),
    start: 0,
    step: (rest, _, value) => (rest * 36 + value) % modulus,
    accepts: rest => rest == 0,
  )

  report = checkdigit.count(scheme)
  all_codes = Nat.from_u64(36).pow(length)
  division = all_codes.div_rem(Nat.from_u64(modulus)) else panic("the modulus isn't 0")

  // 0 is a multiple too. 97 is a prime above 37, so it divides no change that a mistake makes.
  if report.basis != :all_codes(division.quotient.add(Nat.from_u64(1))) or report.misses.size > 0 {
    Log.line("the counts are wrong: {report}")
    return 1
  }

  0
}
