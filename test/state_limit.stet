// Checks the default limit from both sides: a refusal is prompt, and a large machine is counted.
import big { Nat }
import checkdigit { Format, Machine, TooManyStates }
import tasks

fn main() -> u8 {
  limits = tasks.Limits { cpu: :total(1s) }
  if not tasks.isolated(limits, f: () => refuses_forgotten_modulus()) {
    Log.line("16 digits with no modulus weren't refused at position 3")
    return 1
  }

  scheme = Machine.new(
    Format.new("0123456789ABCDEFGHIJKLMNOPQRSTUVWXYZ", 6),
    start: 0,
    step: (rest, _, value) => (rest * 36 + value) % 1271,
    accepts: rest => rest == 1,
  )

  report = checkdigit.count(scheme)
  if report.basis != :all_codes(Nat.from_u64(1_712_654)) {
    Log.line("the counts are wrong for 1,271 states: {report}")
    return 1
  }

  0
}

fn refuses_forgotten_modulus() -> Bool {
  _ = Machine.new(
    Format.new("0123456789", 16),
    start: 0,
    step: (number, _, digit) => number * 10 + digit,
    accepts: number => number % 7 == 0,
  ) catch TooManyStates(refusal) {
    return refusal.max_states == 2000 and refusal.position == 3
  }

  false
}
