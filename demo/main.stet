// Compares two designs for a membership code: one is counted exactly, and the other is sampled.
import checkdigit { Format, Machine, Report }

// Luhn's check doubles every second digit from the right, and adds up the digits of the results.
fn luhn(format: Format) -> Machine {
  Machine.new(
    format,
    start: 0,
    step: (sum, position, digit) => {
      value = if (format.length() - position) % 2 == 0 { digit * 2 } else { digit }
      (sum + value / 10 + value % 10) % 10
    },
    accepts: sum => sum == 0,
  )
}

// This stands for a validator that you already have, and can't see inside.
fn is_multiple_of_7(code: Str) -> Bool { code.to_int() is some(number) and number % 7 == 0 }

fn print(title: Str, report: Report) {
  Console.print("{title}\n{report}\nEasily confused:")
  for pair in report.confusable_pairs().first_items(3) { Console.print("  {pair}") }
}

fn main() {
  format = Format.new("0123456789", 6, look_alikes: ["17", "08", "18", "0O"])
  print("Luhn", checkdigit.count(luhn(format)))
  print("\nMultiples of 7", checkdigit.estimate(format, is_multiple_of_7))
}
