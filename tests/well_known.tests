import checkdigit { damm, luhn, verhoeff }
import random

test "the ready-made schemes accept their published codes" {
  expect luhn(11).is_valid("79927398713") and not luhn(11).is_valid("79927398710")
  expect verhoeff(4).is_valid("2363") and not verhoeff(4).is_valid("2336")
  expect verhoeff(13).is_valid("1234567890120")
  expect damm(4).is_valid("5724") and not damm(4).is_valid("5742")
}

test "they have the look-alikes that they're given, and no others" {
  for scheme in [luhn(3, ["17", "0O"]), verhoeff(3, ["17", "0O"]), damm(3, ["17", "0O"])] {
    expect scheme.format.look_alikes_of('1') == ['7'] and scheme.format.look_alikes_of('0') == ['O']
  }

  expect [luhn(3), verhoeff(3), damm(3)].all(scheme => scheme.format.look_alikes_of('1').is_empty())
}

test "they accept just the check digit that the textbooks compute" (seed: u64) {
  var rng = random.new(seed)
  length = rng.between(1, 20)
  (by_luhn, by_verhoeff, by_damm) = (luhn(length), verhoeff(length), damm(length))
  for _ in 0..20 {
    body = List.filled_by(Size(length - 1), _ => rng.below(10))
    for last in 0..10 {
      code = (body + [last]).map(digit => "{digit}").join("")
      expect by_luhn.is_valid(code) == (last == luhn_digit(body))
      expect by_verhoeff.is_valid(code) == (last == verhoeff_digit(body))
      expect by_damm.is_valid(code) == (last == damm_digit(body))
    }
  }
}

fn digit_at(row: Str, column: Int) -> Int { Int(row[column] - '0') }

fn luhn_digit(body: [Int]) -> Int {
  var sum = 0
  for place, digit in body.reversed() {
    sum += if place % 2 == 0 { digit_at("0246813579", digit) } else { digit }
  }

  sum * 9 % 10
}

fn verhoeff_digit(body: [Int]) -> Int {
  products = [
    "0123456789", "1234067895", "2340178956", "3401289567", "4012395678",
    "5987604321", "6598710432", "7659821043", "8765932104", "9876543210",
  ]

  var product = 0
  for place, digit in body.reversed() {
    var permuted = digit
    for _ in 0..=place { permuted = digit_at("1576283094", permuted) }
    product = digit_at(products[product], permuted)
  }

  digit_at("0432156789", product)
}

fn damm_digit(body: [Int]) -> Int {
  rows = [
    "0317598642", "7092154863", "4206871359", "1750983426", "6123045978",
    "3674209581", "5869720134", "8945362017", "9438617205", "2581436790",
  ]

  var state = 0
  for digit in body { state = digit_at(rows[state], digit) }
  state
}
