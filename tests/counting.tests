import big { Nat }
import checkdigit { Format, Kind, Machine, NoValidCodes, Report, Tally }
import ./schemes

fn overall(report: Report, kind: Kind) -> Text {
  "{report.rates_of(kind)?.overall else panic("none")}"
}

fn all_overall(machine: Machine) -> List<Text> {
  report = checkdigit.count(machine)
  [Kind.substitution, :neighbor_swap, :gap_swap(1), :doubled].map(kind => overall(report, kind))
}

test "well-known schemes have their published rates" {
  ean_13 = schemes.weighted_sum(13, [1, 3])
  expect all_overall(checkdigit.luhn(16)) == ["100.00%", "97.78%", "0.00%", "93.33%"]
  expect all_overall(ean_13) == ["100.00%", "88.89%", "0.00%", "88.89%"]
  expect all_overall(checkdigit.verhoeff(10)) == ["100.00%", "100.00%", "94.22%", "95.56%"]
}

test "ISBN-10 misses only a doubled digit in the middle, where the weights add up to 11" {
  report = checkdigit.count(schemes.isbn_10())
  expect report.basis == :all_codes(Nat.from_u64(1_000_000_000))
  expect report.misses.size == 90
  expect report.misses.all(miss => miss.mistake.kind == :doubled and miss.mistake.position == 4)
}

test "of all neighbor swaps, Luhn misses just 09 and 90" {
  swaps =
    checkdigit.count(checkdigit.luhn(3)).misses.filter(miss => miss.mistake.kind == :neighbor_swap)
  expect swaps.map(miss => "{miss.mistake}: {miss.intended} {miss.typed}") == [
    "09 as 90 at position 0: 091 901",
    "90 as 09 at position 0: 901 091",
    "09 as 90 at position 1: 109 190",
    "90 as 09 at position 1: 190 109",
  ]
}

test "counts stay exact far beyond 128 bits" {
  report = checkdigit.count(checkdigit.luhn(60))
  expect report.basis == :all_codes(Nat.from_u64(10).pow(59))

  // Any two neighbors leave 10^57 ways to finish a valid code.
  codes = Nat.from_u64(10).pow(57)
  swaps = report.rates_of(:neighbor_swap) else panic("neighbor swaps are always examined")
  expect swaps.by_position.size == 59
  expected = Tally { caught: codes.mul(Nat.from_u64(88)), missed: codes.mul(Nat.from_u64(2)) }
  for figure in swaps.by_position { expect figure == :exact(expected) }
}

test "a position's later symbols replace its earlier ones, and keep their values" {
  format = Format.new(schemes.digits, 2)
    .allowing("1", first: 0, last: 1)
    .allowing("73", first: 0, last: 0)
    .allowing("37", first: 1, last: 1)
  report = checkdigit.count(
    Machine.new(
      format,
      start: 0,
      step: (sum, _, digit) => (sum + digit) % 10,
      accepts: sum => sum == 0,
    )
  )

  expect report.basis == :all_codes(Nat.from_u64(2))
  expect [Kind.substitution, :neighbor_swap, :doubled].map(kind => overall(report, kind))
    == ["100.00%", "0.00%", "n/a"]
  expect report.misses.map(miss => "{miss.intended} as {miss.typed}") == ["73 as 37", "37 as 73"]
}

test "a letter and its combining accent are two symbols" {
  format = Format.new("e\u{301}", 2)
  expect format.alphabet.size == 2

  anything = Machine.new(format, start: 0, step: (_, _, _) => 0, accepts: _ => true)
  expect checkdigit.count(anything).basis == :all_codes(Nat.from_u64(4))
  expect anything.is_valid("e\u{301}") and not anything.is_valid("\u{e9}")
}

test "a scheme that accepts nothing is refused" {
  nothing = Machine.new(Format.new("01", 3), start: 0, step: (_, _, _) => 0, accepts: _ => false)
  expect checkdigit.count(nothing) fails NoValidCodes {}
  expect "{NoValidCodes {}}" == "the scheme accepts no code"
}
