import checkdigit { Count, Format, Gap, Machine, StateLimit }

test "a number can be checked against its range without a panic" {
  number = each(Int.min_value(), -1, 0, 1, 1 << 56, (1 << 56) + 1, Int.max_value())
  expect (Size.of(number) is not none) == (0 <= number <= 1 << 56)
  is_in_range = 1 <= number <= 1 << 56
  expect (Gap.of(number) is not none) == is_in_range
  expect (StateLimit.of(number) is not none) == is_in_range
  expect (Count.of(number) is not none) == is_in_range
}

test "the widest gap and the limit on states can be 2^56" {
  most = 1 << 56
  scheme = Machine.new(Format.new("01", 4), 0, (sum, _, bit) => sum ^ bit, sum => sum == 0, most)
  expect checkdigit.count(scheme, most).rates() == checkdigit.count(scheme, 2).rates()
  expect checkdigit.estimate(scheme.format, _ => true, most).rates()
    == checkdigit.estimate(scheme.format, _ => true, 2).rates()
}
