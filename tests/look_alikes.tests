// A look-alike that doesn't fit the format counts as caught, and a sampled report has to say so.
import big { Nat }
import checkdigit { Format, Machine, Report, Sampling, count, estimate, luhn, rank }

const heading = "Look-alikes counted as caught without asking the validator:"

// Four hex digits are valid if their number is a multiple of 13. The validator reads O as 0.
fn sample_of_lenient_hex() -> Report {
  estimate(Format.new("0123456789ABCDEF", 4, look_alikes: ["DO"]), code => {
    expect not code.contains("O")
    code.replace("O", "0").parse_digits(16) is some(number) and number % 13 == 0
  })
}

test "a sample's table ends with the look-alikes that the validator wasn't asked about" {
  report = sample_of_lenient_hex()
  expect report.unasked_look_alikes == ['O']
  expect "{report}" == """
    Mistakes caught, estimated from a sample of valid codes (1000)
    position  substitution    look-alike  neighbor swap  swap across 1  doubled symbol
           0   est. 97.44%  est. 100.00%    est. 97.75%    est. 98.07%     est. 97.01%
           1   est. 97.70%  est. 100.00%    est. 96.68%    est. 96.89%     est. 97.64%
           2   est. 97.48%  est. 100.00%    est. 96.78%                    est. 96.76%
           3   est. 97.45%  est. 100.00%
     overall   est. 97.52%  est. 100.00%    est. 97.07%    est. 97.48%     est. 97.13%
    Look-alikes counted as caught without asking the validator: O
    """

  for places in 0..=10 { expect report.to_text(places).ends_with("%\n{heading} O") }
}

test "the list is in order, has no repeats, and leaves out a group that no position allows" {
  format = Format.new("0123456789ABCDEFGHJKMNPQRSTVWXYZ", 6, ["0OD", "1LI", "QO", "Uu"])
  report = estimate(format, _ => true)
  expect report.unasked_look_alikes == ['I', 'L', 'O']
  expect "{report}".ends_with("\n{heading} I, L, O")
}

test "the list depends on what each position allows, and not on the codes that were drawn" {
  format = Format.new("01OI", 2, ["0O", "1I"]).allowing("OI", 0, 0).allowing("01", 1, 1)
  report = estimate(format, _ => true, sampling: Sampling { codes: 1 })
  expect report.unasked_look_alikes == ['0', '1', 'I', 'O']
}

test "a sample whose look-alikes all fit has no more than its table" {
  format = Format.new("0123456789", 4, ["17", "38"])
  report = estimate(format, code => code.to_int() is some(number) and number % 7 == 0)
  expect report.unasked_look_alikes.is_empty()
  expect "{report}" == """
    Mistakes caught, estimated from a sample of valid codes (1000)
    position  substitution    look-alike  neighbor swap  swap across 1  doubled symbol
           0   est. 93.34%  est. 100.00%    est. 93.90%    est. 93.53%     est. 93.22%
           1   est. 93.22%  est. 100.00%    est. 93.66%    est. 93.76%     est. 92.96%
           2   est. 93.36%  est. 100.00%    est. 94.25%                    est. 92.82%
           3   est. 93.27%  est. 100.00%
     overall   est. 93.30%  est. 100.00%    est. 93.94%    est. 93.65%     est. 92.99%
    """
}

test "a look-alike that's in the alphabet can be missed, in a count or a sample" {
  // O has the value 2, so an even sum reads it as 0.
  scheme = Machine.new(
    Format.new("01O", 2, look_alikes: ["0O"]),
    start: 0,
    step: (sum, _, value) => (sum + value) % 2,
    accepts: sum => sum == 0,
  )

  counted = count(scheme)
  expect counted.basis == :all_codes(Nat.from_u64(5))
  expect counted.rates().map(rates => "{rates.kind}: {rates.overall}") == [
    "substitution: 60.00%",
    "look-alike: 0.00%",
    "neighbor swap: 0.00%",
    "doubled symbol: 0.00%",
  ]

  sampled = estimate(scheme.format, code => scheme.is_valid(code))
  expect sampled.rates_of(:look_alike) is some(rates) and "{rates.overall}" == "est. 0.00%"
  expect sampled.unasked_look_alikes.is_empty()
  expect "{sampled}".lines().last() is some(line) and line.starts_with(" overall ")
}

test "a count lists no look-alikes" {
  report = count(luhn(4, ["0O"]))
  expect report.unasked_look_alikes.is_empty()
  expect "{report}" == """
    Mistakes caught, counted exactly over all valid codes (1000)
    position  substitution  look-alike  neighbor swap  swap across 1  doubled symbol
           0       100.00%     100.00%         97.78%          0.00%          93.33%
           1       100.00%     100.00%         97.78%          0.00%          93.33%
           2       100.00%     100.00%         97.78%                         93.33%
           3       100.00%     100.00%
     overall       100.00%     100.00%         97.78%          0.00%          93.33%
    """
}

test "a ranking doesn't print the list" {
  expect "{rank([("hex", sample_of_lenient_hex())])}".lines().size == 3
}

test "a look-alike can't break the last line" {
  report = estimate(Format.new("01", 1, ["1\nç\t"]), _ => true)
  expect report.unasked_look_alikes == ['\t', '\n', 'ç']
  expect "{report}".lines().last() == "{heading} U+0009, U+000A, ç"
}
