// A look-alike that doesn't fit the format counts as caught, and a sampled report has to say so.
import checkdigit { Format, Report, estimate }

const heading = "Look-alikes counted as caught without asking the validator:"

// Four hex digits are valid if their number is a multiple of 13. The validator reads O as 0.
fn sample_of_lenient_hex() -> Report {
  estimate(Format.new("0123456789ABCDEF", 4, look_alikes: ["DO"]), code => {
    expect not code.contains("O")
    code.replace("O", "0").parse_digits(16) is some(number) and number % 13 == 0
  })
}

test "a sample's table ends with the look-alikes that the validator wasn't asked about" {
  report = sample_of_lenient_hex()
  expect "{report}" == """
    Mistakes caught, estimated from a sample of valid codes (1000)
    position  substitution    look-alike  neighbor swap  swap across 1  doubled symbol
           0   est. 97.44%  est. 100.00%    est. 97.75%    est. 98.07%     est. 97.01%
           1   est. 97.70%  est. 100.00%    est. 96.68%    est. 96.89%     est. 97.64%
           2   est. 97.48%  est. 100.00%    est. 96.78%                    est. 96.76%
           3   est. 97.45%  est. 100.00%
     overall   est. 97.52%  est. 100.00%    est. 97.07%    est. 97.48%     est. 97.13%
    Look-alikes counted as caught without asking the validator: O
    """

  for places in 0..=10 { expect report.to_text(places).ends_with("%\n{heading} O") }
}
