// Counts and samples codes of the greatest length that a format allows.
import big { Nat }
import checkdigit { Sampling }

const length = 1000

fn main() -> u8 {
  luhn = checkdigit.luhn(length, look_alikes: ["0O"])
  counted = checkdigit.count(luhn)
  if counted.basis != :all_codes(Nat.from_u64(10).pow(length - 1)) {
    Log.line("the count is wrong: {counted.basis}")
    return 1
  }

  sampling = Sampling { codes: 1 }
  sampled = checkdigit.estimate(luhn.format, code => luhn.is_valid(code), 1, sampling)
  if sampled.unasked_look_alikes != ['O'] or "{sampled}".lines().size != length + 4 {
    Log.line("the sample is wrong: {sampled}")
    return 1
  }

  0
}
