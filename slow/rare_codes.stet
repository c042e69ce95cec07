// Samples a scheme in which just 1 code in 131,071 is valid, so that some of the 1,000 codes take
// more draws than the default limit. It draws a billion codes, so the gate doesn't run it.
//
//   stet build slow/rare_codes.stet -o tmp/rare_codes && tmp/rare_codes
import checkdigit { Format, Report, Sampling, ValidCodesTooRare }
import cores

fn main() -> u8 {
  passes = cores.map([0, 1, 2, 3], seed => is_sampled_with(seed))
  if passes.all(has_passed => has_passed) { 0 } else { 1 }
}

fn is_sampled_with(seed: Int) -> Bool {
  report = sample(Sampling { seed }) catch ValidCodesTooRare(failure) {
    Log.line("seed {seed}: {failure}")
    return false
  }

  unhurried = sample(Sampling { seed, max_draws: 1_000_000_000 })
  is_right = report.basis == :sample(1000)
    and report.rates().all(rates => {
      "{rates.overall}" == if rates.kind is :look_alike { "est. n/a" } else { "est. 100.00%" }
    })
    and report.rates() == unhurried.rates()
    and report.misses == unhurried.misses
  if not is_right { Log.line("seed {seed}: the report is wrong: {report}") }
  is_right
}

fn sample(sampling: Sampling) -> Report {
  format = Format.new("0123456789", 16)
  checkdigit.estimate(format, code => code.to_int() is some(n) and n % 131_071 == 1, 1, sampling)
}
