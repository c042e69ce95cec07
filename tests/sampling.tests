import checkdigit { Figure, Format, Machine, Report, Sampling, ValidCodesTooRare }
import random
import ./schemes
import ./tallies { tally_of }

fn figures(report: Report) -> List<Figure> {
  report.rates().flat_map(rates => [rates.overall] + rates.by_position)
}

fn expect_close_estimates(machine: Machine) {
  exact = figures(checkdigit.count(machine))
  sampling = Sampling { codes: 4000 }
  sampled =
    figures(checkdigit.estimate(machine.format, code => machine.is_valid(code), 1, sampling))
  expect sampled.size == exact.size
  for index, figure in sampled {
    match (tally_of(figure).detection_rate(), tally_of(exact[index]).detection_rate()) {
      (some(estimate), some(truth)) => expect (estimate - truth).abs() < 0.03
      (estimate, truth) => expect estimate == truth
    }
  }
}

test "estimates are close to the exact rates" { expect_close_estimates(checkdigit.verhoeff(5)) }

test "valid codes are equally likely, even if some beginnings have more endings than others" {
  // A code is valid if it starts with 0, or ends with 0.
  expect_close_estimates(
    Machine.new(
      Format.new(schemes.digits, 2),
      start: false,
      step: (has_zero, _, digit) => has_zero or digit == 0,
      accepts: has_zero => has_zero,
    )
  )
}

test "a sample is an estimate even if it's sure to have every code" {
  report = checkdigit.estimate(Format.new("01", 1), _ => true)
  expect report.rates().all(rates => rates.overall is :estimate(_))
}

test "the seed decides the sample" {
  luhn = checkdigit.luhn(6)
  reports = [1, 1, 2].map(seed => {
    checkdigit.estimate(luhn.format, code => luhn.is_valid(code), 1, Sampling { codes: 20, seed })
  })

  expect reports[0].rates() == reports[1].rates() and reports[0].rates() != reports[2].rates()
}

test "the function isn't asked about a code that doesn't fit the format" {
  format = Format.new("01X", 3, look_alikes: ["0O", "1X"]).allowing("01", first: 0, last: 1)
  report = checkdigit.estimate(format, code => {
    expect format.fits(code.char_list())
    true
  })

  expect not report.misses.any(miss => miss.typed.contains("O") or miss.typed.starts_with("X"))
}

test "it gives up on a function that accepts nothing" {
  var calls = 0
  max_draws = each(50, 500)
  sampling = Sampling { max_draws }
  expect checkdigit.estimate(Format.new("01", 3), _ => {
    calls += 1
    false
  }, 1, sampling) fails ValidCodesTooRare { max_draws }

  expect calls == max_draws
}

test "giving up says how many draws were rejected, and the two ways out" {
  nothing = Machine.new(Format.new("01", 3), start: 0, step: (_, _, _) => 0, accepts: _ => false)
  sampling = Sampling { max_draws: 500 }
  expect checkdigit.estimate(nothing.format, code => nothing.is_valid(code), 1, sampling) fails e
    and "{e}"
      == "the scheme rejected 500 random codes in a row: raise max_draws, or narrow the format"
}

fn sample_by_remainder(length: Int, modulus: Int, remainder: Int, sampling: Sampling) -> Report {
  checkdigit.estimate(Format.new(schemes.digits, length), code => {
    code.to_int() is some(number) and number % modulus == remainder
  }, 1, sampling)
}

// This is slow/rare_codes.stet, with a thousandth of the modulus and of the limit.
test "one unlucky run of draws doesn't end a sample that's going well" {
  seed = each(0..4)
  report = sample_by_remainder(4, 131, 1, Sampling { seed, max_draws: 1000 })
  unhurried = sample_by_remainder(4, 131, 1, Sampling { seed, max_draws: 1_000_000_000 })
  expect report.basis == :sample(1000)
  expect report.rates() == unhurried.rates() and report.misses == unhurried.misses
}

test "it still gives up if valid codes are too rare" {
  var accepted = 0, rejected = 0
  sampling = Sampling { seed: each(0..10), max_draws: 500 }
  expect checkdigit.estimate(Format.new(schemes.digits, 3), code => {
    if code == "000" { accepted += 1 } else { rejected += 1 }
    code == "000"
  }, 1, sampling) fails ValidCodesTooRare { max_draws: 500 }

  expect rejected == 500 * (accepted + 1)
}

test "the largest limit on draws gives the same report as the default" {
  usual = sample_by_remainder(3, 7, 0, Sampling {})
  report = sample_by_remainder(3, 7, 0, Sampling { max_draws: 1 << 56 })
  expect report.rates() == usual.rates() and report.misses == usual.misses
  expect "{report}" == "{usual}"

  // A seed's example codes mustn't change from one version to the next.
  expect "{report.confusable_pairs()[0]}" == "910 typed as 980 (substitution at position 1)"
}

test "it gives up just when the invalid draws reach the limit times one more than the valid ones" (
  seed: u64,
) {
  var rng = random.new(seed)
  for _ in 0..20 {
    sampling = Sampling { codes: rng.between(1, 8), max_draws: rng.between(1, 6) }
    chance = rng.float()
    most_draws = Size(sampling.codes * (sampling.max_draws + 1))
    answers = List.filled_by(most_draws, _ => rng.chance(chance))
    expect draws_made(answers, sampling) == draws_expected(answers, sampling)
  }
}

type Draws = gave_up_after(Int) | finished_after(Int)

// The validator gives these answers in turn. No mistake can be made in this format, so it's only
// asked about draws.
fn draws_made(answers: [Bool], sampling: Sampling) -> Draws {
  var asked = 0
  _ = checkdigit.estimate(Format.new("0", 1), _ => {
    asked += 1
    answers[asked - 1]
  }, 1, sampling) catch ValidCodesTooRare(failure) {
    expect failure.max_draws == sampling.max_draws

    // The failure's text says that so many were rejected in a row.
    expect answers[..asked].last_items(sampling.max_draws) == List.filled(sampling.max_draws, false)
    return :gave_up_after(asked)
  }

  :finished_after(asked)
}

fn draws_expected(answers: [Bool], sampling: Sampling) -> Draws {
  for asked in 1..=answers.size {
    valid = answers[..asked].count(answer => answer)
    if valid == sampling.codes { return :finished_after(asked) }
    if asked - valid == sampling.max_draws * (valid + 1) { return :gave_up_after(asked) }
  }

  panic("there are enough answers to finish or give up")
}

data Offline {}

fn ask_server(code: Str) -> Bool {
  if code == "11" { fail Offline {} }
  true
}

test "the function's own failure is passed on" {
  expect checkdigit.estimate(Format.new("01", 2), ask_server) fails Offline {}
}

test "a failure about a mistake is passed on too, and nothing more is asked" {
  var calls = 0
  expect checkdigit.estimate(
    Format.new("01", 1),
    _ => {
      calls += 1
      if calls == 2 { fail Offline {} }
      true
    },
    1,
    Sampling { codes: 1 },
  ) fails Offline {}

  expect calls == 2
}
