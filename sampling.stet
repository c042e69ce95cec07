// Estimates what a scheme misses when all that can be done with it is to ask about a code.
//
// Valid codes are drawn at random, and then every mistake is made in each of them.
import big { Nat }
import random
import ./format { Format }
import ./mistakes { Mistake }
import ./report { Codes, Report }

pub type Count = Size where it >= 1

pub data Sampling {
  // How many valid codes to draw. A code may be drawn more than once.
  codes: Count = 1000,
  // The same seed gives the same report.
  seed: Int = 0,
  // How many invalid codes in a row to draw before giving up, since there may be no valid ones.
  max_draws: Count = 1_000_000,
}

pub data ValidCodesTooRare { max_draws: Int }

pub ValidCodesTooRare is Shown {
  fn text(self) -> Text {
    "the scheme rejected {@max_draws} random codes in a row: raise max_draws, or narrow the format"
  }
}

internal fn estimate<E>(
  format: Format,
  is_valid: fn(Str) -> Bool fails E,
  widest_gap: Size,
  sampling: Sampling,
) -> Report fails ValidCodesTooRare | E {
  claim if succeeds {
    result.basis == :sample(sampling.codes) and result.is_complete(format, widest_gap)
  }

  var rng = random.new(sampling.seed), sample = List<List<Char>>()
  for _ in 0..sampling.codes {
    sample.push(draw_valid_code(format, is_valid, sampling.max_draws, edit rng))
  }

  var report = Report.new(:sample(sampling.codes), format, widest_gap)
  groups = mistakes.groups(format, widest_gap)
  for done, group in groups {
    invariant report.basis == :sample(sampling.codes) and report.has_room_for(format, widest_gap)
    invariant report.covers(groups[..done], format)

    to_try = group.mistakes(format)
    if to_try.is_empty() { continue }
    codes = sample.filter(code => code[group.position] == group.intended)
    spec before = report
    for tried, mistake in to_try {
      invariant report.adds_to(before, to_try[..tried])

      try_in_each(codes, mistake, format, is_valid, edit report)
    }
  }

  report
}

// Each valid code is equally likely, because an invalid one is thrown away whole. Searching for a
// last symbol that makes it valid would be faster, but would favor beginnings with few endings.
fn draw_valid_code<E>(
  format: Format,
  is_valid: fn(Str) -> Bool fails E,
  max_draws: Count,
  edit rng: random.Rng,
) -> List<Char> fails ValidCodesTooRare | E {
  for _ in 0..max_draws {
    code = List.filled_by(format.length(), position => {
      rng.choice(format.symbols_at(position)) else panic("each position allows a symbol")
    })

    if is_valid(Text.from_chars(code)) { return code }
  }

  fail ValidCodesTooRare { max_draws }
}

fn try_in_each<E>(
  codes: [List<Char>],
  mistake: Mistake,
  format: Format,
  is_valid: fn(Str) -> Bool fails E,
  edit report: Report,
) fails E {
  claim if succeeds { report.adds_to(old report, [mistake]) }

  var caught: u64 = 0, missed: u64 = 0, example: List<Char>? = none
  for code in codes {
    typed = mistake.made_in(code) else continue
    if format.fits(typed) and is_valid(Text.from_chars(typed)) {
      missed += 1
      if example is none { example = code }
    } else {
      caught += 1
    }
  }

  missed_in = example.map(code => Codes { count: Nat.from_u64(missed), example: code })
  report.record(mistake, Nat.from_u64(caught), missed_in)
}
