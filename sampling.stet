// Estimates what a scheme misses when all that can be done with it is to ask about a code.
//
// Valid codes are drawn at random, and then every mistake is made in each of them.
import big { Nat }
import random
import ./format { Format }
import ./mistakes { Mistake }
import ./report { Codes, Report }

pub type Count = Size where it >= 1

pub data Sampling {
  // How many valid codes to draw. A code may be drawn more than once.
  codes: Count = 1000,
  // The same seed gives the same report.
  seed: Int = 0,
  // How many invalid codes in a row to draw before giving up, since there may be no valid ones.
  max_draws: Count = 1_000_000,
}

pub data ValidCodesTooRare { max_draws: Int }

pub ValidCodesTooRare is Shown {
  fn text(self) -> Text {
    "the scheme rejected {@max_draws} random codes in a row: raise max_draws, or narrow the format"
  }
}

internal fn estimate<E>(
  format: Format,
  is_valid: fn(Str) -> Bool fails E,
  widest_gap: Size,
  sampling: Sampling,
) -> Report fails ValidCodesTooRare | E {
  claim if succeeds {
    any sample: List<List<Char>> {
      sample.size == sampling.codes and is_from(result, sample, format, is_valid)
    }
  }

  claim if succeeds {
    result.basis == :sample(sampling.codes) and result.is_complete(format, widest_gap)
  }

  var rng = random.new(sampling.seed), sample = List<List<Char>>()
  for drawn in 0..sampling.codes {
    invariant sample.size == drawn and every code in sample { is_accepted(format, is_valid, code) }

    sample.push(draw_valid_code(format, is_valid, sampling.max_draws, edit rng))
  }

  var report = Report.new(:sample(sampling.codes), format, widest_gap)
  groups = mistakes.groups(format, widest_gap)
  for done, group in groups {
    invariant report.basis == :sample(sampling.codes) and report.has_room_for(format, widest_gap)
    invariant report.covers(groups[..done], format)
    invariant is_from(report, sample, format, is_valid)

    to_try = group.mistakes(format)
    if to_try.is_empty() { continue }
    codes = sample.filter(code => code[group.position] == group.intended)
    spec before = report
    for tried, mistake in to_try {
      invariant report.adds_to(before, to_try[..tried])
      invariant is_from(report, sample, format, is_valid)

      prove mistake.times_made(codes) == mistake.times_made(sample)
      prove mistake.times_missed(codes, code => is_accepted(format, is_valid, code))
        == mistake.times_missed(sample, code => is_accepted(format, is_valid, code))
      (caught, missed) = try_in_each(codes, mistake, format, is_valid)
      report.record(mistake, caught, missed)
    }
  }

  report
}

// Each valid code is equally likely, because an invalid one is thrown away whole. Searching for a
// last symbol that makes it valid would be faster, but would favor beginnings with few endings.
fn draw_valid_code<E>(
  format: Format,
  is_valid: fn(Str) -> Bool fails E,
  max_draws: Count,
  edit rng: random.Rng,
) -> List<Char> fails ValidCodesTooRare | E {
  claim if succeeds { is_accepted(format, is_valid, result) }

  for _ in 0..max_draws {
    code = List.filled_by(format.length(), position => {
      rng.choice(format.symbols_at(position)) else panic("each position allows a symbol")
    })

    if is_valid(Text.from_chars(code)) { return code }
  }

  fail ValidCodesTooRare { max_draws }
}

// Returns how many of these codes the mistake is caught in, and those that it's missed in.
fn try_in_each<E>(
  codes: [List<Char>],
  mistake: Mistake,
  format: Format,
  is_valid: fn(Str) -> Bool fails E,
) -> (Nat, Codes?) fails E {
  spec times_missed = mistake.times_missed(codes, code => is_accepted(format, is_valid, code))
  claim if succeeds { result.0.value() + times_missed == mistake.times_made(codes) }
  claim if succeeds {
    if result.1 is some(found) {
      found.count.value() == times_missed
        and times_missed > 0
        and is_example(found.example, codes, mistake, format, is_valid)
    } else {
      times_missed == 0
    }
  }

  var caught: u64 = 0, missed: u64 = 0, example: List<Char>? = none
  for done, code in codes {
    invariant missed
      == mistake.times_missed(codes[..done], each => is_accepted(format, is_valid, each))
    invariant caught + missed == mistake.times_made(codes[..done])
    invariant if example is some(found) {
      missed > 0 and is_example(found, codes, mistake, format, is_valid)
    } else {
      missed == 0
    }

    typed = mistake.made_in(code) else continue
    if format.fits(typed) and is_valid(Text.from_chars(typed)) {
      missed += 1
      if example is none { example = code }
    } else {
      caught += 1
    }
  }

  missed_in = example.map(code => Codes { count: Nat.from_u64(missed), example: code })
  (Nat.from_u64(caught), missed_in)
}

// Whether a code fits the format, and the caller's function says that it's valid.
pub spec fn is_accepted<E>(
  format: Format,
  is_valid: fn(Str) -> Bool fails E,
  code: [Char],
) -> Bool {
  format.allows(code) and is_valid(Text.from_chars(code)) returns true
}

// Whether a report is what comes of making each of its mistakes in each of these valid codes.
pub spec fn is_from<E>(
  report: Report,
  sample: [[Char]],
  format: Format,
  is_valid: fn(Str) -> Bool fails E,
) -> Bool {
  (every code in sample { is_accepted(format, is_valid, code) })
    and report.is_true_of(sample, code => is_accepted(format, is_valid, code))
    and every miss in report.misses {
      sample.has(miss.intended.char_list())
        and is_accepted(format, is_valid, miss.typed.char_list())
    }
}

spec fn is_example<E>(
  code: [Char],
  codes: [[Char]],
  mistake: Mistake,
  format: Format,
  is_valid: fn(Str) -> Bool fails E,
) -> Bool {
  codes.has(code)
    and mistake.can_be_made_in(code)
    and is_accepted(format, is_valid, mistake.applied_to(code))
}
