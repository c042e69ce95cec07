// Estimates what a scheme misses when all that can be done with it is to ask about a code.
//
// Valid codes are drawn at random, and then every mistake is made in each of them.
import big { Nat }
import random
import ./figures { Tally }
import ./format { Format }
import ./mistakes { Group, Mistake }
import ./report { Report }

pub type Count = Size where it >= 1

pub data Sampling {
  // How many valid codes to draw. A code may be drawn more than once.
  codes: Count = 1000,
  // The same seed gives the same report.
  seed: Int = 0,
  // How many invalid codes to allow for each valid one before giving up, since there may be none.
  // Draws that one code doesn't use carry over to the next.
  max_draws: Count = 1_000_000,
}

pub data ValidCodesTooRare { max_draws: Int }

pub ValidCodesTooRare is Shown {
  fn text(self) -> Text {
    "the scheme rejected {@max_draws} random codes in a row: raise max_draws, or narrow the format"
  }
}

internal fn estimate<E>(
  format: Format,
  is_valid: fn(Str) -> Bool fails E,
  widest_gap: Size,
  sampling: Sampling,
) -> Report fails ValidCodesTooRare | E {
  claim if succeeds {
    any sample: List<List<Char>> {
      sample.size == sampling.codes and is_from(result, sample, format, is_valid)
    }
  }

  claim if succeeds {
    result.basis == :sample(sampling.codes) and result.is_complete(format, widest_gap)
  }

  claim if succeeds { result.lists_unasked(format) }

  var rng = random.new(sampling.seed), sample = List<List<Char>>()
  var draws_left: i128 = 0  // This may add up to more than an Int holds.
  for drawn in 0..sampling.codes {
    invariant sample.size == drawn and every code in sample { is_accepted(format, is_valid, code) }

    draws_left += sampling.max_draws
    code = draw_valid_code(format, is_valid, edit draws_left, edit rng)
      else fail ValidCodesTooRare { max_draws: sampling.max_draws }
    sample.push(code)
  }

  var report = Report.new(:sample(sampling.codes), format, widest_gap)
  groups = mistakes.groups(format, widest_gap)
  for done, group in groups {
    invariant report.basis == :sample(sampling.codes) and report.has_room_for(format, widest_gap)
    invariant report.covers(groups[..done], format) and report.lists_unasked(format)

    // All that's recorded so far is true of the sample.
    invariant is_from(report, sample, format, is_valid)

    to_try = group.mistakes(format)
    if to_try.is_empty() { continue }
    codes = sample.filter(code => code[group.position] == group.intended)
    spec before = report
    for tried, mistake in to_try {
      invariant report.adds_to(before, to_try[..tried])
      invariant is_from(report, sample, format, is_valid)

      prove mistake.group() == group
      prove codes == in_group(sample, mistake.group())
      proof group_has_all(mistake, sample, format, is_valid)
      (tally, example) = try_in_each(codes, mistake, format, is_valid)
      report.record(mistake, tally, example)
    }
  }

  report
}

// Each invalid code uses up one of `draws_left`, and this returns none once they're all gone.
//
// Each valid code is equally likely, because an invalid one is thrown away whole. Searching for a
// last symbol that makes it valid would be faster, but would favor beginnings with few endings.
fn draw_valid_code<E>(
  format: Format,
  is_valid: fn(Str) -> Bool fails E,
  edit draws_left: i128,
  edit rng: random.Rng,
) -> List<Char>? fails E {
  claim if succeeds and result is some(code) { is_accepted(format, is_valid, code) }

  while draws_left > 0 {
    code = List.filled_by(format.length(), position => {
      rng.choice(format.symbols_at(position)) else panic("each position allows a symbol")
    })

    if is_valid(Text.from_chars(code)) { return code }
    draws_left -= 1
  }

  none
}

// Returns how many of these codes the mistake is caught and missed in, and the first that it's
// missed in.
fn try_in_each<E>(
  codes: [List<Char>],
  mistake: Mistake,
  format: Format,
  is_valid: fn(Str) -> Bool fails E,
) -> (Tally, List<Char>?) fails E {
  spec times_missed = times_accepted(mistake, codes, format, is_valid)

  // These don't call `is_valid`, so they hold even for a validator that has effects.
  claim if succeeds { (result.1 is not none) == (result.0.missed.value() > 0) }
  claim if succeeds and result.1 is some(found) {
    codes.has(found) and mistake.can_be_made_in(found)
  }

  claim if succeeds {
    result.0.missed.value() == times_missed
      and result.0.caught.value() + times_missed == mistake.times_made(codes)
  }

  claim if succeeds and result.1 is some(found) {
    is_accepted(format, is_valid, mistake.applied_to(found))
  }

  var caught: u64 = 0, missed: u64 = 0, example: List<Char>? = none
  for done, code in codes {
    invariant caught + missed == mistake.times_made(codes[..done])
    invariant missed == times_accepted(mistake, codes[..done], format, is_valid)

    // There's an example just when there's a miss, which is what `Report.record` needs.
    invariant if example is some(found) {
      missed > 0 and codes.has(found) and mistake.can_be_made_in(found)
    } else {
      missed == 0
    }

    typed = mistake.made_in(code) else continue
    if format.fits(typed) and is_valid(Text.from_chars(typed)) {
      missed += 1
      if example is none { example = code }
    } else {
      caught += 1
    }
  }

  (Tally { caught: Nat.from_u64(caught), missed: Nat.from_u64(missed) }, example)
}

// Whether a code fits the format, and the caller's function says that it's valid.
pub spec fn is_accepted<E>(
  format: Format,
  is_valid: fn(Str) -> Bool fails E,
  code: [Char],
) -> Bool {
  format.allows(code) and is_valid(Text.from_chars(code)) returns true
}

// How many of these codes a mistake turns into one that's accepted.
pub spec fn times_accepted<E>(
  mistake: Mistake,
  codes: [[Char]],
  format: Format,
  is_valid: fn(Str) -> Bool fails E,
) -> Int {
  codes.count(
    code => mistake.can_be_made_in(code) and is_accepted(format, is_valid, mistake.applied_to(code))
  )
}

// Whether a report is what comes of making each of its mistakes in each of these valid codes.
pub spec fn is_from<E>(
  report: Report,
  sample: [[Char]],
  format: Format,
  is_valid: fn(Str) -> Bool fails E,
) -> Bool {
  (every code in sample { is_accepted(format, is_valid, code) })
    and (every outcome in report.outcomes {
      outcome.missed == times_accepted(outcome.mistake, sample, format, is_valid)
        and outcome.caught + outcome.missed == outcome.mistake.times_made(sample)
    })
    and every miss in report.misses {
      sample.has(miss.intended.char_list())
        and format.allows(miss.typed.char_list())
        and is_valid(miss.intended) returns true
        and is_valid(miss.typed) returns true
    }
}

spec fn in_group(codes: [[Char]], group: Group) -> [[Char]] {
  codes.filter(code => group.position < code.size and code[group.position] == group.intended)
}

// A mistake can only be made in the codes that have its group's symbol.
proof fn group_has_all<E>(
  mistake: Mistake,
  codes: [[Char]],
  format: Format,
  is_valid: fn(Str) -> Bool fails E,
) {
  spec fewer = in_group(codes, mistake.group())
  claim mistake.times_made(fewer) == mistake.times_made(codes)
  claim times_accepted(mistake, fewer, format, is_valid)
    == times_accepted(mistake, codes, format, is_valid)

  if codes.size > 0 {
    group_has_all(mistake, codes[..codes.size - 1], format, is_valid)
  }
}
