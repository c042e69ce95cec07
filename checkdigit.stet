// Measures which typing mistakes an identifier's validation scheme misses.

pub module

import ./figures
import ./format as formats
import ./machine
import ./mistakes
import ./mix as mixes
import ./paired_states
import ./ranking
import ./report
import ./sampling as sampler
import ./scoring
import ./well_known

pub type Format = formats.Format
pub type FormatError = formats.FormatError
pub type Machine = machine.Machine
pub type StateLimit = machine.StateLimit
pub type TooManyStates = machine.TooManyStates

pub type Kind = mistakes.Kind
pub type Gap = mistakes.Gap
pub type Mistake = mistakes.Mistake

pub type Figure = figures.Figure
pub type Tally = figures.Tally
pub type BadPlaces = figures.BadPlaces
pub type Report = report.Report
pub type Basis = report.Basis
pub type Rates = report.Rates
pub type Miss = report.Miss
pub type Outcome = report.Outcome  // This is only for claims.

pub type NoValidCodes = paired_states.NoValidCodes

pub type Sampling = sampler.Sampling
pub type Count = sampler.Count
pub type ValidCodesTooRare = sampler.ValidCodesTooRare

pub type Mix = mixes.Mix
pub type MixError = mixes.MixError

pub type Score = scoring.Score
pub type ScoreValue = scoring.ScoreValue
pub type Weakest = scoring.Weakest
pub type NotExamined = scoring.NotExamined

pub type Ranking = ranking.Ranking
pub type Standing = ranking.Standing
pub type Rank = ranking.Rank
pub type RankingError = ranking.RankingError

// Counts every mistake in every valid code, exactly. Swaps are examined across each gap of up to
// `widest_gap` symbols.
pub fn count(scheme: Machine, widest_gap: Size = 1) -> Report fails NoValidCodes {
  spec codes = scheme.valid_codes()
  claim fails == (codes.size == 0)
  claim if succeeds {
    result.basis is :all_codes(count) and count.value() == codes.size
  }

  // Each mistake is counted once, with what trying it in every valid code would give.
  claim if succeeds { result.is_complete(scheme.format, widest_gap) }
  claim if succeeds { result.is_true_of(codes, code => scheme.passes(code)) }
  claim if succeeds {
    every miss in result.misses {
      scheme.is_valid(miss.intended) and scheme.is_valid(miss.typed)
    }
  }

  paired_states.count(scheme, widest_gap)
}

// Makes every mistake in a random sample of valid codes. `is_valid` is only asked about codes that
// fit the format, and has to give the same answer each time for the same code. If it fails, so does
// this call. A look-alike that doesn't fit counts as caught, and is in the report's
// `unasked_look_alikes`.
pub fn estimate<E>(
  format: Format,
  is_valid: fn(Str) -> Bool fails E,
  widest_gap: Size = 1,
  sampling: Sampling = Sampling {},
) -> Report fails ValidCodesTooRare | E {
  claim if succeeds { result.basis is :sample(codes) and codes == sampling.codes }
  claim if succeeds { result.is_complete(format, widest_gap) }
  claim if succeeds { result.lists_unasked(format) }

  // The figures are what trying each mistake gives, in that many valid codes.
  claim if succeeds {
    any sample: List<List<Char>> {
      sample.size == sampling.codes and sampler.is_from(result, sample, format, is_valid)
    }
  }

  claim if succeeds {
    every miss in result.misses {
      format.allows(miss.intended.char_list())
        and format.allows(miss.typed.char_list())
        and is_valid(miss.intended) returns true
        and is_valid(miss.typed) returns true
    }
  }

  sampler.estimate(format, is_valid, widest_gap, sampling)
}

// Returns the mean of a report's overall rates, weighted by the mix. It fails if a swap that has a
// weight fits in the code, but is wider than any that the report examined.
pub fn score(report: Report, mix: Mix = Mix.usual()) -> Score fails NotExamined {
  claim fails == any (kind, _) in mix.weights { scoring.lacks(report, kind) }
  claim if fails NotExamined { kind } { scoring.is_narrowest_lacking(kind, report, mix) }
  claim if succeeds { result.is_of(report, mix) }

  scoring.score(report, mix)
}

// Scores each report, and returns them best first. Each needs a name of its own.
pub fn rank(take reports: List<(Text, Report)>, mix: Mix = Mix.usual()) -> Ranking
    fails RankingError {
  claim succeeds == ranking.can_be_ranked(reports, mix)
  claim if fails RankingError.not_examined(name, kind) {
    ranking.is_first_lacking(name, kind, reports, mix)
  }

  claim if succeeds { result.is_of(reports, mix) }

  ranking.rank(reports, mix)
}

// These three are ready-made schemes to compare with. Each has `length` decimal digits, of which
// the last is the check digit. `length` and `look_alikes` are as for `Format.new`.

pub fn luhn(length: Int, look_alikes: [Text] = []) -> Machine fails FormatError {
  claim succeeds == (1 <= length <= 1000)

  well_known.luhn(length, look_alikes)
}

pub fn verhoeff(length: Int, look_alikes: [Text] = []) -> Machine fails FormatError {
  claim succeeds == (1 <= length <= 1000)

  well_known.verhoeff(length, look_alikes)
}

pub fn damm(length: Int, look_alikes: [Text] = []) -> Machine fails FormatError {
  claim succeeds == (1 <= length <= 1000)

  well_known.damm(length, look_alikes)
}
