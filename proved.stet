// Rules that span several calls, and the closures that the generic functions are proved with.
import ./checkdigit { Format, Machine, Miss, Mistake, Mix, Report, Sampling, StateLimit }
import ./figures { shows_under_100 }
import ./format { each_code_is_listed_once }
import ./machine { valid_code_fits }
import ./scoring { miss_lowers_score }

// The harm to rule out: a mistake turns one valid code into another, and the report doesn't say so.
// This doesn't rely on the definitions of which mistakes are examined, or of the list of codes.
pub proof fn no_miss_is_overlooked(
  scheme: Machine,
  widest_gap: Size,
  mistake: Mistake,
  code: [Char],
  typed: [Char],
) {
  require scheme.passes(code), scheme.passes(typed), mistake.turns(code, typed)
  require if mistake.kind is :gap_swap(gap) { gap <= widest_gap }
  require if mistake.kind is :look_alike {
    scheme.format.look_alike(mistake.intended, mistake.typed)
  }

  claim if checkdigit.count(scheme, widest_gap) returns report {
    any miss in report.misses { miss.mistake == mistake }
  }

  valid_code_fits(scheme, code)
  valid_code_fits(scheme, typed)
  each_code_is_listed_once(scheme.format, code)
  prove mistake.is_examined(scheme.format, widest_gap)
  prove mistake.times_missed(scheme.valid_codes(), each => scheme.passes(each)) > 0
  if checkdigit.count(scheme, widest_gap) returns report {
    prove any outcome in report.outcomes { outcome.mistake == mistake and outcome.missed > 0 }
  }
}

// The harm to rule out: a score hides a miss of a kind that has a weight, or passes a sample off as
// a count, with any number of places. This doesn't rely on the definition of the mean.
pub proof fn no_score_flatters(report: Report, mix: Mix, miss: Miss, weight: Int, places: Int) {
  spec covers_miss = report.misses.has(miss) and mix.weights.has((miss.mistake.kind, weight))
  spec is_sampled = report.basis is :sample(_)

  claim if checkdigit.score(report, mix) returns score {
    if covers_miss {
      score.value() != :exact(1.0) and score.value() != :estimate(1.0) and score.weakest is not none
    }
  }

  claim if checkdigit.score(report, mix) returns score and score.text() returns text {
    if is_sampled {
      text.starts_with("est. ") and score.value() is not some(:exact(_))
    }
  }

  claim if checkdigit.score(report, mix) returns score and score.text() returns text {
    if covers_miss { shows_under_100(text, 2) }
  }

  claim if checkdigit.score(report, mix) returns score and score.to_text(places) returns text {
    text.starts_with("est. ") == is_sampled and (not covers_miss or shows_under_100(text, places))
  }

  if checkdigit.score(report, mix) returns score {
    if covers_miss { miss_lowers_score(score, report, mix, miss, weight) }
  }
}

// A function that takes a closure is only proved for those that this package passes it. So each
// function below passes one that can answer in any way at all.

pub data NoAnswer {}

// A format has only so many codes, so a table can stand for any validator, even one that fails.
pub fn estimate_by_table(
  format: Format,
  answers: Map<Text, Bool>,
  widest_gap: Size,
  sampling: Sampling,
) -> Report {
  claim if succeeds {
    every miss in result.misses {
      answers.get(miss.intended) == true and answers.get(miss.typed) == true
    }
  }

  checkdigit.estimate(format, code => answers.get(code) else fail NoAnswer {}, widest_gap, sampling)
}

// This may also change its mind, as a server could.
pub port Validator {
  is_valid(code: Str) -> Bool?
}

pub fn estimate_by_asking(format: Format, widest_gap: Size, sampling: Sampling) -> Report {
  claim if succeeds {
    result.basis is :sample(_) and result.is_complete(format, widest_gap)
  }

  // The harm to rule out: a look-alike counts as caught without a question to the validator, and
  // the report doesn't name it. This doesn't rely on the definition of the list.
  claim if succeeds {
    every outcome in result.outcomes {
      mistake = outcome.mistake
      every code: List<Char> {
        if mistake.kind is :look_alike and format.allows(code) and mistake.can_be_made_in(code) {
          format.allows(mistake.applied_to(code)) or result.unasked_look_alikes.has(mistake.typed)
        }
      }
    }
  }

  checkdigit.estimate(
    format,
    code => Validator.is_valid(code) else fail NoAnswer {},
    widest_gap,
    sampling,
  )
}

// A table can also stand for any `step` whose states are numbers.
pub fn machine_by_table(
  take format: Format,
  start: Int,
  steps: Map<(Int, Int, Int), Int>,
  accepting: Set<Int>,
  max_states: StateLimit,
) -> Machine {
  Machine.new(
    format,
    start,
    step: (state, position, value) => steps.get((state, position, value)) else state,
    accepts: state => accepting.has(state),
    max_states,
  )
}

// A `step` may have effects, and its states needn't be numbers. The machine is still well formed.
pub port Steps {
  next(state: Str, position: Int, value: Int) -> Text
}

pub fn machine_by_asking(take format: Format, take start: Text, max_states: StateLimit) -> Machine {
  Machine.new(
    format,
    start,
    step: (state, position, value) => Steps.next(state, position, value),
    accepts: state => state.is_empty(),
    max_states,
  )
}
