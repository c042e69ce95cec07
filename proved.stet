// A function that takes a closure is only proved for those that this package passes it. So each
// function here passes one that can answer in any way at all.
import ./checkdigit { Format, Machine, Report, Sampling }

pub data NoAnswer {}

// A format has only so many codes, so a table can stand for any validator, even one that fails.
pub fn estimate_by_table(
  format: Format,
  answers: Map<Text, Bool>,
  widest_gap: Size,
  sampling: Sampling,
) -> Report {
  claim if succeeds {
    every miss in result.misses {
      answers.get(miss.intended) == true and answers.get(miss.typed) == true
    }
  }

  checkdigit.estimate(format, code => answers.get(code) else fail NoAnswer {}, widest_gap, sampling)
}

// This may also change its mind, as a server could.
pub port Validator {
  is_valid(code: Str) -> Bool?
}

pub fn estimate_by_asking(format: Format, widest_gap: Size, sampling: Sampling) -> Report {
  claim if succeeds {
    result.basis is :sample(_) and result.is_complete(format, widest_gap)
  }

  checkdigit.estimate(
    format,
    code => Validator.is_valid(code) else fail NoAnswer {},
    widest_gap,
    sampling,
  )
}

// A table can also stand for any `step` whose states are numbers.
pub fn machine_by_table(
  take format: Format,
  start: Int,
  steps: Map<(Int, Int, Int), Int>,
  accepting: Set<Int>,
) -> Machine {
  Machine.new(
    format,
    start,
    step: (state, position, value) => steps.get((state, position, value)) else state,
    accepts: state => accepting.has(state),
  )
}
