import big { Nat }
import checkdigit {
  Basis, Figure, Format, Kind, Machine, Miss, NoValidCodes, Rates, Report, Sampling, StateLimit,
  Tally, TooManyStates,
}
import random
import ./model { Scheme, Typo }
import ./schemes { format_of, machine_of }
import ./tallies { tally_of, times_missed }

test "a machine's report is what trying every mistake gives" (seed: u64) {
  var rng = random.new(seed)
  for _ in 0..10 {
    scheme = model.small_scheme(edit rng)
    expect_right_count(scheme, widest_gap: Size(rng.below(5)))
  }
}

test "a sample's report is what trying every mistake in its codes gives" (seed: u64) {
  var rng = random.new(seed)
  for _ in 0..10 {
    scheme = model.small_scheme(edit rng)
    widest_gap = Size(rng.below(5))
    sampling = Sampling { codes: rng.between(1, 20), seed: rng.below(1000) }
    expect_right_estimate(scheme, widest_gap, sampling)
  }
}

test "both reports are right for long codes, with swaps across every gap" (seed: u64) {
  var rng = random.new(seed)
  scheme = model.long_scheme(edit rng)
  expect_right_count(scheme, widest_gap: scheme.allowed.size)
  expect_right_estimate(scheme, scheme.allowed.size, Sampling { codes: 3, seed: rng.below(1000) })
}

test "both reports are right for many symbols and states" (seed: u64) {
  var rng = random.new(seed)
  scheme = model.wide_scheme(edit rng)
  expect_right_count(scheme, widest_gap: 1)
  expect_right_estimate(scheme, 1, Sampling { codes: 10, seed: rng.below(1000) })
}

test "a limit refuses a scheme at its first position with more states, or changes nothing" (
  seed: u64,
) {
  var rng = random.new(seed)
  expect_right_limits(model.small_scheme(edit rng))
  expect_right_limits(model.long_scheme(edit rng))
  expect_right_limits(model.wide_scheme(edit rng))
}

// Tries every limit, up to one more than the scheme needs.
fn expect_right_limits(scheme: Scheme) {
  counts = scheme.state_counts()
  most = counts.max() else panic("a code has a position")
  by_default = findings(machine_of(scheme))
  for limit in 1..=most + 1 {
    max_states = StateLimit(limit)
    if counts.find_where(count => count > limit) is some(first) {
      expect machine_of(scheme, max_states) fails TooManyStates {
        max_states: limit,
        position: first,
      }
    } else {
      expect findings(machine_of(scheme, max_states)) == by_default
    }
  }
}

// Returns all that a machine's report holds, or none if no code is valid.
fn findings(machine: Machine) -> (Basis, List<Rates>, List<Miss>)? {
  report = checkdigit.count(machine) catch NoValidCodes(_) { return none }
  (report.basis, report.rates(), report.misses)
}

fn expect_right_count(scheme: Scheme, widest_gap: Size) {
  machine = machine_of(scheme)
  codes = scheme.valid_codes()
  if codes.is_empty() {
    expect checkdigit.count(machine, widest_gap) fails NoValidCodes {}
    return
  }

  report = checkdigit.count(machine, widest_gap)
  expect report.basis == :all_codes(Nat.from_u64(u64(codes.size)))
  expect_to_cover(report, scheme, codes, widest_gap, label: tally => :exact(tally))
  expect report.unasked_look_alikes.is_empty()
}

fn expect_right_estimate(scheme: Scheme, widest_gap: Size, sampling: Sampling) {
  if scheme.valid_codes().is_empty() { return }

  // The sample is drawn first, so it's the first codes that are accepted.
  var accepted = List<List<Char>>(), asked = Set<List<Char>>()
  report = checkdigit.estimate(format_of(scheme), code => {
    asked.add(code.char_list())
    is_valid = scheme.is_valid(code.char_list())
    if is_valid { accepted.push(code.char_list()) }
    is_valid
  }, widest_gap, sampling)

  expect report.basis == :sample(sampling.codes)
  codes = accepted.first_items(sampling.codes)
  expect_to_cover(report, scheme, codes, widest_gap, label: tally => :estimate(tally))
  expect report.unasked_look_alikes == scheme.unfit_look_alikes()

  // Each look-alike that was counted was either put to the validator, or is named.
  for typo in codes.flat_map(code => scheme.typos(code, widest_gap)) {
    if typo.kind is :look_alike and not asked.has(typo.typed) {
      expect report.unasked_look_alikes.has(typo.typed[typo.position])
    }
  }
}

data Trial { code: List<Char>, typo: Typo, is_missed: Bool }

// The kind, the position, and the symbols that were meant and typed there.
fn Trial.mistake(self) -> (Kind, Int, Char, Char) {
  (@typo.kind, @typo.position, @code[@typo.position], @typo.typed[@typo.position])
}

fn tally_trials(trials: [Trial], is_included: fn(Trial) -> Bool) -> Tally {
  Tally {
    caught: Nat.from_u64(u64(trials.count(trial => is_included(trial) and not trial.is_missed))),
    missed: Nat.from_u64(u64(trials.count(trial => is_included(trial) and trial.is_missed))),
  }
}

// Expects a report to say just what happens when each mistake is made in each of these codes.
fn expect_to_cover(
  report: Report,
  scheme: Scheme,
  codes: [List<Char>],
  widest_gap: Int,
  label: fn(Tally) -> Figure,
) {
  trials = codes.flat_map(code => {
    scheme.typos(code, widest_gap)
      .map(typo => { Trial { code, typo, is_missed: scheme.is_valid(typo.typed) } })
  })

  kinds = report.rates().map(rates => rates.kind)
  expect trials.all(trial => kinds.has(trial.typo.kind))
  for rates in report.rates() {
    expect report.rates_of(rates.kind) == rates
    of_kind = trials.filter(trial => trial.typo.kind == rates.kind)
    expect rates.overall == label(tally_trials(of_kind, _ => true))
    expect of_kind.all(trial => trial.typo.position < rates.by_position.size)
    for position, figure in rates.by_position {
      expect figure == label(tally_trials(of_kind, trial => trial.typo.position == position))
    }
  }

  var unlisted = Map<(Kind, Int, Char, Char), List<Trial>>()
  for trial in trials { unlisted.get_or_insert(trial.mistake(), []).push(trial) }
  unlisted.retain((_, same) => same.any(trial => trial.is_missed))
  for miss in report.misses {
    key = (miss.mistake.kind, Int(miss.mistake.position), miss.mistake.intended, miss.mistake.typed)
    same = unlisted.swap_remove(key) else panic("{miss.mistake} isn't missed, or is listed twice")
    expect miss.figure == label(tally_trials(same, _ => true))
    expect same.any(trial => {
      trial.is_missed
        and trial.code == miss.intended.char_list()
        and trial.typo.typed == miss.typed.char_list()
    })
  }

  expect unlisted.is_empty()

  // The misses are in the order of the table's columns, and then of its rows.
  expect report.misses
    .map(miss => (kinds.find(miss.mistake.kind) else panic("it was tried"), miss.mistake.position))
    .is_sorted()

  expect_one_pair_for_each_confusion(report)
  length = scheme.allowed.size
  expect_table_of_rates("{report}", report, length, places: 2)

  // This varies from one scheme to the next.
  places = trials.size % 11
  expect_table_of_rates(report.to_text(places), report, length, places)
}

// The places that a miss changes and the symbols there, whichever of its two codes was meant.
fn confusion(miss: Miss) -> List<(Int, Char, Char, Bool)> {
  (a, b) = (miss.intended.char_list(), miss.typed.char_list())
  var places = List<Int>()
  for position, symbol in a {
    if symbol != b[position] { places.push(position) }
  }

  places.map(at => (at, min(a[at], b[at]), max(a[at], b[at]), a[at] == a[places[0]]))
}

// Look-alikes are the easiest to confuse, and then the mistakes that are missed in more codes.
fn confusability(miss: Miss) -> (Bool, u64) {
  (miss.mistake.kind is :look_alike, times_missed(miss))
}

fn expect_one_pair_for_each_confusion(report: Report) {
  pairs = report.confusable_pairs()
  expect pairs.map(confusability).reversed().is_sorted()

  var unlisted = report.misses.group_by(confusion)
  for pair in pairs {
    alike = unlisted.swap_remove(confusion(pair)) else panic("{pair} repeats another pair")
    expect alike.has(pair) and alike.all(miss => confusability(miss) <= confusability(pair))
  }

  expect unlisted.is_empty()
}

fn cell(figure: Figure, places: Int) -> Text {
  label = if figure is :estimate(_) { "est. " } else { "" }
  tally = tally_of(figure)
  "{label}{model.percentage(tally.caught, tally.caught.add(tally.missed), places)}"
}

// report.tests checks how the columns are lined up, so this ignores the spaces between them.
fn expect_table_of_rates(printed: Str, report: Report, length: Int, places: Int) {
  columns = report.rates()
  var rows: List<Text> = ["position {columns.map(rates => "{rates.kind}").join(" ")}"]
  for position in 0..length {
    cells =
      columns.filter_map(rates => rates.by_position.get(position).map(rate => cell(rate, places)))
    rows.push("{position} {cells.join(" ")}")
  }

  rows.push("overall {columns.map(rates => cell(rates.overall, places)).join(" ")}")
  if not report.unasked_look_alikes.is_empty() {
    names = report.unasked_look_alikes.map(other => "{other}").join(", ")
    rows.push("Look-alikes counted as caught without asking the validator: {names}")
  }

  expect printed.lines()[0] == "Mistakes caught, {report.basis}"
  expect printed.lines()[1..].map(line => line.words().list().join(" ")) == rows
}
