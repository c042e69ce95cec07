// A plain version of scores and rankings, which shares no code with the package's. It starts from a
// report's rates and misses, which against_model.tests checks.
import big { Nat }
import checkdigit {
  Figure, Kind, Miss, Mix, Rank, RankingError, Report, Sampling, ScoreValue, Standing, Tally,
}
import random
import ./model
import ./schemes { machine_of }
import ./tallies { tally_of, times_missed }

const columns: List<Kind> = [
  :substitution,
  :look_alike,
  :neighbor_swap,
  :gap_swap(1),
  :gap_swap(2),
  :gap_swap(3),
  :doubled,
]

data Candidate { name: Text, report: Report, length: Int }

test "a ranking is what the plain version gives" (seed: u64) {
  var rng = random.new(seed)
  candidates = random_candidates(edit rng)
  for _ in 0..10 {
    var weights = Map<Kind, Int>()
    for kind in rng.sample(columns, Size(rng.between(1, 7))) {
      weights[kind] = [0, 1, 1, 2, 7905, Int.max_value()][rng.below(6)]
    }

    if weights.any((_, weight) => weight > 0) {
      expect_right_ranking(candidates, weights, places: rng.below(11))
    }
  }
}

// There may be more than 20, which std sorts in another way. Some repeat a report, so that they
// tie.
fn random_candidates(edit rng: random.Rng) -> List<Candidate> {
  size = rng.between(1, if rng.chance(0.2) { 30 } else { 6 })
  (may_sample, may_lack_gaps) = (rng.chance(0.5), rng.chance(0.3))
  var candidates = List<Candidate>()
  while candidates.size < size {
    name = "scheme-{size - candidates.size}"
    if rng.chance(0.2) and rng.choice(candidates) is some(earlier) {
      candidates.push(Candidate { ..earlier, name })
      continue
    }

    scheme = model.small_scheme(edit rng)
    if scheme.valid_codes().is_empty() { continue }
    machine = machine_of(scheme)
    widest_gap = Size(if may_lack_gaps { rng.below(4) } else { 3 })
    report = if may_sample and rng.chance(0.3) {
      sampling = Sampling { codes: rng.between(1, 5) }
      checkdigit.estimate(machine.format, code => machine.is_valid(code), widest_gap, sampling)
    } else {
      checkdigit.count(machine, widest_gap)
    }

    candidates.push(Candidate { name, report, length: scheme.allowed.size })
  }

  candidates
}

fn expect_right_ranking(candidates: [Candidate], weights: Map<Kind, Int>, places: Int) {
  mix = Mix.new(weights.map((kind, weight) => (kind, weight)))
  reports = candidates.map(candidate => (candidate.name, candidate.report))
  weighted = columns.filter(kind => (weights.get(kind) else 0) > 0)
  for candidate in candidates {
    if weighted.first_where(kind => candidate.lacks(kind)) is some(lacking) {
      expect checkdigit.rank(reports, mix) fails RankingError.not_examined(candidate.name, lacking)
      return
    }
  }

  ranking = checkdigit.rank(reports, mix)
  expect ranking.standings.size == candidates.size

  is_estimate = candidates.any(candidate => candidate.report.basis is :sample(_))
  expect "{ranking}" == ranking.to_text(places: 2)
  lines = ranking.to_text(places).lines()
  expect lines[0].starts_with(if is_estimate { "Ranks are estimated" } else { "Ranks are exact" })

  means = candidates.map(candidate => mean(candidate.report, weights))
  for at, candidate in candidates {
    better = means.count(other => is_above(other, means[at]))
    tied_before = means[..at].count(other => {
      not is_above(other, means[at]) and not is_above(means[at], other)
    })

    standing = ranking.standings[better + tied_before]
    rank: Rank = if is_estimate { :estimate(better + 1) } else { :exact(better + 1) }
    expect standing.name == candidate.name and standing.rank == rank
    expect standing.report.rates() == candidate.report.rates()
    expect_right_score(standing, candidate.report, weights, places)

    cells = weighted.map(
      kind => candidate.report.rates_of(kind).map(rates => rates.overall.to_text(places)) else "n/a"
    )
    weakest = standing.score.weakest.map(found => "{found.kind}") else "none"
    expect lines[2 + better + tied_before].words().list().join(" ")
      == "{rank} {candidate.name} {standing.score.to_text(places)} {cells.join(" ")} {weakest}"
  }
}

fn Candidate.lacks(self, kind: Kind) -> Bool {
  kind is :gap_swap(gap) and gap + 2 <= @length and @report.rates_of(kind) is none
}

fn expect_right_score(standing: Standing, report: Report, weights: Map<Kind, Int>, places: Int) {
  score = standing.score
  label = if report.basis is :sample(_) { "est. " } else { "" }
  parts = covered(report, weights)
  expect score.left_out() == columns.filter(kind => {
    (weights.get(kind) else 0) > 0 and not parts.any(part => part.kind == kind)
  })

  if mean(report, weights) is some(exact) {
    expect "{score}" == "{label}{model.percentage(exact.top, exact.bottom, places: 2)}"
    expect score.to_text(places) == "{label}{model.percentage(exact.top, exact.bottom, places)}"
    value = score.value() else panic("it has a score")
    expect (value is :estimate(_)) == (report.basis is :sample(_))
    expect (share(value) - F64(exact.times(1 << 50).floor()) / F64(1 << 50)).abs() < 1e-15
    expect (share(value) == 1.0) == parts.all(part => part.tally.missed.is_zero())
  } else {
    expect "{score}" == "{label}n/a" and score.value() is none
    expect score.to_text(places) == "{label}n/a"
  }

  weakest = parts.first_where(part => {
    not part.tally.missed.is_zero() and not parts.any(other => is_above(other.loss(), part.loss()))
  })

  expect score.weakest?.kind == weakest?.kind
  misses: List<Miss> = report.misses.filter(miss => miss.mistake.kind == weakest?.kind)
  expect score.weakest?.miss
    == misses.first_where(miss => misses.all(other => times_missed(other) <= times_missed(miss)))
}

// A kind that a score covers.
data Part { kind: Kind, weight: Int, tally: Tally }

fn covered(report: Report, weights: Map<Kind, Int>) -> List<Part> {
  report.rates()
    .filter(rates => not "{rates.overall}".ends_with("n/a"))
    .map(rates => Part {
      kind: rates.kind,
      weight: weights.get(rates.kind) else 0,
      tally: tally_of(rates.overall),
    })
    .filter(part => part.weight > 0)
}

fn Part.loss(self) -> Fraction {
  Fraction { top: @tally.missed, bottom: @tally.total() }.times(@weight)
}

fn mean(report: Report, weights: Map<Kind, Int>) -> Fraction? {
  var sum = Fraction { top: Nat.zero(), bottom: nat(1) }, total_weight = Nat.zero()
  for part in covered(report, weights) {
    sum = sum.plus(
      Fraction { top: part.tally.caught, bottom: part.tally.total() }.times(part.weight)
    )
    total_weight = total_weight.add(nat(part.weight))
  }

  if total_weight.is_zero() {
    none
  } else {
    Fraction { ..sum, bottom: sum.bottom.mul(total_weight) }
  }
}

data Fraction { top: Nat, bottom: Nat }

fn Fraction.times(self, factor: Int) -> Fraction { Fraction { ..self, top: @top.mul(nat(factor)) } }

fn Fraction.plus(self, other: Fraction) -> Fraction {
  Fraction {
    top: @top.mul(other.bottom).add(other.top.mul(@bottom)),
    bottom: @bottom.mul(other.bottom),
  }
}

fn Fraction.floor(self) -> u64 {
  @top.div_rem(@bottom)?.quotient.to_u64() else panic("it's small")
}

fn is_above(a: Fraction?, b: Fraction?) -> Bool {
  first = a else return false
  second = b else return true
  first.top.mul(second.bottom).compare(second.top.mul(first.bottom)) > 0
}

fn nat(number: Int) -> Nat { Nat.from_u64(u64(number)) }

fn share(value: ScoreValue) -> F64 {
  match value {
    :exact(number) | :estimate(number) => number
  }
}
