// One figure for a whole report: the mean of its kinds' rates, weighted by a mix.
import big { Nat }
import ./figures { Figure, Tally }
import ./mistakes { Kind }
import ./mix { Mix }
import ./report { Miss, Report }

// The narrowest swap that has a weight and fits in the code, but that the report didn't examine.
pub data NotExamined { kind: Kind }

pub NotExamined is Shown {
  fn text(self) -> Text {
    "the {@kind} has a weight, but wasn't examined: raise widest_gap"
  }
}

// One of a mix's kinds, with a report's overall rate for it.
internal data Term { kind: Kind, weight: Int, rate: Figure }

// A kind is left out of the mean if no mistake of it can be made.
fn Term.is_left_out(self) -> Bool { @rate.tally().total().is_zero() }

// The kind that costs a score the most, and its miss that's missed in the most codes.
pub data Weakest { kind: Kind, miss: Miss }

pub type Score {
  // The mean as an exact fraction, so that it's rounded and labeled just as a rate is. It's private
  // because its two parts aren't counts of anything.
  mean: Figure,
  // One for each kind that has a weight, in the order of a report's columns.
  internal readonly terms: List<Term>,
  // This is none if nothing that the score covers was missed.
  pub readonly weakest: Weakest?,
}

// Shows the score as a rate, as in "98.80%", "est. 98.80%" or "n/a".
pub Score is Shown {
  fn text(self) -> Text { @mean.text() }
}

// A share from 0 to 1. As with a Figure, a caller has to match on the label to reach it.
pub type ScoreValue = exact(F64) | estimate(F64)

// Returns none if the score is "n/a". The number is 1 only if nothing that it covers was missed.
pub fn Score.value(self) -> ScoreValue? {
  match @mean {
    :exact(tally) => :exact(try tally.detection_rate())
    :estimate(tally) => :estimate(try tally.detection_rate())
  }
}

// Returns the kinds that have a weight, but whose rate is "n/a" or that don't fit in the code.
pub fn Score.left_out(self) -> List<Kind> {
  @terms.filter(term => term.is_left_out()).map(term => term.kind)
}

// Compares the unrounded scores. Any score is better than "n/a".
internal fn Score.is_better_than(self, other: Score) -> Bool {
  ours = @mean.tally()
  theirs = other.mean.tally()
  if theirs.total().is_zero() { return not ours.total().is_zero() }
  ours.caught.mul(theirs.total()).compare(theirs.caught.mul(ours.total())) > 0
}

internal fn score(report: Report, mix: Mix) -> Score fails NotExamined {
  // A mix has its swaps in order of width, so a failure names the narrowest.
  var terms = List<Term>()
  for (kind, weight) in mix.weights {
    terms.push(Term {
      kind,
      weight,
      rate: overall_rate(report, kind) else fail NotExamined { kind },
    })
  }

  weakest = weakest_kind(terms).map(kind => Weakest { kind, miss: commonest_miss(report, kind) })
  Score { mean: report.basis.label(weighted_mean(terms)), terms, weakest }
}

// Returns none for a swap that fits in the code and wasn't examined.
fn overall_rate(report: Report, kind: Kind) -> Figure? {
  if report.rates_of(kind) is some(rates) { return rates.overall }

  // It takes no sample to know that a swap which doesn't fit can't be made.
  if kind.span() >= report.length { :exact(Tally {}) } else { none }
}

// Returns a tally whose rate is exactly the weighted mean of those that aren't left out.
fn weighted_mean(terms: [Term]) -> Tally {
  // The weighted shares so far are `sum`'s two parts, each divided by `denominator`.
  var sum = Tally {}, denominator = Nat.from_u64(1)
  for term in terms {
    if term.is_left_out() { continue }
    tally = term.rate.tally()
    weight = Nat.from_u64(u64(term.weight))
    sum = sum.times(tally.total()).plus(tally.times(weight.mul(denominator)))
    denominator = denominator.mul(tally.total())
  }

  sum
}

// Returns the first kind whose weight times its missed share is largest, unless that's 0.
fn weakest_kind(terms: [Term]) -> Kind? {
  var weakest: Term? = none
  for term in terms {
    if term.rate.tally().missed.is_zero() { continue }
    if weakest is some(earlier) and not term.costs_more_than(earlier) { continue }
    weakest = term
  }

  weakest?.kind
}

fn Term.costs_more_than(self, other: Term) -> Bool {
  ours = @rate.tally().missed.mul(Nat.from_u64(u64(@weight)))
  theirs = other.rate.tally().missed.mul(Nat.from_u64(u64(other.weight)))
  ours.mul(other.rate.tally().total()).compare(theirs.mul(@rate.tally().total())) > 0
}

// Returns the first of a kind's misses that's missed in the most codes.
fn commonest_miss(report: Report, kind: Kind) -> Miss {
  var commonest: Miss? = none
  for miss in report.misses {
    if miss.mistake.kind != kind { continue }
    if commonest is some(earlier) and not is_commoner(miss, earlier) { continue }
    commonest = miss
  }

  commonest else panic("a report lists each mistake that it counts as missed")
}

fn is_commoner(a: Miss, b: Miss) -> Bool {
  a.figure.tally().missed.compare(b.figure.tally().missed) > 0
}
