// One figure for a whole report: the mean of its kinds' rates, weighted by a mix.
import big { Nat }
import ./figures { BadPlaces, Figure, Places, Tally, checked_places, shows_under_100 }
import ./mistakes { Kind }
import ./mix { Mix }
import ./report { Miss, Report, miss_is_in_overall }

part proofs/scoring

// The narrowest swap that has a weight and fits in the code, but that the report didn't examine.
pub data NotExamined { kind: Kind }

pub NotExamined is Shown {
  fn text(self) -> Text {
    "the {@kind} has a weight, but wasn't examined: raise widest_gap"
  }
}

// One of a mix's kinds, with a report's overall rate for it.
internal data Term { kind: Kind, weight: Int, rate: Figure }

// A kind is left out of the mean if no mistake of it can be made.
fn Term.is_left_out(self) -> Bool { @rate.tally().total().is_zero() }

// The kind that costs a score the most, and its miss that's missed in the most codes.
pub data Weakest { kind: Kind, miss: Miss }

pub type Score {
  // The mean as an exact fraction, so that it's rounded and labeled just as a rate is. It's private
  // because its two parts aren't counts of anything.
  mean: Figure,
  // One for each kind that has a weight, in the order of a report's columns.
  internal readonly terms: List<Term>,
  // This is none if nothing that the score covers was missed.
  pub readonly weakest: Weakest?,
}
  claim @unrounded() == mean_of(@terms)
  claim every term in @terms { term.weight > 0 }

// Shows the score as a rate, as in "98.80%", "est. 98.80%" or "n/a".
pub Score is Shown {
  fn text(self) -> Text {
    claim if @is_estimate() { result.starts_with("est. ") }
    claim if @is_under_100() { shows_under_100(result, 2) }
    claim @mean.is_written_as(result, 2)

    @mean.text()
  }
}

// Shows the score with 0 to 10 decimal places, as in "99%" or "est. 98.804%".
pub fn Score.to_text(self, places: Int) -> Text fails BadPlaces {
  claim succeeds == (0 <= places <= 10)
  claim if succeeds { result == @printed(Places(places)) }

  @printed(checked_places(places))
}

internal fn Score.printed(self, places: Places) -> Text {
  claim @mean.is_written_as(result, places)
  claim result.starts_with("est. ") == @is_estimate()
  claim if @is_under_100() { shows_under_100(result, places) }

  @mean.printed(places)
}

// A share from 0 to 1. As with a Figure, a caller has to match on the label to reach it.
pub type ScoreValue = exact(F64) | estimate(F64)

// Returns none if the score is "n/a". The number is 1 only if nothing that it covers was missed.
pub fn Score.value(self) -> ScoreValue? {
  claim if result is some(value) { (value is :estimate(_)) == @is_estimate() }
  claim if @is_under_100() { result != :exact(1.0) and result != :estimate(1.0) }

  match @mean {
    :exact(tally) => :exact(try tally.detection_rate())
    :estimate(tally) => :estimate(try tally.detection_rate())
  }
}

// Returns the kinds that have a weight, but whose rate is "n/a" or that don't fit in the code.
pub fn Score.left_out(self) -> List<Kind> {
  @terms.filter(term => term.is_left_out()).map(term => term.kind)
}

// Compares the unrounded scores. Any score is better than "n/a".
internal fn Score.is_better_than(self, other: Score) -> Bool {
  claim result == @beats(other)

  ours = @mean.tally()
  theirs = other.mean.tally()
  if theirs.total().is_zero() { return not ours.total().is_zero() }
  ours.caught.mul(theirs.total()).compare(theirs.caught.mul(ours.total())) > 0
}

internal fn score(report: Report, mix: Mix) -> Score fails NotExamined {
  claim fails == any (kind, _) in mix.weights { lacks(report, kind) }
  claim if fails NotExamined { kind } { is_narrowest_lacking(kind, report, mix) }
  claim if succeeds { result.is_of(report, mix) }

  // A mix has its swaps in order of width, so a failure names the narrowest.
  var terms = List<Term>()
  for (kind, weight) in mix.weights {
    terms.push(Term {
      kind,
      weight,
      rate: overall_rate(report, kind) else fail NotExamined { kind },
    })
  }

  weakest = weakest_kind(terms).map(kind => Weakest { kind, miss: commonest_miss(report, kind) })
  Score { mean: report.basis.label(weighted_mean(terms)), terms, weakest }
}

// Returns none for a swap that fits in the code and wasn't examined.
fn overall_rate(report: Report, kind: Kind) -> Figure? {
  claim (result is none) == lacks(report, kind)
  claim if result is some(rate) { is_rate_of(rate, report, kind) }

  if report.rates_of(kind) is some(rates) { return rates.overall }

  // It takes no sample to know that a swap which doesn't fit can't be made.
  if kind.span() >= report.length { :exact(Tally {}) } else { none }
}

// Returns a tally whose rate is exactly the weighted mean of those that aren't left out.
fn weighted_mean(terms: [Term]) -> Tally {
  proved require every term in terms { term.weight > 0 }
  claim result.caught.value() == mean_of(terms).top
  claim result.caught.value() + result.missed.value() == mean_of(terms).bottom
  claim (result.missed.value() > 0) == any term in terms { term.rate.missed() > 0 }

  // The weighted shares so far are `sum`'s two parts, each divided by `denominator`.
  var sum = Tally {}, denominator = Nat.from_u64(1)
  for done, term in terms {
    invariant sum.caught.value() == weighted_sum(terms[..done]).top
    invariant denominator.value() == weighted_sum(terms[..done]).bottom and denominator.value() > 0
    invariant sum.caught.value() + sum.missed.value()
      == denominator.value() * covered_weight(terms[..done])
    invariant (sum.missed.value() > 0) == any each in terms[..done] { each.rate.missed() > 0 }

    if term.is_left_out() { continue }
    tally = term.rate.tally()
    weight = Nat.from_u64(u64(term.weight))
    sum = sum.times(tally.total()).plus(tally.times(weight.mul(denominator)))
    denominator = denominator.mul(tally.total())
  }

  sum
}

// Returns the first kind whose weight times its missed share is largest, unless that's 0.
fn weakest_kind(terms: [Term]) -> Kind? {
  proved require every term in terms { term.weight > 0 }
  claim (result is none) == every term in terms { term.rate.missed() == 0 }
  claim if result is some(kind) { is_weakest(kind, terms) }

  var weakest: Int? = none
  for at, term in terms {
    invariant if weakest is some(found) {
      is_first_largest_loss(found, terms[..at])
    } else {
      every each in terms[..at] { each.rate.missed() == 0 }
    }

    if term.rate.tally().missed.is_zero() { continue }
    if weakest is some(found) and not term.costs_more_than(terms[found]) { continue }
    weakest = at
  }

  terms[try weakest].kind
}

fn Term.costs_more_than(self, other: Term) -> Bool {
  claim result == @loss().exceeds(other.loss())

  ours = @rate.tally().missed.mul(Nat.from_u64(u64(@weight)))
  theirs = other.rate.tally().missed.mul(Nat.from_u64(u64(other.weight)))
  ours.mul(other.rate.tally().total()).compare(theirs.mul(@rate.tally().total())) > 0
}

// Returns the first of a kind's misses that's missed in the most codes.
fn commonest_miss(report: Report, kind: Kind) -> Miss {
  claim is_commonest(result, kind, report.misses)

  var commonest: Int? = none
  for at, miss in report.misses {
    invariant if commonest is some(found) {
      is_first_commonest(found, kind, report.misses[..at])
    } else {
      every each in report.misses[..at] { each.mistake.kind != kind }
    }

    if miss.mistake.kind != kind { continue }
    if commonest is some(found) and not miss.is_commoner_than(report.misses[found]) { continue }
    commonest = at
  }

  report.misses[commonest else panic("a report lists each mistake that it counts as missed")]
}

// The claims are written in terms of these definitions.

spec data Fraction { top: Int, bottom: Int }

spec fn Fraction.plus(self, other: Fraction) -> Fraction {
  Fraction { top: @top * other.bottom + other.top * @bottom, bottom: @bottom * other.bottom }
}

// This is only meaningful if both bottoms are above 0.
spec fn Fraction.exceeds(self, other: Fraction) -> Bool {
  @top * other.bottom > other.top * @bottom
}

// Adds up each weight times its rate, except where the rate is "n/a".
spec fn weighted_sum(terms: [Term]) -> Fraction {
  last = terms.last() else return Fraction { top: 0, bottom: 1 }
  rest = weighted_sum(terms[..terms.size - 1])
  if last.rate.made() == 0 { return rest }
  rest.plus(Fraction { top: last.weight * last.rate.caught(), bottom: last.rate.made() })
}

spec fn covered_weight(terms: [Term]) -> Int {
  terms.sum(term => if term.rate.made() == 0 { 0 } else { term.weight })
}

spec fn mean_of(terms: [Term]) -> Fraction {
  sum = weighted_sum(terms)
  Fraction { top: sum.top, bottom: sum.bottom * covered_weight(terms) }
}

// Its bottom is 0 if the score is "n/a".
spec fn Score.unrounded(self) -> Fraction { Fraction { top: @mean.caught(), bottom: @mean.made() } }

// Whether this score is higher than another, however slightly, or only the other is "n/a".
pub spec fn Score.beats(self, other: Score) -> Bool {
  opaque

  @unrounded().bottom > 0
    and (other.unrounded().bottom == 0 or @unrounded().exceeds(other.unrounded()))
}

pub spec fn Score.is_estimate(self) -> Bool { @mean is :estimate(_) }

pub spec fn Score.is_under_100(self) -> Bool { @unrounded().top < @unrounded().bottom }

// Whether this is the score that a mix gives a report.
pub spec fn Score.is_of(self, report: Report, mix: Mix) -> Bool {
  @is_estimate() == (report.basis is :sample(_))
    and are_terms_of(@terms, report, mix.weights)
    and @is_under_100() == (any term in @terms { term.rate.missed() > 0 })
    and @is_under_100() == (@weakest is not none)
    and if @weakest is some(weakest) {
      is_weakest(weakest.kind, @terms) and is_commonest(weakest.miss, weakest.kind, report.misses)
    } else {
      true
    }
}

spec fn are_terms_of(terms: [Term], report: Report, weights: [(Kind, Int)]) -> Bool {
  terms.size == weights.size and every at, term in terms {
    term.kind == weights[at].0
      and term.weight == weights[at].1
      and is_rate_of(term.rate, report, term.kind)
  }
}

// A kind that wasn't examined has to be too wide for the code, and then its rate is "n/a".
spec fn is_rate_of(rate: Figure, report: Report, kind: Kind) -> Bool {
  if report.examines(kind) { return report.has_overall(kind, rate) }
  not lacks(report, kind) and rate is :exact(_) and rate.made() == 0
}

// Whether a kind fits in the report's codes, and wasn't examined.
pub spec fn lacks(report: Report, kind: Kind) -> Bool {
  kind.span() < report.length and not report.examines(kind)
}

pub spec fn is_narrowest_lacking(kind: Kind, report: Report, mix: Mix) -> Bool {
  lacks(report, kind)
    and (any (each, _) in mix.weights { each == kind })
    and every (other, _) in mix.weights {
      if lacks(report, other) { kind.column_order() <= other.column_order() }
    }
}

// A kind's weight times its missed share.
spec fn Term.loss(self) -> Fraction {
  Fraction { top: @weight * @rate.missed(), bottom: @rate.made() }
}

// Whether no kind loses more than this one does, and each earlier one that has a miss loses less.
spec fn is_weakest(kind: Kind, terms: [Term]) -> Bool {
  any at, weakest in terms { weakest.kind == kind and is_first_largest_loss(at, terms) }
}

spec fn is_first_largest_loss(at: Int, terms: [Term]) -> Bool {
  0 <= at < terms.size and terms[at].rate.missed() > 0 and every other, term in terms {
    if term.rate.missed() > 0 {
      not term.loss().exceeds(terms[at].loss())
        and (other >= at or terms[at].loss().exceeds(term.loss()))
    }
  }
}

// Whether no miss of this kind is missed in more codes, and each earlier one is missed in fewer.
spec fn is_commonest(miss: Miss, kind: Kind, misses: [Miss]) -> Bool {
  any at, each in misses { each == miss and is_first_commonest(at, kind, misses) }
}

spec fn is_first_commonest(at: Int, kind: Kind, misses: [Miss]) -> Bool {
  0 <= at < misses.size and misses[at].mistake.kind == kind and every other, miss in misses {
    if miss.mistake.kind == kind {
      miss.figure.missed() <= misses[at].figure.missed()
        and (other >= at or miss.figure.missed() < misses[at].figure.missed())
    }
  }
}
