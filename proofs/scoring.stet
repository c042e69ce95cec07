// Why fractions can be put in order, and why a score shows each miss that it covers.
part of scoring

// If `a` exceeds `c`, then any fraction is less than `a` or more than `c`.
proof fn fractions_are_ordered(a: Fraction, b: Fraction, c: Fraction) {
  require a.bottom > 0, b.bottom > 0, c.bottom > 0
  claim if a.exceeds(c) { a.exceeds(b) or b.exceeds(c) }

  if not a.exceeds(b) and not b.exceeds(c) {
    mul_monotonic(a.top * b.bottom, b.top * a.bottom, c.bottom)
    mul_monotonic(b.top * c.bottom, c.top * b.bottom, a.bottom)
    prove a.top * c.bottom * b.bottom <= c.top * a.bottom * b.bottom
  }
}

pub proof fn scores_are_ordered(a: Score, b: Score, c: Score) {
  claim not (a.beats(b) and b.beats(a))
  claim if a.beats(c) { a.beats(b) or b.beats(c) }

  if a.unrounded().bottom > 0 and b.unrounded().bottom > 0 and c.unrounded().bottom > 0 {
    fractions_are_ordered(a.unrounded(), b.unrounded(), c.unrounded())
  }
}

pub proof fn miss_lowers_score(score: Score, report: Report, mix: Mix, miss: Miss, weight: Int) {
  require score.is_of(report, mix)
  require report.misses.has(miss), mix.weights.has((miss.mistake.kind, weight))
  claim score.is_under_100()

  at = mix.weights.find((miss.mistake.kind, weight)) else return
  miss_is_in_overall(report, miss, score.terms[at].rate)
  prove score.terms[at].rate.missed() > 0
}
