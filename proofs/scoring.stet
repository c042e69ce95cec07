// Why scores can be put in order, and why a score shows each miss that it covers.
part of scoring

pub proof fn scores_are_ordered(a: Score, b: Score, c: Score) {
  claim not (a.beats(b) and b.beats(a))
  claim if a.beats(c) { a.beats(b) or b.beats(c) }
}

pub proof fn miss_lowers_score(score: Score, report: Report, mix: Mix, miss: Miss, weight: Int) {
  require score.is_of(report, mix)
  require report.misses.has(miss), mix.weights.has((miss.mistake.kind, weight))
  claim score.is_under_100()

  at = mix.weights.find((miss.mistake.kind, weight)) else return
  miss_is_in_overall(report, miss, score.terms[at].rate)
}
