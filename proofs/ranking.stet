// Why the ranks follow the scores, once those are in order.
part of ranking

spec fn Standing.holds(self, entry: Entry) -> Bool {
  @name == entry.name and identical(@score, entry.score) and identical(@report, entry.report)
}

// Comparing a score with the last of some standings says how it compares with them all.
proof fn next_is_ranked(standings: [Standing], next: Score) {
  require are_ranked(standings)
  require if standings.last() is some(last) { not next.beats(last.score) }

  spec last = standings.last()?.score else next
  claim every earlier in standings {
    not next.beats(earlier.score)
      and earlier.score.beats(next) == (last.beats(next) or earlier.score.beats(last))
  } by {
    // The order of scores is transitive, and so are their ties.
    scores_are_ordered(next, last, earlier.score)
    scores_are_ordered(earlier.score, last, next)
    scores_are_ordered(last, earlier.score, next)
    scores_are_ordered(earlier.score, next, last)
  }
}
