// Why the ranks follow the scores, once those are in order.
part of ranking

spec fn Standing.holds(self, entry: Entry) -> Bool {
  @name == entry.name and identical(@score, entry.score) and identical(@report, entry.report)
}

// Comparing a score with the last of some standings says how it compares with them all.
proof fn next_is_ranked(standings: [Standing], next: Score) {
  require are_ranked(standings)
  require if standings.last() is some(last) { not next.beats(last.score) }

  spec last = standings.last()?.score else next
  claim every earlier in standings {
    not next.beats(earlier.score)
      and earlier.score.beats(next) == (last.beats(next) or earlier.score.beats(last))
  } by {
    scores_are_ordered(next, last, earlier.score)
    scores_are_ordered(earlier.score, last, next)
    scores_are_ordered(last, earlier.score, next)
    scores_are_ordered(earlier.score, next, last)
  }
}

proof fn higher_score_ranks_higher(standings: [Standing]) {
  require are_ranked(standings)
  claim every i, a in standings {
    every j, b in standings { (a.rank.place() < b.rank.place()) == a.score.beats(b.score) }
  } by {
    ranks_follow_scores(standings, i, j)
  }
}

proof fn ranks_follow_scores(standings: [Standing], i: Int, j: Int) {
  require are_ranked(standings), 0 <= i < standings.size, 0 <= j < standings.size

  spec a = standings[i]
  spec b = standings[j]
  claim (a.rank.place() < b.rank.place()) == a.score.beats(b.score)

  // This is the first that ties with `a`.
  first = standings[a.rank.place() - 1].score
  beats_just_those_ranked_below(standings, i, j)
  beats_just_those_ranked_below(standings, a.rank.place() - 1, j)
  beats_just_those_ranked_below(standings, a.rank.place() - 1, i)
  beats_just_those_ranked_below(standings, i, a.rank.place() - 1)
  scores_are_ordered(first, a.score, b.score)
}

proof fn beats_just_those_ranked_below(standings: [Standing], i: Int, j: Int) {
  require are_ranked(standings), 0 <= i < standings.size, 0 <= j < standings.size
  claim standings[i].score.beats(standings[j].score) == (i + 1 < standings[j].rank.place())

  scores_are_ordered(standings[i].score, standings[j].score, standings[j].score)
}
