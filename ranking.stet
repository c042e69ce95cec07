// Puts schemes in order of their scores.
import unicode
import ./figures { BadPlaces, Places, checked_places, shows_under_100, usual_places }
import ./mistakes { Kind }
import ./mix { Mix }
import ./report { Report }
import ./scoring { NotExamined, Score, scores_are_ordered }

part proofs/ranking

pub type RankingError =
  | no_reports
  | repeated_name(Text)
  | not_examined(Text, Kind)  // The first report that can't be scored, and the swap that it lacks.

pub RankingError is Shown {
  fn text(self) -> Text {
    match self {
      :no_reports => "a ranking needs at least one report"
      :repeated_name(name) => "two reports are named {name}"
      :not_examined(name, kind) => "{name} can't be scored, since {NotExamined { kind }}"
    }
  }
}

// A place in a ranking, from 1. One sampled report makes them all estimates, since its true score
// could be on either side of any other.
pub type Rank = exact(Int) | estimate(Int)

pub Rank is Shown {
  fn text(self) -> Text {
    claim if self is :estimate(_) { result.starts_with("est. ") }

    match self {
      :exact(place) => "{place}"
      :estimate(place) => "est. {place}"
    }
  }
}

pub data Standing { name: Text, rank: Rank, score: Score, report: Report }

pub type Ranking {
  pub readonly mix: Mix,
  // The best is first. Equal scores share a rank, and are in the order in which they were given.
  pub readonly standings: List<Standing>,
}
  claim are_ranked(@standings)

  // One scheme ranks above another exactly when its score is higher.
  claim every a in @standings {
    every b in @standings { (a.rank.place() < b.rank.place()) == a.score.beats(b.score) }
  }

// Shows a table with a row for each scheme, and a column for each kind that has a weight.
pub Ranking is Shown {
  fn text(self) -> Text { @printed(usual_places) }
}

// Shows the table with 0 to 10 decimal places in each percentage.
pub fn Ranking.to_text(self, places: Int) -> Text fails BadPlaces {
  claim succeeds == (0 <= places <= 10)

  @printed(checked_places(places))
}

fn Ranking.printed(self, places: Places) -> Text {
  label = if @standings.any(standing => standing.rank is :estimate(_)) {
    "estimated"
  } else {
    "exact"
  }

  kinds = @mix.weights.map(((kind, _)) => "{kind}")
  var rows: List<List<Text>> = [["rank", "name", "score"] + kinds + ["weakest kind"]]
  for standing in @standings { rows.push(standing.cells(places)) }

  // The name and the weakest kind are words, and the rest are figures.
  var alignments = List.filled(rows[0].size, unicode.Align.right)
  alignments[1] = :left
  alignments[alignments.size - 1] = :left
  "Ranks are {label}, for the mix ({@mix})\n{unicode.format_table(rows, alignments).trim_end()}"
}

fn Standing.cells(self, places: Places) -> List<Text> {
  claim result.size == @score.terms.size + 4
  claim if @rank is :estimate(_) { result[0].starts_with("est. ") }
  claim if @score.is_estimate() { result[2].starts_with("est. ") }
  claim if @score.is_under_100() { shows_under_100(result[2], places) }
  claim every at, term in @score.terms {
    (term.rate is :exact(_) or result[at + 3].starts_with("est. "))
      and (term.rate.missed() == 0 or shows_under_100(result[at + 3], places))
  }

  // The places reach every percentage, and no other cell.
  claim result[0] == @rank.text() and result[1] == @name and result[2] == @score.printed(places)
  claim every at, term in @score.terms { result[at + 3] == term.rate.printed(places) }
  claim result.last() == if @score.weakest is some(weakest) { weakest.kind.text() } else { "none" }

  var cells: List<Text> = [@rank.text(), @name, @score.printed(places)]
  for term in @score.terms { cells.push(term.rate.printed(places)) }
  cells.push(if @score.weakest is some(weakest) { "{weakest.kind}" } else { "none" })
  cells
}

data Entry { name: Text, score: Score, report: Report }

internal fn rank(take reports: List<(Text, Report)>, mix: Mix) -> Ranking fails RankingError {
  claim succeeds == can_be_ranked(reports, mix)
  claim if fails RankingError.not_examined(name, kind) {
    is_first_lacking(name, kind, reports, mix)
  }

  claim if succeeds { result.is_of(reports, mix) }

  if reports.is_empty() { fail :no_reports }
  if repeated_name(reports) is some(name) { fail :repeated_name(name) }

  var entries = score_each(reports, mix)
  spec given = entries
  entries.sort_with((a, b) => a.score.is_better_than(b.score))
  proof permutation_map(entries, given, entry => (entry.name, entry.report))
  prove every entry in entries { entry.score.is_of(entry.report, mix) }
  prove (any entry in entries { entry.report.basis is :sample(_) })
    == any (_, report) in old reports { report.basis is :sample(_) }

  spec sorted = entries
  standings = with_ranks(entries)
  prove identical(
    standings.map(standing => (standing.name, standing.report)),
    sorted.map(entry => (entry.name, entry.report)),
  )

  Ranking { mix, standings }
}

fn repeated_name(reports: [(Text, Report)]) -> Text? {
  claim (result is none) == reports.all_distinct(pair => pair.0)

  var names = Set<Text>()
  for done, (name, _) in reports {
    invariant every each: Text {
      names.has(each) == any at in 0..done { reports[at].0 == each }
    }

    if names.has(name) { return name }
    names.add(name)
  }

  none
}

fn score_each(take reports: List<(Text, Report)>, mix: Mix) -> List<Entry> fails RankingError {
  claim succeeds == every (_, report) in reports { can_be_scored(report, mix) }
  claim if fails RankingError.not_examined(name, kind) {
    is_first_lacking(name, kind, reports, mix)
  }

  claim if succeeds {
    identical(result.map(entry => (entry.name, entry.report)), reports)
      and every entry in result { entry.score.is_of(entry.report, mix) }
  }

  var entries = List<Entry>()
  for done, (name, report) in take reports {
    invariant entries.size == done and every at, entry in entries {
      identical((entry.name, entry.report), (old reports)[at])
        and entry.score.is_of(entry.report, mix)
        and can_be_scored(entry.report, mix)
    }

    score = scoring.score(report, mix) catch e { fail :not_examined(name, e.kind) }
    entries.push(Entry { name, score, report })
  }

  entries
}

// Numbers entries that are already best first.
fn with_ranks(take entries: List<Entry>) -> List<Standing> {
  claim are_ranked(result)
  claim every a in result {
    every b in result { (a.rank.place() < b.rank.place()) == a.score.beats(b.score) }
  }

  claim result.size == entries.size and every at, standing in result {
    standing.holds(entries[at])
      and (standing.rank is :estimate(_))
        == any entry in entries { entry.report.basis is :sample(_) }
  }

  is_estimate = entries.any(entry => entry.report.basis is :sample(_))
  var standings = List<Standing>(), place = 1
  for at, entry in take entries {
    invariant standings.size == at and every each, standing in standings {
      standing.holds((old entries)[each]) and (standing.rank is :estimate(_)) == is_estimate
    }

    invariant place == if at == 0 { 1 } else { standings[at - 1].rank.place() }

    // The standings so far are a ranking of their own.
    invariant are_ranked(standings)

    Entry { name, score, report } = take entry
    if standings.last() is some(above) {
      // The prover can't follow a sort that multiplies big numbers, so the order is checked here.
      if score.is_better_than(above.score) { panic("the entries are sorted") }
      if above.score.is_better_than(score) { place = at + 1 }
    }

    rank: Rank = if is_estimate { :estimate(place) } else { :exact(place) }
    proof next_is_ranked(standings, score)
    standings.push(Standing { name, rank, score, report })
  }

  standings
}

// The claims are written in terms of these definitions.

pub spec fn Rank.place(self) -> Int {
  match self {
    :exact(place) | :estimate(place) => place
  }
}

// Whether these are best first, and each one's rank is the position of the first that ties with it.
spec fn are_ranked(standings: [Standing]) -> Bool {
  every at, standing in standings {
    1 <= standing.rank.place() <= at + 1 and every other, above in standings[..at] {
      not standing.score.beats(above.score)
        and above.score.beats(standing.score) == (other + 1 < standing.rank.place())
    }
  }
}

// Whether this ranks just these reports, with the scores that the mix gives them.
pub spec fn Ranking.is_of(self, reports: [(Text, Report)], mix: Mix) -> Bool {
  @mix == mix
    and is_permutation(@standings.map(standing => (standing.name, standing.report)), reports)
    and every standing in @standings {
      standing.score.is_of(standing.report, mix)
        and (standing.rank is :estimate(_))
          == any (_, report) in reports { report.basis is :sample(_) }
    }
}

spec fn can_be_scored(report: Report, mix: Mix) -> Bool {
  every (kind, _) in mix.weights { not scoring.lacks(report, kind) }
}

pub spec fn can_be_ranked(reports: [(Text, Report)], mix: Mix) -> Bool {
  reports.size > 0
    and reports.all_distinct(pair => pair.0)
    and every (_, report) in reports { can_be_scored(report, mix) }
}

pub spec fn is_first_lacking(name: Str, kind: Kind, reports: [(Text, Report)], mix: Mix) -> Bool {
  any at in 0..reports.size {
    reports[at].0 == name
      and scoring.is_narrowest_lacking(kind, reports[at].1, mix)
      and every (_, earlier) in reports[..at] { can_be_scored(earlier, mix) }
  }
}
