// Puts schemes in order of their scores.
import unicode
import ./mistakes { Kind }
import ./mix { Mix }
import ./report { Report }
import ./scoring { NotExamined, Score }

pub type RankingError =
  | no_reports
  | repeated_name(Text)
  | not_examined(Text, Kind)  // The first report that can't be scored, and the swap that it lacks.

pub RankingError is Shown {
  fn text(self) -> Text {
    match self {
      :no_reports => "a ranking needs at least one report"
      :repeated_name(name) => "two reports are named {name}"
      :not_examined(name, kind) => "{name} can't be scored, since {NotExamined { kind }}"
    }
  }
}

// A place in a ranking, from 1. One sampled report makes them all estimates, since its true score
// could be on either side of any other.
pub type Rank = exact(Int) | estimate(Int)

pub Rank is Shown {
  fn text(self) -> Text {
    match self {
      :exact(place) => "{place}"
      :estimate(place) => "est. {place}"
    }
  }
}

pub data Standing { name: Text, rank: Rank, score: Score, report: Report }

pub type Ranking {
  pub readonly mix: Mix,
  // The best is first. Equal scores share a rank, and are in the order in which they were given.
  pub readonly standings: List<Standing>,
}

// Shows a table with a row for each scheme, and a column for each kind that has a weight.
pub Ranking is Shown {
  fn text(self) -> Text {
    label = if @standings.any(standing => standing.rank is :estimate(_)) {
      "estimated"
    } else {
      "exact"
    }

    kinds = @mix.weights.map(((kind, _)) => "{kind}")
    var rows: List<List<Text>> = [["rank", "name", "score"] + kinds + ["weakest kind"]]
    for standing in @standings { rows.push(standing.cells()) }

    // The name and the weakest kind are words, and the rest are figures.
    var alignments = List.filled(rows[0].size, unicode.Align.right)
    alignments[1] = :left
    alignments[alignments.size - 1] = :left
    "Ranks are {label}, for the mix ({@mix})\n{unicode.format_table(rows, alignments).trim_end()}"
  }
}

fn Standing.cells(self) -> List<Text> {
  var cells: List<Text> = [@rank.text(), @name, @score.text()]
  for term in @score.terms { cells.push(term.rate.text()) }
  cells.push(if @score.weakest is some(weakest) { "{weakest.kind}" } else { "none" })
  cells
}

data Entry { name: Text, score: Score, report: Report }

internal fn rank(take reports: List<(Text, Report)>, mix: Mix) -> Ranking fails RankingError {
  if reports.is_empty() { fail :no_reports }
  if repeated_name(reports) is some(name) { fail :repeated_name(name) }

  var entries = score_each(reports, mix)
  entries.sort_with((a, b) => a.score.is_better_than(b.score))
  Ranking { mix, standings: with_ranks(entries) }
}

fn repeated_name(reports: [(Text, Report)]) -> Text? {
  var names = Set<Text>()
  for (name, _) in reports {
    if names.has(name) { return name }
    names.add(name)
  }

  none
}

fn score_each(take reports: List<(Text, Report)>, mix: Mix) -> List<Entry> fails RankingError {
  var entries = List<Entry>()
  for (name, report) in take reports {
    score = scoring.score(report, mix) catch e { fail :not_examined(name, e.kind) }
    entries.push(Entry { name, score, report })
  }

  entries
}

// Numbers entries that are already best first.
fn with_ranks(take entries: List<Entry>) -> List<Standing> {
  is_estimate = entries.any(entry => entry.report.basis is :sample(_))
  var standings = List<Standing>(), place = 1
  for at, entry in take entries {
    Entry { name, score, report } = take entry
    if standings.last() is some(above) and above.score.is_better_than(score) { place = at + 1 }
    rank: Rank = if is_estimate { :estimate(place) } else { :exact(place) }
    standings.push(Standing { name, rank, score, report })
  }

  standings
}
