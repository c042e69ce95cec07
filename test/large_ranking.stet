// Ranks many reports, and reports with many kinds whose counts are far beyond 128 bits.
import checkdigit { Kind, Mix, Report }

const many = 20_000
const length = 50

fn main() -> u8 {
  if ranks_many_reports() and ranks_many_kinds() { return 0 }
  Log.line("the ranks are wrong")
  1
}

// The reports alternate between two schemes, so each half is one long tie.
fn ranks_many_reports() -> Bool {
  two = [checkdigit.count(checkdigit.luhn(3)), checkdigit.count(checkdigit.verhoeff(3))]
  ranking = checkdigit.rank(List.filled_by(many, at => ("{at}", two[at % 2])))
  for at, standing in ranking.standings {
    (place, given_at) = if at < many / 2 { (1, at * 2 + 1) } else { (many / 2 + 1, at * 2 - many) }
    if standing.rank != :exact(place) or standing.name != "{given_at}" { return false }
  }

  "{ranking}".lines().size == many + 2 and ranking.to_text(places: 10).lines().size == many + 2
}

// Every gap has a weight, and Luhn misses all the swaps across the odd ones.
fn ranks_many_kinds() -> Bool {
  reports: List<(Text, Report)> = [
    ("Luhn", checkdigit.count(checkdigit.luhn(length), widest_gap: length)),
    ("Verhoeff", checkdigit.count(checkdigit.verhoeff(length), widest_gap: length)),
  ]

  weights = List.filled_by(length, at => (Kind.gap_swap(at + 1), Int.max_value() - at))
  [first, second] = checkdigit.rank(reports, Mix.new(weights)).standings else return false
  first.name == "Verhoeff"
    and second.rank == :exact(2)
    and second.score.to_text(places: 10) == "48.8888888889%"
    and second.report.to_text(places: 10).lines().size == length + 3
    and second.score.weakest?.kind == :gap_swap(1)
    and second.score.left_out() == [:gap_swap(length - 1), :gap_swap(length)]
}
