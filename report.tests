import ./tests/tallies { tally }

fn swap_at(position: Size) -> Mistake {
  Mistake { kind: :neighbor_swap, position, intended: '0', typed: '9' }
}

fn report_of_swaps(basis: Basis) -> Report {
  var report = Report.new(basis, Format.new("09", 3), widest_gap: 1)
  report.record(swap_at(0), tally(4, 0), example: none)
  report.record(swap_at(1), tally(1, 2), example: "909".char_list())
  report
}

test "rates are given by position and overall" {
  report = report_of_swaps(:all_codes(Nat.from_u64(8)))
  expect report.rates_of(:neighbor_swap) == Rates {
    kind: :neighbor_swap,
    overall: :exact(tally(5, 2)),
    by_position: [:exact(tally(4, 0)), :exact(tally(1, 2))],
  }

  expect report.rates().map(rates => rates.by_position.size) == [3, 3, 2, 1, 2]
  expect report.rates_of(:gap_swap(2)) is none
}

test "a missed mistake comes with the code that was meant and the one that was typed" {
  expect report_of_swaps(:sample(8)).misses
    == [Miss { mistake: swap_at(1), figure: :estimate(tally(1, 2)), intended: "909", typed: "990" }]
}

test "a report is shown as a table" {
  expect "{report_of_swaps(:all_codes(Nat.from_u64(8)))}" == """
    Mistakes caught, counted exactly over all valid codes (8)
    position  substitution  look-alike  neighbor swap  swap across 1  doubled symbol
           0           n/a         n/a        100.00%            n/a             n/a
           1           n/a         n/a         33.33%                            n/a
           2           n/a         n/a
     overall           n/a         n/a         71.43%            n/a             n/a
    """
}

test "each cell of a sample's table says that it's an estimate" {
  expect "{report_of_swaps(:sample(8))}" == """
    Mistakes caught, estimated from a sample of valid codes (8)
    position  substitution  look-alike  neighbor swap  swap across 1  doubled symbol
           0      est. n/a    est. n/a   est. 100.00%       est. n/a        est. n/a
           1      est. n/a    est. n/a    est. 33.33%                       est. n/a
           2      est. n/a    est. n/a
     overall      est. n/a    est. n/a    est. 71.43%       est. n/a        est. n/a
    """
}
