import big { Nat }
import checkdigit {
  BadPlaces, Figure, Format, Machine, Mix, Sampling, Tally, count, estimate, luhn, rank, score,
}
import ./model
import ./schemes { digits, four_schemes, isbn_10, mod_97, weighted_sum }

test "a rate and a score have as many places as I ask for" {
  report = count(luhn(16))
  swaps = report.rates_of(:neighbor_swap) else panic("they're always examined")
  expect swaps.overall.to_text(places: 10) == "97.7777777778%"
  expect score(report).to_text(places: 10) == "98.8044184535%"
}

// Returns the rows below a table's headings, with one space between cells.
fn rows(printed: Str) -> List<Text> {
  printed.lines()[2..].map(line => line.words().list().join(" "))
}

test "one report can be printed in several ways" {
  report = count(luhn(16))
  expect rows("{report}")[16] == "overall 100.00% n/a 97.78% 0.00% 93.33%"
  expect rows(report.to_text(places: 0))[16] == "overall 100% n/a 98% 0% 93%"

  with_four = rows(report.to_text(places: 4))
  expect with_four[0] == "0 100.0000% n/a 97.7778% 0.0000% 93.3333%"
  expect with_four[16] == "overall 100.0000% n/a 97.7778% 0.0000% 93.3333%"
}

test "a report's columns widen to fit the places" {
  expect count(luhn(3)).to_text(places: 10) == """
    Mistakes caught, counted exactly over all valid codes (100)
    position     substitution  look-alike   neighbor swap  swap across 1  doubled symbol
           0  100.0000000000%         n/a  97.7777777778%  0.0000000000%  93.3333333333%
           1  100.0000000000%         n/a  97.7777777778%                 93.3333333333%
           2  100.0000000000%         n/a
     overall  100.0000000000%         n/a  97.7777777778%  0.0000000000%  93.3333333333%
    """
}

test "the places apply to every percentage in a ranking" {
  expect rank(four_schemes()).to_text(places: 3) == """
    Ranks are exact, for the mix (substitution: 7905, neighbor swap: 1021, swap across 1: 82, doubled symbol: 55)
    rank  name        score  substitution  neighbor swap  swap across 1  doubled symbol  weakest kind
       1  Verhoeff  99.921%      100.000%       100.000%        94.222%         95.556%  swap across 1
       2  Damm      99.854%      100.000%       100.000%        89.878%         90.963%  swap across 1
       3  Luhn      98.804%      100.000%        97.778%         0.000%         93.333%  swap across 1
       4  1-3       97.776%      100.000%        88.889%         0.000%         88.889%  neighbor swap
    """
}

test "more places tell two close scores apart" {
  digits_only = Machine.new(
    Format.new(digits, 10),
    start: 0,
    step: (sum, position, digit) => (sum + (10 - position) * digit) % 11,
    accepts: sum => sum == 0,
  )

  ranking = rank([("ISBN-10", count(isbn_10())), ("Digits only", count(digits_only))])
  with_two = rows(ranking.to_text(places: 2))
  expect with_two[0].starts_with("1 Digits only 99.93% ")
  expect with_two[1].starts_with("2 ISBN-10 99.93% ")

  with_four = rows(ranking.to_text(places: 4))
  expect with_four[0].starts_with("1 Digits only 99.9326% ")
  expect with_four[1].starts_with("2 ISBN-10 99.9319% ")
}

test "whole numbers keep the ranks apart, and show 100% only where nothing was missed" {
  ranking = rank(four_schemes() + [("mod 97", count(mod_97(10, accepts_zeros: false)))])
  expect rows(ranking.to_text(places: 0)) == [
    "1 mod 97 100% 100% 100% 100% 100% none",
    "2 Verhoeff 99% 100% 100% 94% 96% swap across 1",
    "3 Damm 99% 100% 100% 90% 91% swap across 1",
    "4 Luhn 99% 100% 98% 0% 93% swap across 1",
    "5 1-3 98% 100% 89% 0% 89% neighbor swap",
  ]
}

// A plain sum catches every substitution, and no swap.
fn plain_sum_score(substitution: Int, swap: Int, places: Int) -> Text {
  mix = Mix.new([(:substitution, substitution), (:neighbor_swap, swap)])
  score(count(weighted_sum(4, [1])), mix).to_text(places)
}

test "a score is rounded from the exact figure, and a half goes up" {
  huge = Int(10).pow(18)
  expect plain_sum_score(1, 7, places: 0) == "13%"
  expect plain_sum_score(huge, 7 * huge + 1, places: 0) == "12%"
  expect plain_sum_score(201, 19_799, places: 2) == "1.01%"
}

test "a score with a miss is never rounded up to 100%" {
  places = each(0..=10)
  expect plain_sum_score(Int.max_value(), 1, places)
    == if places == 0 { "99%" } else { "99.{"9".repeat(Size(places))}%" }
}

test "a sample's rates keep their label" {
  scheme = luhn(10)
  report =
    estimate(scheme.format, code => scheme.is_valid(code), sampling: Sampling { codes: 1000 })
  [substitution, look_alike, _, across_1, _] = report.rates() else panic("there are five kinds")
  expect substitution.overall.to_text(places: 1) == "est. 100.0%"
  expect look_alike.overall.to_text(places: 1) == "est. n/a"
  expect across_1.overall.to_text(places: 1) == "est. 0.0%"

  overall = rows(report.to_text(places: 1))[10]
  expect overall.starts_with("overall est. 100.0% est. n/a est. 9")
    and overall.contains("% est. 0.0% est. 9")
}

test "a rate is what long division gives" (caught: u64, missed: u64, shift: u8) {
  // The shift makes some rates very near to 100%, and then the same ones very near to 0%.
  (many, few) = (Nat.from_u64(caught).shl(Size(shift % 80)), Nat.from_u64(missed))
  for tally in [Tally { caught: many, missed: few }, Tally { caught: few, missed: many }] {
    for places in 0..=10 {
      expected = model.percentage(tally.caught, many.add(few), places)
      expect Figure.exact(tally).to_text(places) == expected
      expect Figure.estimate(tally).to_text(places) == "est. {expected}"
    }
  }
}

test "any other number of places is refused, even for n/a" {
  places = each(-1, 11, Int.min_value(), Int.max_value())
  report = count(luhn(each(1, 4)))
  mix = Mix.new([(:neighbor_swap, 1)])
  for rates in report.rates() {
    expect rates.overall.to_text(places) fails BadPlaces { places }
  }

  expect score(report, mix).to_text(places) fails BadPlaces { places }
  expect report.to_text(places) fails BadPlaces { places }
  expect rank([("Luhn", report)], mix).to_text(places) fails BadPlaces { places }
}

test "a refusal says what's allowed" {
  expect "{BadPlaces { places: 11 }}" == "a percentage can have 0 to 10 decimal places, and not 11"
}
