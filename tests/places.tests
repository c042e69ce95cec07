import big { Nat }
import checkdigit { BadPlaces, Figure, Mix, Sampling, Tally, count, estimate, luhn, score }
import ./model
import ./schemes { weighted_sum }

test "a rate and a score have as many places as I ask for" {
  report = count(luhn(16))
  swaps = report.rates_of(:neighbor_swap) else panic("they're always examined")
  expect swaps.overall.to_text(places: 10) == "97.7777777778%"
  expect score(report).to_text(places: 10) == "98.8044184535%"
}

// A plain sum catches every substitution, and no swap.
fn plain_sum_score(substitution: Int, swap: Int, places: Int) -> Text {
  mix = Mix.new([(:substitution, substitution), (:neighbor_swap, swap)])
  score(count(weighted_sum(4, [1])), mix).to_text(places)
}

test "a score is rounded from the exact figure, and a half goes up" {
  huge = Int(10).pow(18)
  expect plain_sum_score(1, 7, places: 0) == "13%"
  expect plain_sum_score(huge, 7 * huge + 1, places: 0) == "12%"
  expect plain_sum_score(201, 19_799, places: 2) == "1.01%"
}

test "a score with a miss is never rounded up to 100%" {
  places = each(0..=10)
  expect plain_sum_score(Int.max_value(), 1, places)
    == if places == 0 { "99%" } else { "99.{"9".repeat(Size(places))}%" }
}

test "a sample's rates keep their label" {
  scheme = luhn(10)
  report =
    estimate(scheme.format, code => scheme.is_valid(code), sampling: Sampling { codes: 1000 })
  [substitution, look_alike, _, across_1, _] = report.rates() else panic("there are five kinds")
  expect substitution.overall.to_text(places: 1) == "est. 100.0%"
  expect look_alike.overall.to_text(places: 1) == "est. n/a"
  expect across_1.overall.to_text(places: 1) == "est. 0.0%"
}

test "a rate is what long division gives" (caught: u64, missed: u64, shift: u8) {
  // The shift makes some rates very near to 100%, and then the same ones very near to 0%.
  (many, few) = (Nat.from_u64(caught).shl(Size(shift % 80)), Nat.from_u64(missed))
  for tally in [Tally { caught: many, missed: few }, Tally { caught: few, missed: many }] {
    for places in 0..=10 {
      expected = model.percentage(tally.caught, many.add(few), places)
      expect Figure.exact(tally).to_text(places) == expected
      expect Figure.estimate(tally).to_text(places) == "est. {expected}"
    }
  }
}

test "any other number of places is refused, even for n/a" {
  places = each(-1, 11, Int.min_value(), Int.max_value())
  report = count(luhn(each(1, 4)))
  mix = Mix.new([(:neighbor_swap, 1)])
  for rates in report.rates() {
    expect rates.overall.to_text(places) fails BadPlaces { places }
  }

  expect score(report, mix).to_text(places) fails BadPlaces { places }
}

test "a refusal says what's allowed" {
  expect "{BadPlaces { places: 11 }}" == "a percentage can have 0 to 10 decimal places, and not 11"
}
