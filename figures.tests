import ./tests/tallies { tally }

fn shown(caught: u64, missed: u64) -> Text { "{Figure.exact(tally(caught, missed))}" }

test shown {
  5, 0      => "100.00%"
  88, 2     => "97.78%"
  101, 9899 => "1.01%"
  0, 5      => "0.00%"
  0, 0      => "n/a"
}

test "a rate is rounded to the nearest, and a half goes up" {
  expect shown(201, 19_799) == "1.01%"
  expect shown(201, 19_800) == "1.00%"
  expect shown(1, 19_999) == "0.01%"
  expect shown(1, 20_000) == "0.00%"
  expect shown(1999, 18_001) == "10.00%"
}

test "a rate with a miss is never rounded up to 100%" {
  expect shown(19_997, 3) == "99.99%"
  expect shown(each(19_998, 19_999, 20_000), 1) == "99.99%"
}

fn with_places(caught: u64, missed: u64, places: Int) -> Text {
  Figure.exact(tally(caught, missed)).to_text(places)
}

test with_places {
  44, 1, 0       => "98%"
  44, 1, 1       => "97.8%"
  44, 1, 10      => "97.7777777778%"
  5, 0, 0        => "100%"
  5, 0, 10       => "100.0000000000%"
  0, 5, 0        => "0%"
  0, 5, 10       => "0.0000000000%"
  121, 879, 3    => "12.100%"
  1, 199, 0      => "1%"
  1, 200, 0      => "0%"
  1, 999_999, 5  => "0.00010%"
  199, 1, 0      => "99%"
  199, 1, 1      => "99.5%"
  1 << 60, 1, 10 => "99.9999999999%"
}

test "n/a is the same with any number of places" {
  places = each(0..=10)
  expect with_places(0, 0, places) == "n/a"
  expect Figure.estimate(tally(0, 0)).to_text(places) == "est. n/a"
}

test "an estimate says so" {
  expect "{Figure.estimate(tally(1, 1))}" == "est. 50.00%"
  expect "{Figure.estimate(tally(0, 0))}" == "est. n/a"
}

test "the detection rate is the share that's caught" {
  expect tally(3, 1).detection_rate() == 0.75
  expect tally(3, 0).detection_rate() == 1.0
  expect tally(0, 0).detection_rate() is none
}

test "one miss among a huge number isn't rounded away" {
  nearly_all = Tally { caught: Nat.from_u64(10).pow(400), missed: Nat.from_u64(1) }
  expect "{Figure.exact(nearly_all)}" == "99.99%"
  expect nearly_all.detection_rate() is some(rate) and 0.999999 < rate < 1.0
}
