import checkdigit { Kind, Mix, MixError }

test "the usual mix has Verhoeff's four weights" {
  expect "{Mix.usual()}"
    == "substitution: 7905, neighbor swap: 1021, swap across 1: 82, doubled symbol: 55"
}

test "a mix has the kinds that weigh more than 0, in the order of a report's columns" {
  mix = Mix.new([
    (:doubled, 1),
    (:gap_swap(10), 2),
    (:gap_swap(1), 0),
    (:gap_swap(2), 3),
    (:neighbor_swap, 4),
    (:look_alike, 5),
    (:substitution, 6),
  ])

  expect mix.weights.map(((_, weight)) => weight) == [6, 5, 4, 3, 2, 1]

  columns = checkdigit.count(checkdigit.luhn(5), widest_gap: 3).rates().map(rates => rates.kind)
  expect Mix.new(columns.reversed().map(kind => (kind, 1))).weights
    == columns.map(kind => (kind, 1))
}

test "a mix with a negative weight is refused" {
  expect Mix.new([(:substitution, 5), (:doubled, -1)]) fails MixError.negative_weight(:doubled)
}

test "a mix that lists a kind twice is refused, even if one of its weights is 0" {
  kind: Kind = each(:substitution, :gap_swap(2))
  expect Mix.new([
    (kind, each(0, 1)),
    (:gap_swap(1), 1),
    (kind, each(0, 1)),
  ]) fails MixError.repeated_kind(kind)
}

test "a mix with no weight above 0 is refused" {
  expect Mix.new([(:substitution, 0), (:doubled, 0)]) fails MixError.no_weight
  expect Mix.new([]) fails MixError.no_weight
}

fn refusal(weights: [(Kind, Int)]) -> Text? {
  _ = Mix.new(weights) catch e { return "{e}" }
  none
}

test "a mix is refused for the first fault in its list" {
  expect refusal([(:doubled, 1), (:doubled, 1), (:substitution, -1)])
    == "the doubled symbol is listed twice"
  expect refusal([(:substitution, -1), (:doubled, 1), (:doubled, 1)])
    == "the weight of the substitution is negative"
  expect refusal([(:doubled, 1), (:doubled, -1)]) == "the weight of the doubled symbol is negative"
  expect refusal([]) == "a mix needs at least one weight above 0"
}
