import checkdigit { Format, Kind, Mix, NotExamined, Sampling, count, damm, estimate, luhn, score }
import ./schemes { digits, weighted_sum }
import ./tallies { times_missed }

test "a score is the weighted mean of the unrounded rates" {
  by_luhn = score(count(luhn(10)))
  expect "{by_luhn}" == "98.80%" and by_luhn.left_out().is_empty()

  // Luhn catches 88 of 90 neighbor swaps, no swap across 1, and 84 of 90 doubled symbols.
  expect by_luhn.value() == :exact(F64(7905 * 90 + 1021 * 88 + 55 * 84) / F64(9063 * 90))
}

test "a score covers only the kinds that have a weight" {
  mix = Mix.new([(:gap_swap(1), 1), (:neighbor_swap, 1), (:substitution, 2)])
  expect "{score(count(weighted_sum(4, [1])), mix)}" == "50.00%"
  expect score(count(luhn(10)), Mix.new([(:substitution, 1), (:gap_swap(5), 0)])).value()
    == :exact(1.0)
}

test "weights may add up to more than an Int holds" {
  most = Int.max_value()
  mix = Mix.new([
    (:substitution, most),
    (:neighbor_swap, most),
    (:gap_swap(1), most),
    (:doubled, most),
  ])
  expect score(count(weighted_sum(4, [1])), mix).value() == :exact(17.0 / 36.0)
}

test "a miss keeps a score under 100%, however little it weighs" {
  nearly = score(count(luhn(10)), Mix.new([(:substitution, Int.max_value()), (:neighbor_swap, 1)]))
  expect "{nearly}" == "99.99%"
  expect nearly.value() is some(:exact(share)) and 0.999999 < share < 1.0
}

test "a kind that has no rate, or doesn't fit, is left out along with its weight" {
  widest: Kind = :gap_swap(1 << 56)
  mix = Mix.new([(widest, 9), (:gap_swap(1), 9), (:look_alike, 9), (:substitution, 1)])
  partial = score(count(luhn(2)), mix)
  expect "{partial}" == "100.00%" and partial.left_out() == [:look_alike, :gap_swap(1), widest]
}

test "a score that covers nothing is n/a" {
  nothing = score(count(luhn(1)), Mix.new([(:neighbor_swap, 1)]))
  expect "{nothing}" == "n/a" and nothing.value() is none and nothing.left_out() == [:neighbor_swap]
}

test "scoring fails at the narrowest swap that fits and wasn't examined" {
  mix = Mix.new([(:gap_swap(9), 1), (:gap_swap(4), 1), (:gap_swap(3), 1), (:gap_swap(2), 0)])
  expect score(count(luhn(6)), mix) fails NotExamined { kind: :gap_swap(3) }
  expect score(count(luhn(6), widest_gap: 3), mix) fails NotExamined { kind: :gap_swap(4) }
  expect score(count(luhn(6), widest_gap: 4), mix).left_out() == [:gap_swap(9)]
  expect score(count(luhn(3), widest_gap: 0)) fails NotExamined { kind: :gap_swap(1) }
}

test "a sample's score is an estimate, even if it's n/a" {
  // The only valid code has no two symbols to swap.
  report = estimate(Format.new(digits, 2), code => code == "77", sampling: Sampling { codes: 5 })
  sampled = score(report)
  expect "{sampled}" == "est. 100.00%" and sampled.value() == :estimate(1.0)
  expect sampled.left_out() == [:neighbor_swap, :gap_swap(1)]
  expect "{score(report, Mix.new([(:neighbor_swap, 1)]))}" == "est. n/a"
}

test "the weakest kind has the largest weight times missed share" {
  // Luhn misses every swap across 1, and one neighbor swap in 45.
  report = count(luhn(10))
  expect score(report, Mix.new([(:neighbor_swap, 44), (:gap_swap(1), 1)])).weakest?.kind
    == :gap_swap(1)
  expect score(report, Mix.new([(:neighbor_swap, each(45, 46)), (:gap_swap(1), 1)])).weakest?.kind
    == :neighbor_swap
}

test "on a tie, the weakest kind is the earliest column, and its miss is the first listed" {
  report = count(weighted_sum(4, [1]))
  mix = Mix.new([(:gap_swap(1), 1), (:neighbor_swap, 1), (:substitution, 2)])
  weakest = score(report, mix).weakest else panic("a plain sum misses every swap")
  expect weakest.kind == :neighbor_swap and weakest.miss == report.misses[0]
}

test "the weakest kind comes with its miss that's missed in the most codes" {
  weakest = score(count(damm(10))).weakest else panic("Damm misses some swaps across 1")
  expect weakest.kind == :gap_swap(1) and "{weakest.miss.mistake}" == "5_9 as 9_5 at position 7"
  expect weakest.miss.figure is :exact(_) and times_missed(weakest.miss) == 6_000_000
}

test "there's no weakest kind if nothing that the score covers was missed" {
  expect score(count(luhn(10)), Mix.new([(:substitution, 1), (:doubled, 0)])).weakest is none
  expect score(count(luhn(1)), Mix.new([(:neighbor_swap, 1)])).weakest is none
}
