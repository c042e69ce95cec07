import checkdigit {
  Format, Machine, Mix, Ranking, RankingError, Report, Sampling, count, damm, estimate, luhn, rank,
  score, verhoeff,
}
import ./schemes { digits, four_schemes, mod_97, weighted_sum }

fn summary(ranking: Ranking) -> List<Text> {
  ranking.standings.map(standing => "{standing.rank} {standing.name} {standing.score}")
}

test "schemes come back best first" {
  ranking = rank(four_schemes())
  expect summary(ranking) == ["1 Verhoeff 99.92%", "2 Damm 99.85%", "3 Luhn 98.80%", "4 1-3 97.78%"]
  expect ranking.standings.all(standing => standing.rank is :exact(_))
  expect ranking.standings.map(standing => standing.score.weakest?.kind)
    == [:gap_swap(1), :gap_swap(1), :gap_swap(1), :neighbor_swap]
  expect ranking.standings[2].report.rates() == count(luhn(10)).rates()
}

test "equal scores share a rank and stay in my order, and the next rank skips" {
  ranking = rank(four_schemes(), Mix.new([(:neighbor_swap, 1), (:doubled, 0)]))
  expect summary(ranking)
    == ["1 Damm 100.00%", "1 Verhoeff 100.00%", "3 Luhn 97.78%", "4 1-3 88.89%"]
  expect ranking.standings.map(standing => standing.score.weakest is none)
    == [true, true, false, false]
}

test "a difference that no float could hold decides a rank" {
  ranking = rank([
    ("A", count(mod_97(24, accepts_zeros: true))),
    ("B", count(mod_97(25, accepts_zeros: true))),
    ("C", count(mod_97(24, accepts_zeros: false))),
  ])
  expect summary(ranking) == ["1 C 100.00%", "2 B 99.99%", "3 A 99.99%"]
  expect ranking.standings[1].score.value() == ranking.standings[2].score.value()
}

test "a score of n/a comes after even 0%" {
  ranking = rank(
    [("Luhn 1", count(luhn(1))), ("sum", count(weighted_sum(2, [1]))), ("Luhn 2", count(luhn(2)))],
    Mix.new([(:neighbor_swap, 1)]),
  )

  expect summary(ranking) == ["1 Luhn 2 100.00%", "2 sum 0.00%", "3 Luhn 1 n/a"]
  expect ranking.standings[2].score.left_out() == [:neighbor_swap]
}

test "scores of n/a are equals" {
  mix = Mix.new([(:neighbor_swap, 1)])
  short = count(luhn(1))
  expect summary(rank([("b", short), ("a", short)], mix)) == ["1 b n/a", "1 a n/a"]
  expect summary(rank([("b", short), ("c", count(luhn(2))), ("a", short)], mix))
    == ["1 c 100.00%", "2 b n/a", "2 a n/a"]
}

test "a ranking fails at the first report that can't be scored" {
  mix = Mix.new([(:substitution, 1), (:gap_swap(2), 1)])
  three = ("three", count(luhn(3)))
  expect rank(
    [three, ("four", count(luhn(4))), ("five", count(luhn(5)))],
    mix,
  ) fails RankingError.not_examined("four", :gap_swap(2))

  ranking = rank([three, ("four", count(luhn(4), widest_gap: 2))], mix)
  expect summary(ranking) == ["1 three 100.00%", "2 four 98.89%"]
  expect ranking.standings.map(standing => standing.score.left_out()) == [[:gap_swap(2)], []]
}

test "a ranking is refused if there's no report, or a name repeats" {
  expect rank([]) fails RankingError.no_reports

  report = count(luhn(3), widest_gap: each(0, 1))
  expect rank([
    ("Luhn", report),
    ("luhn", report),
    ("Luhn", report),
  ]) fails RankingError.repeated_name("Luhn")
}

fn sampled_and_counted() -> List<(Text, Report)> {
  scheme = luhn(10)
  sampled =
    estimate(scheme.format, code => scheme.is_valid(code), sampling: Sampling { codes: 1000 })
  [("Luhn", sampled), ("Verhoeff", count(verhoeff(10)))]
}

test "one sample makes every rank an estimate, and a counted score stays exact" {
  ranking = rank(sampled_and_counted())
  expect "{ranking}".starts_with("Ranks are estimated")

  [first, second] = ranking.standings else panic("two were given")
  expect first.name == "Verhoeff" and first.rank == :estimate(1)
  expect "{first.score}" == "99.92%" and first.score.value() is some(:exact(_))
  expect second.name == "Luhn" and second.rank == :estimate(2)
  expect "{second.score}".starts_with("est. ")
  expect second.score.value() is some(:estimate(share)) and 0.986 < share < 0.99
}

test "a small sample can leave out a kind, and so rank above its own count" {
  scheme = weighted_sum(2, [1])
  mix = Mix.new([(:substitution, 1), (:doubled, 1)])
  counted = count(scheme)
  expect "{score(counted, mix)}" == "94.44%" and score(counted, mix).left_out().is_empty()

  sampling = Sampling { codes: 2, seed: 2 }
  sampled = estimate(scheme.format, code => scheme.is_valid(code), 1, sampling)
  expect "{score(sampled, mix)}" == "est. 100.00%" and score(sampled, mix).left_out() == [:doubled]
  expect sampled.rates_of(:doubled) is some(rates) and "{rates.overall}" == "est. n/a"

  expect summary(rank([("count", counted), ("sample", sampled)], mix))
    == ["est. 1 sample est. 100.00%", "est. 2 count 94.44%"]
}

test "a ranking is shown as a table" {
  expect "{rank(four_schemes())}" == """
    Ranks are exact, for the mix (substitution: 7905, neighbor swap: 1021, swap across 1: 82, doubled symbol: 55)
    rank  name       score  substitution  neighbor swap  swap across 1  doubled symbol  weakest kind
       1  Verhoeff  99.92%       100.00%        100.00%         94.22%          95.56%  swap across 1
       2  Damm      99.85%       100.00%        100.00%         89.88%          90.96%  swap across 1
       3  Luhn      98.80%       100.00%         97.78%          0.00%          93.33%  swap across 1
       4  1-3       97.78%       100.00%         88.89%          0.00%          88.89%  neighbor swap
    """
}

test "the table has a column for just the kinds that weigh more than 0" {
  expect "{rank(four_schemes(), Mix.new([(:neighbor_swap, 1), (:doubled, 0)]))}" == """
    Ranks are exact, for the mix (neighbor swap: 1)
    rank  name        score  neighbor swap  weakest kind
       1  Damm      100.00%        100.00%  none
       1  Verhoeff  100.00%        100.00%  none
       3  Luhn       97.78%         97.78%  neighbor swap
       4  1-3        88.89%         88.89%  neighbor swap
    """
}

test "the table labels each estimate, and shows a kind that's left out as n/a" {
  sampled = estimate(Format.new(digits, 2), code => code == "77")
  mix = Mix.new([(:gap_swap(1), 1), (:neighbor_swap, 1), (:substitution, 2)])
  expect "{rank([("sum", count(weighted_sum(2, [1]))), ("77", sampled)], mix)}" == """
    Ranks are estimated, for the mix (substitution: 2, neighbor swap: 1, swap across 1: 1)
      rank  name         score  substitution  neighbor swap  swap across 1  weakest kind
    est. 1  77    est. 100.00%  est. 100.00%       est. n/a            n/a  none
    est. 2  sum         66.67%       100.00%          0.00%            n/a  neighbor swap
    """
}

test "only a swap across too wide a gap is plain n/a in a sample's row" {
  one_digit = luhn(1)
  sampled = estimate(one_digit.format, code => one_digit.is_valid(code))
  expect "{rank([("Luhn", sampled)])}".lines()[1..] == [
    "  rank  name         score  substitution  neighbor swap  swap across 1  doubled symbol  weakest kind",
    "est. 1  Luhn  est. 100.00%  est. 100.00%       est. n/a            n/a        est. n/a  none",
  ]
}

test "a name can't break the table" {
  expect "{rank([("two\nlines", count(luhn(3)))])}".lines().size == 3
}

test "a failure says which report and which kind" {
  expect "{RankingError.not_examined("Luhn", :gap_swap(2))}"
    == "Luhn can't be scored, since the swap across 2 has a weight, but wasn't examined: "
      + "raise widest_gap"
}

test "a refusal says that there's no report, or which name repeats" {
  report = count(luhn(3))
  expect rank([]) fails e and "{e}" == "a ranking needs at least one report"
  expect rank([("Luhn", report), ("Luhn", report)]) fails e
    and "{e}" == "two reports are named Luhn"
}
