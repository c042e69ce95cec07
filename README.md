# checkdigit
Order numbers and membership codes often end in a character that's meant to catch typing mistakes. This Stet package tells you which mistakes such a scheme misses, so that you can choose a good one. It counts them exactly if you give it the scheme as a small state machine, and estimates them from a sample if you only have a function.

## Examine a scheme and compare it with others
Add the package to your project with `stet add PATH/TO/THIS/FOLDER local/checkdigit`. This program examines a scheme for four digits, and then ranks it against three well-known ones.

```stet
import local/checkdigit { Format, Machine, count, damm, luhn, rank, verhoeff }

fn main() {
  format = Format.new("0123456789", 4, look_alikes: ["17", "38"])

  // The digits are weighted 1, 3, 1, 3, and have to add up to a multiple of 10.
  scheme = Machine.new(
    format,
    start: 0,
    step: (sum, position, digit) => (sum + digit * [1, 3][position % 2]) % 10,
    accepts: sum => sum == 0,
  )

  report = count(scheme)
  Console.print("{report}\n")
  for pair in report.confusable_pairs().first_items(2) { Console.print("{pair}") }

  ranking = rank([
    ("Mine", report),
    ("Luhn", count(luhn(4))),
    ("Damm", count(damm(4))),
    ("Verhoeff", count(verhoeff(4))),
  ])

  Console.print("\n{ranking}")
}
```
```text
Mistakes caught, counted exactly over all valid codes (1000)
position  substitution  look-alike  neighbor swap  swap across 1  doubled symbol
       0       100.00%     100.00%         88.89%          0.00%          88.89%
       1       100.00%     100.00%         88.89%          0.00%          88.89%
       2       100.00%     100.00%         88.89%                         88.89%
       3       100.00%     100.00%
 overall       100.00%     100.00%         88.89%          0.00%          88.89%

0505 typed as 5005 (neighbor swap at position 0)
1607 typed as 6107 (neighbor swap at position 0)

Ranks are exact, for the mix (substitution: 7905, neighbor swap: 1021, swap across 1: 82, doubled symbol: 55)
rank  name       score  substitution  neighbor swap  swap across 1  doubled symbol  weakest kind
   1  Verhoeff  99.92%       100.00%        100.00%         94.22%          95.56%  swap across 1
   2  Damm      99.86%       100.00%        100.00%         91.44%          89.78%  swap across 1
   3  Luhn      98.80%       100.00%         97.78%          0.00%          93.33%  swap across 1
   4  Mine      97.78%       100.00%         88.89%          0.00%          88.89%  neighbor swap
```

The format says what a code looks like, and which characters people confuse. The machine reads a code from left to right: `step` is given the state, the position and the symbol's index in the alphabet, and `accepts` judges the last state.

A mistake is missed if it turns one valid code into another. The first table gives the share of each kind that's caught, where a mistake counts once for each valid code that it can be made in. Positions count from 0, and a mistake belongs to the first one that it changes. The two lines below that table are valid codes that are easily confused.

The ranking gives each scheme a score, which is the mean of its overall rates, weighted by how often people make each kind of mistake. The usual weights follow Verhoeff's 1969 study of decimal codes. They leave out look-alikes and wider swaps, so even 100% says nothing about those.

If your scheme is just a function, call `estimate` in place of `count`. You can print and rank its report in the same way.

```stet
import local/checkdigit { Format, estimate, score }

fn main() {
  format = Format.new("0123456789", 4)
  report = estimate(format, code => code.to_int() is some(number) and number % 7 == 0)
  Console.print("{score(report)}")
}
```
```text
est. 93.37%
```

A sample can overlook a rare miss, so "est. 100.00%" only says that none was found.

## What's proved, and what's only tested
These statements are proved for any alphabet, length and width of gap:
- A count is what you'd get by making each mistake in every code that the machine accepts. An estimate is what you'd get from the valid codes in its sample.
- A report covers each mistake of the examined kinds once, and lists just those that were missed. Each miss comes with two different valid codes, and exactly that mistake turns the first into the second. So a swap of equal symbols never counts.
- Each miss has a confusable pair that mixes up the same two symbols at the same position, and no pair is repeated.
- A figure, a score or a rank that depends on a sample is labeled as an estimate. A sampled report lists each look-alike that isn't allowed in its symbol's place.
- A score is the exact weighted mean, and its weakest kind is the one that costs it most.
- A rate or a score is rounded as described below. It's never 100%, as a number or as text, if a mistake that it covers was found to be missed.
- A machine accepts just the codes that fit its format and pass your `step` and `accepts`. It's refused exactly when a position has more states than its limit, and the failure names the first such position.
- A length, a mix, a number of places, a count, a score or a ranking is refused in just the cases that are given below.

A ranking has each report once, and one scheme ranks above another exactly when its unrounded score is higher. That proof rests on a check, made on every call, that the sort put the scores in order.

The proofs stop short in three ways. They're about calls that return, so only `machine.is_valid` is proved never to panic, and nothing bounds time or memory. They take the claims of Stet's own libraries as given. And what they say of your functions holds only if those have no effects, such as asking a server, and a machine's states are Ints. Otherwise it's only tested that a machine follows your functions and keeps its limit, and that an estimate is true of its sample.

These things are only tested:
- The printed tables have the right headings, layout, rows and places, and the texts of ranks, misses and failures are right.
- A sample is fair, `estimate` gives up when it should, and your validator is asked about each mistyped code that fits the format, and about no code that doesn't.
- `detection_rate()` and `score.value()` give the right floats, and `left_out()` gives the right kinds.
- Misses, their example codes, a mix's kinds and equal scores come in the right order. The weakest kind on a tie, and which swap is called the narrowest, depend on the order of the mix.
- `allowing` fails when it should, and a bad alphabet, mix or ranking gives the right failure.
- A bad length is refused at once, and `step` isn't called again once the limit on states is passed. The limit changes no example code, and the time to examine a weighted sum grows no faster than `widest_gap`.
- Luhn, Verhoeff and Damm are the published schemes, and the usual weights and the default limit on states are the ones given here.

The tests also compare reports with trying every mistake on random machines, and scores and rankings with a plain version.

## Reference
You can skip the rest until you need it.

### The kinds of mistake
| Kind | Example |
|-|-|
| `:substitution` | 1 is typed as 2, or as any other symbol that its position allows. |
| `:look_alike` | 0 is typed as O, if you listed them together. |
| `:neighbor_swap` | 12 is typed as 21. |
| `:gap_swap(gap)` | 132 is typed as 231, across a gap of 1. Each width up to `widest_gap` is reported separately. |
| `:doubled` | 11 is typed as 22. |

A code that doesn't fit the format is never valid, and your function isn't asked about it. So if it reads O as 0, put O in the alphabet, or each O that's typed will count as caught. A sampled report's `unasked_look_alikes` has each character that looks like an allowed symbol but isn't allowed in its place, in order of code point, and its table ends with a line that names them. A count's list is empty.

### Describing and examining a scheme
- `Format.new(alphabet, length, look_alikes)` fails if the alphabet is empty or repeats a symbol, or the length is outside 1 to 1,000.
- `format.allowing(symbols, first, last)` replaces the symbols that some positions allow. An ISBN-10 is `Format.new("0123456789X", 10).allowing("0123456789", first: 0, last: 8)`.
- `Machine.new(format, start, step, accepts, max_states = 2000)` takes a number, a tuple or any other key as its state. It fails with `TooManyStates` as soon as it reaches more than `max_states` at one position, whether or not a valid code passes through them. `machine.is_valid(code)` runs the machine.
- `luhn(length, look_alikes)`, `verhoeff(…)` and `damm(…)` are machines over the ten digits. The length is as for a format, and includes the check digit.
- `count(machine, widest_gap = 1)` fails if no code is valid.
- `estimate(format, is_valid, widest_gap = 1, sampling)` makes every mistake in a random sample of valid codes, and passes on any failure of `is_valid`. A `Sampling` sets how many `codes` (1,000), the `seed`, and `max_draws` (a million). It fails with `ValidCodesTooRare` when the invalid codes drawn reach `max_draws` times one more than the valid ones.

### Reading a report
- `report.rates()` and `report.rates_of(kind)` give a kind's `overall` figure, and its figures `by_position`.
- `report.misses` is in order of kind, and then of position. A miss has its `mistake`, which is a kind, a position and two symbols, its own `figure`, and an `intended` and a `typed` code.
- `report.confusable_pairs()` gives the misses without repeats, with look-alikes first and then the most often missed.
- A figure is `:exact(tally)` or `:estimate(tally)`, so you match on its label to reach `tally.caught`, `tally.missed` or `tally.detection_rate()`. The counts are `big.Nat`s, which don't overflow.

A figure, a score, a report or a ranking prints with two decimal places. Its `to_text(places)` takes 0 to 10, and fails with `BadPlaces` otherwise. A percentage is rounded to the nearest and a half goes up, except that a figure with a miss stops one unit short of 100%. So 99.996% prints as "99.99%".

### Scoring and ranking
- `Mix.new([(:substitution, 2), (:gap_swap(1), 1)])` gives weights of your own, in place of `Mix.usual()`. An unlisted kind weighs 0. It fails if a weight is negative, a kind is listed twice or no weight is above 0.
- `score(report, mix)` fails with `NotExamined` if a swap has a weight and fits in the code, but is wider than the report's `widest_gap`. The failure names the narrowest.
- `score.value()` is `:exact(number)` or `:estimate(number)`, from 0 to 1, or none if the score is "n/a".
- `score.left_out()` lists the weighted kinds that are "n/a" or don't fit in the code. The mean leaves out their weights too, and is "n/a" if none remains.
- `score.weakest` has the `kind` whose weight times its missed share is largest, and its `miss` that's missed in the most codes. A tie goes to the earlier one, and it's none if nothing was missed.
- `rank(reports, mix)` gives `standings`, best first, each with a `name`, `rank`, `score` and `report`. It fails if there's no report, a name repeats or a report can't be scored.

Two scores may print alike and still differ in rank. Equal scores share a rank and stay in your order, as in 1, 1, 3, and "n/a" comes last. A rank is `:exact(place)`, or `:estimate(place)` if any of the reports is sampled.

### Limits and costs
The numbers below have ranged types, so one that's out of range panics, or doesn't compile if it's a constant. That includes `Int.max_value()`. Check a number from your user with the type's `of`, which returns none if it's out of range. A `Mistake` that you build also panics unless its two symbols differ.

| Number | Range | Check it with |
|-|-|-|
| `widest_gap` | 0 to 2^56 | `Size.of(n)` |
| The gap in `:gap_swap(gap)` | 1 to 2^56 | `Gap.of(n)` |
| `max_states` | 1 to 2^56 | `StateLimit.of(n)` |
| A `Sampling`'s `codes` and `max_draws` | 1 to 2^56 | `Count.of(n)` |

Luhn's check on 16 digits is counted in about 10 ms, and 34 letters and digits with 97 states in about 3 s. Ranking 20,000 small reports takes about 0.1 s. But a machine within its limit can still be costly to count, so use `estimate` where these add up to too much:
- **States.** Time and memory grow with their number, or at worst with its square, so reduce a sum by its modulus at each step. Sixteen digits with 1,999 states took from 0.6 s and 15 MB to more than 100 s and 6 GB, depending on the scheme. Accepting more states costs more, but even a machine that accepts just one took 22 s and 1.25 GB.
- **Symbols.** Twice as many take about eight times as long.
- **Gaps.** Each width takes about as long as the first, if a symbol's weight depends only on its position. Otherwise the wider ones can take far longer: an IBAN takes 3 s with a `widest_gap` of 1, 20 s with 2, and two minutes with 3.
