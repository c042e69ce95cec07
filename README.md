# checkdigit
A Stet package that measures which typing mistakes an identifier's validation scheme misses. It counts exactly if the scheme is a small state machine, and samples if it's just a function. Either way, you get detection rates by position, and pairs of valid codes that are easily confused. It can then give each scheme one score, and rank them.

Add it to a project with `stet add PATH/TO/THIS/FOLDER local/checkdigit`. demo/main.stet is a program to start from.

```stet
import local/checkdigit { Format, Machine, Sampling }

fn main() {
  format = Format.new("0123456789", 4, look_alikes: ["17", "38", "0O"])

  // The digits are weighted 1, 3, 1, 3, and have to add up to a multiple of 10.
  scheme = Machine.new(
    format,
    start: 0,
    step: (sum, position, digit) => (sum + digit * [1, 3][position % 2]) % 10,
    accepts: sum => sum == 0,
  )

  report = checkdigit.count(scheme)
  Console.print("{report}")
  for pair in report.confusable_pairs().first_items(2) { Console.print("{pair}") }

  // A function can only be sampled.
  sampled = checkdigit.estimate(
    format,
    code => code.to_int() is some(number) and number % 7 == 0,
    sampling: Sampling { codes: 5000 },
  )

  for rates in sampled.rates() { Console.print("{rates.kind}: {rates.overall}") }
}
```
```text
Mistakes caught, counted exactly over all valid codes (1000)
position  substitution  look-alike  neighbor swap  swap across 1  doubled symbol
       0       100.00%     100.00%         88.89%          0.00%          88.89%
       1       100.00%     100.00%         88.89%          0.00%          88.89%
       2       100.00%     100.00%         88.89%                         88.89%
       3       100.00%     100.00%
 overall       100.00%     100.00%         88.89%          0.00%          88.89%
0505 typed as 5005 (neighbor swap at position 0)
1607 typed as 6107 (neighbor swap at position 0)
substitution: est. 93.37%
look-alike: est. 100.00%
neighbor swap: est. 93.40%
swap across 1: est. 93.88%
doubled symbol: est. 93.26%
```

## The mistakes
| Kind | Example |
|-|-|
| `:substitution` | 1 typed as 2, or as any other symbol that its position allows |
| `:look_alike` | 0 typed as O, if you listed them together |
| `:neighbor_swap` | 12 typed as 21 |
| `:gap_swap(gap)` | 132 typed as 231, for a gap of 1. Pass `widest_gap` to examine wider ones too |
| `:doubled` | 11 typed as 22 |

A mistake is missed if it turns a valid code into another valid code. A code that doesn't fit the format is never valid, and your function isn't asked about it. So if it reads O as 0, put O in the alphabet, or each O that's typed will count as caught. A sampled report lists such look-alikes, and if there are any, its table ends with a line that names them:
```text
Look-alikes counted as caught without asking the validator: I, L, O
```

A rate is the share that's caught, where each mistake counts once for each valid code that it can be made in. Positions count from 0 at the left, and a mistake belongs to the first one that it changes.

## The calls
| Call | What it does |
|-|-|
| `Format.new(alphabet, length, look_alikes)` | Describes the codes. A symbol's value is its index in the alphabet. `length` is from 1 to 1,000, and any other fails with `FormatError.bad_length(length)`. |
| `format.allowing(symbols, first, last)` | Sets the symbols of some positions, in place of any that were set before. An ISBN-10 is `Format.new("0123456789X", 10).allowing("0123456789", first: 0, last: 8)`. |
| `Machine.new(format, start, step, accepts, max_states)` | Builds a machine, whose state is a number, a tuple or any other key. It fails if a position has more than `max_states` (2,000). `machine.is_valid(code)` runs it. |
| `count(machine, widest_gap)` | Returns an exact report. It fails if no code is valid. |
| `estimate(format, is_valid, widest_gap, sampling)` | Draws valid codes at random, and makes every mistake in each. `Sampling` sets how many `codes` (1,000), the `seed`, and `max_draws` (a million). Unused draws carry over: it fails with `ValidCodesTooRare` just when the invalid codes drawn in all reach `max_draws` times one more than the valid codes drawn so far. |
| `report.rates()`, `report.rates_of(kind)` | Each kind's `overall` figure, and its figures `by_position`. |
| `report.misses` | Each missed `mistake`, with its own `figure`, and an `intended` and a `typed` code. They're in order of kind, and then of position. |
| `report.unasked_look_alikes` | Each character that looks like a symbol which some position allows, and isn't itself allowed there, once and in order of code point. It depends on the format alone, and is empty in a counted report. |
| `report.confusable_pairs()` | Those pairs without repeats: look-alikes first, and then the most often missed. |

A figure is `:exact(tally)` or `:estimate(tally)`, so you have to match on its label to reach `tally.caught`, `tally.missed` or `tally.detection_rate()`. The counts are `big.Nat`s, which don't overflow. A sample can overlook a rare miss, so "est. 100.00%" only says that none was found.

## Choosing a scheme
A score is one figure for a report: the mean of its kinds' overall rates, weighted by how often people make each kind. `rank` puts reports in order of their scores.

```stet
import local/checkdigit { Format, Machine, count }

fn main() {
  one_three = Machine.new(
    Format.new("0123456789", 10),
    start: 0,
    step: (sum, position, digit) => (sum + digit * [1, 3][position % 2]) % 10,
    accepts: sum => sum == 0,
  )

  ranking = checkdigit.rank([
    ("1-3", count(one_three)),
    ("Luhn", count(checkdigit.luhn(10))),
    ("Damm", count(checkdigit.damm(10))),
    ("Verhoeff", count(checkdigit.verhoeff(10))),
  ])

  Console.print("{ranking}")
}
```
```text
Ranks are exact, for the mix (substitution: 7905, neighbor swap: 1021, swap across 1: 82, doubled symbol: 55)
rank  name       score  substitution  neighbor swap  swap across 1  doubled symbol  weakest kind
   1  Verhoeff  99.92%       100.00%        100.00%         94.22%          95.56%  swap across 1
   2  Damm      99.85%       100.00%        100.00%         89.88%          90.96%  swap across 1
   3  Luhn      98.80%       100.00%         97.78%          0.00%          93.33%  swap across 1
   4  1-3       97.78%       100.00%         88.89%          0.00%          88.89%  neighbor swap
```

Those weights are the usual mix, which applies unless you give another. It follows Verhoeff's 1969 study of mistakes in decimal codes, and covers only these four kinds. So it gives no weight to look-alikes or wider swaps, and even 100% says nothing about them.

| Call | What it does |
|-|-|
| `luhn(length, look_alikes)`, `verhoeff(…)`, `damm(…)` | Ready-made machines over the ten digits. `length` is from 1 to 1,000, and includes the check digit, which is last. |
| `Mix.new([(:substitution, 2), (:gap_swap(1), 1)])`, `Mix.usual()` | Gives kinds their weights. An unlisted kind weighs 0. It fails if a weight is negative, a kind is listed twice or no weight is above 0. |
| `score(report, mix)` | Returns a score, which prints as a rate does. It fails with `NotExamined { kind }`, for the narrowest swap that has a weight and fits in the code, but is wider than the report's `widest_gap`. |
| `score.value()` | The score from 0 to 1, as `:exact(number)` or `:estimate(number)`, or none if it's "n/a". |
| `score.left_out()` | The weighted kinds whose rate is "n/a", or that don't fit in the code. Their weights are left out too. If that's all of them, the score is "n/a". |
| `score.weakest` | The `kind` whose weight times its missed share is largest, and its `miss` that's missed in the most codes. A tie goes to the earlier column, or the first miss listed. It's none if nothing that the score covers was missed. |
| `rank([(name, report), …], mix)` | Returns a ranking, whose `standings` are best first, each with its `name`, `rank`, `score` and `report`. It fails if there's no report, a name repeats or a report can't be scored. |

Ranks compare exact fractions, so two scores may print alike, or even have the same `value()`, and still differ in rank. Equal scores share a rank and stay in your order, as in 1, 1, 3, and "n/a" comes last. A rank is `:exact(place)`, or `:estimate(place)` if any of the reports is sampled. Scoring only reads a report, and never calls your validator. Ranking 20,000 small reports takes about 0.1 s.

## Decimal places
A rate, a score, a report or a ranking prints with two places. For any other number from 0 to 10, call its `to_text(places)`, which fails with `BadPlaces { places }` outside that range. Nothing is counted again.

| With `report = count(luhn(16))` | Prints |
|-|-|
| `"{score(report)}"` | 98.80% |
| `score(report).to_text(places: 0)` | 99% |
| `score(report).to_text(places: 10)` | 98.8044184535% |
| `report.to_text(places: 4)` | The table, with cells such as 100.0000%, 97.7778% and n/a |

A percentage is rounded to the nearest from the exact figure, and a half goes up. The one exception is that **a miss is never shown as 100%.** So 99.996% prints as "99.99%", and with 0 places Verhoeff's score of 99.92% prints as "99%".

## Numbers that have a range
A bad length, weight or number of places is a failure that you can catch. The numbers below have ranged types instead, so one that's out of range panics, or doesn't compile if it's a constant. That includes `Int.max_value()`, which doesn't mean "no limit".

| Number | Range | Check it with |
|-|-|-|
| `widest_gap` | 0 to 2^56 | `Size.of(n)` |
| The gap in `:gap_swap(gap)` | 1 to 2^56 | `Gap.of(n)` |
| `max_states` | 1 to 2^56 | `StateLimit.of(n)` |
| A `Sampling`'s `codes` and `max_draws` | 1 to 2^56 | `Count.of(n)` |

Each `of` returns none for a number outside its range, so use it on one that comes from your user:
```stet
import local/checkdigit { Count, Sampling }

data BadSize { size: Int }

fn sampling_of(size: Int) -> Sampling {
  codes = Count.of(size) else fail BadSize { size }
  Sampling { codes }
}
```

## How large a machine can be
A machine may have 2,000 states at each position. Those are the different states that can be reached just after the symbol there is read, using only symbols that the format allows, whether or not a valid code passes through them. With more, `Machine.new` fails at once with `TooManyStates { max_states, position }`, for the first position that's over. Sixteen digits with the step `state * 10 + digit`, which forgets its modulus, give this:
```text
the states at position 3 are over the limit of 2000: reduce the state at each step, raise max_states, or use estimate
```
To raise the limit, pass another to `Machine.new`, as in `max_states: 10_000`. It has to be from 1 to 2^56.

**A machine under the limit can still be costly.** Sixteen digits with the step `(state * 10 + digit) % 1999` have 1,999 states. Counting them takes 0.6 s and 15 MB if one state is accepted, but 32 s and 1.9 GB if every seventh is. With every second, it had taken over 6 GB when it was stopped at 100 s. Accepting just one state doesn't make a machine cheap, though. Sixteen digits whose last is the number before it, modulo 1,999 and then modulo 10, accept one state, and took 22 s and 1.25 GB.

Luhn's check on 16 digits is counted in about 10 ms, and 34 letters and digits with 97 states in about 3 s. Nothing limits the time or memory that `count` takes, so use `estimate` where these add up to too much:
- **States.** Both grow with their number, or at worst with its square, as when many are accepted. So reduce a sum by its modulus at each step.
- **Symbols.** Twice as many take about eight times as long.
- **Gaps.** Each width takes about as long as the first, if a symbol's weight depends only on its position. If not, the wider ones can take far longer. An IBAN reads a letter as two digits, and takes 3 s with a `widest_gap` of 1, 20 s with 2, and two minutes with 3.

## What's proved, and what isn't
**Proved,** for any length, alphabet and width of gap:
- **The counts are exact.** Each figure from `count` is `:exact`, and is what you'd get by making each mistake in every code that the machine accepts. The number of valid codes is exact too, and `count` fails only if that's 0.
- **No mistake is left out.** A report, counted or sampled, covers each mistake of the examined kinds once. A position's figure is the sum of its mistakes, the overall figure is the sum of the positions, and `misses` lists just those that were missed. If such a mistake turns one valid code into another, `count` lists it.
- **An estimate is true of its sample,** which has as many valid codes as you asked for. Each of its figures is an `:estimate`, and its text begins with "est.".
- **A sample lists each look-alike that doesn't fit the format.** `unasked_look_alikes` has just the characters described above, once each and in order, and a count's is empty.
- **A miss has two different valid codes,** and exactly that mistake turns the first into the second. A mistake always changes its code, so a swap of equal symbols isn't one.
- **A miss that was found is never shown as 100%.** It counts in its own figure, its position's and the overall one, and in any score that gives its kind a weight. None of those is 1 as a number, or 100% as text, with any number of places.
- **`confusable_pairs` loses nothing.** Each miss has a pair that mixes up the same two symbols at the same position, though perhaps the other way round. A look-alike and a substitution may share one. No pair is repeated, and they're in order.
- **A machine is the scheme that you described.** A format has the symbols, length and look-alikes that it was given. A machine accepts just the codes that fit it and that `step` and `accepts` pass, and `is_valid` never panics.
- **A length outside 1 to 1,000 is always refused.** Otherwise `Format.new` fails only if its alphabet is empty or repeats a symbol, and the ready-made schemes never do.
- **A machine is refused exactly when a position has more states than its limit,** and the failure gives that limit and the first such position. The limit changes no figure.
- **A score is the weighted mean** of the report's overall rates, as an exact fraction, over the mix's kinds that aren't "n/a" or too wide. Its weakest kind and that kind's miss are as described above.
- **A score or rank from a sample is labeled.** A score is an estimate exactly when its report is sampled, and the ranks are when any report is. Their text then begins with "est.".
- **A ranking has each report once,** best first, with its own name and score. One scheme ranks above another exactly when its unrounded score is higher, or only the other's is "n/a". A rank is one more than the number of schemes above it. This rests on a check, made on every call, that the sort put the scores in order.
- **A rate or a score is rounded as described above.** Its text has the places that you asked for, or else two, and is less than one unit of its last place from the exact figure. It's "n/a" exactly when there's no figure. Only a number of places outside 0 to 10 is refused, and it always is.
- **A mix, a score or a ranking is refused in just the cases above,** and a mix has the weights that it was given. If the failure is about a swap that wasn't examined, it names the narrowest, and for a ranking, the first report that lacks one.

**Where the proofs stop:**
- **A printed table is only tested.** The cells that go into it are proved: each rate or score has its label, is rounded as above and hides no miss, and the places change no rank, name or weakest kind. Turning those cells into text isn't proved. That includes the headings, the layout, the order of the rows, the line of look-alikes, and using the number of places that you asked for.
- **Your `step` and `accepts`.** That a machine follows them, and when it's refused, are proved if its states are Ints and those functions have no effects. For other states, such as tuples, that's only tested. The counts are proved for any machine, once it's built.
- **Your validator.** An estimate's counts, and that its codes are valid, are proved if the validator has no effects, such as asking a server. Its labels, its list of look-alikes, and that it covers each mistake, are proved for any validator.
- **Panics, time and memory.** The proofs are about calls that return. Except for `machine.is_valid`, it's only tested that a call doesn't panic, and nothing limits its time or memory.
- **Stet's own libraries.** The claims of `big`, `random` and std are taken as given.

**Checked at run time,** with a panic if the check fails:
- What you pass: `widest_gap`, a gap, `max_states`, `codes` and `max_draws` are in the ranges above, and a `Mistake` that you build has two different symbols.
- That a ranking's scores were sorted, and the indexes and sums that the compiler couldn't prove safe.

**Only tested:**
- That a sample is fair, and when `estimate` gives up. The proofs would allow a sample that repeats one code.
- That your validator is asked about each look-alike that fits the format, and about no code that doesn't.
- The number that `detection_rate()` or `score.value()` gives, apart from never being 1 after a miss, and the text of a rank, a kind or a miss.
- That a bad length is refused at once and with little memory, and the text of that failure.
- When `allowing` fails, and which error a bad alphabet or a refused mix or ranking gives.
- That the limit on states is 2,000 unless you give one, that `step` isn't called again once it's passed, and that two limits give the same example codes in the same order.
- The order of `misses`, that equal scores stay in your order, and the list from `left_out`.
- That a mix's kinds are in the same order as a report's columns. A tie for the weakest kind, and which swap is the narrowest, depend on that order.
- That Luhn, Verhoeff and Damm are the published schemes, and the usual mix's weights.
- That the time to examine a weighted sum grows no faster than `widest_gap`.

The tests compare both kinds of report, with their pairs and tables, with trying every mistake on random machines. Those have up to 40 positions with every width of gap, or up to 16 symbols and 60 states. The counts are also compared with the known rates of Luhn, Verhoeff, EAN-13 and ISBN-10. Scores, rankings and their tables are compared with a plain version, on random mixes and up to 30 counted and sampled reports. Percentages are compared with long division, for each number of places.
