# Reviews

## 2027-01-09, of commit 8bff303
**No bug was found.**

### What was tried
All of it went through a separate program that added the package, as a user would.
- 10,317 counted and sampled reports on random machines, and 3,000 rankings of them, were compared with brute force and exact fractions in Python: tables, misses, example codes, scores, ranks, weakest kinds and refusals for an unexamined swap. They had 1 to 5 positions, narrowed positions, symbols outside ASCII, overlapping look-alikes, tuples as states, many ties, weights up to 2^63 - 1 and 0 to 10 places. All agreed.
- Luhn, Verhoeff and Damm agreed with independent versions at lengths 1 to 24. The README's two programs print what it shows.
- A sample of 200,000 was within 0.4 points of the count in each cell, on a scheme whose beginnings have very different numbers of endings.
- Empty, wide and multi-line names in a ranking, places far out of range, a scheme with no check or no valid code, and the limit on states from both sides.
- Size: Luhn of 2,000 digits (14 s, 2.2 GB), Damm of 100 with every gap (14 s), schemes shaped like a VIN and an ISIN (under 1 s), and a sample over 2,048 symbols (21 s, 1 GB).

### For the owner to decide
Each of these looks deliberate or is documented, but could hurt a user.
1. **A machine within its limit can still use up the memory, with no warning.** Sixteen digits with the step `(state * 10 + digit) % 1999` took 38 s and 1.9 GB with every seventh state accepted. With every second, it was stopped at 98 s and 5.7 GB. Many symbols are slow too: a weighted sum of 8 bytes, with 256 symbols and 256 states, took 115 s. Should `count` have a limit of its own?
2. **A validator that tidies its input is flattered.** Take four hex digits whose number is a multiple of 13, a validator that reads O as 0, and the look-alikes "DO". The look-alike rate is "est. 100.00%", though that validator accepts every D that's typed as O, and reads 87O7 as 8707 when 87D7 was meant. Should the report say when a look-alike was counted as caught without asking?
3. **A sample can raise a score to "est. 100.00%".** Ten digits that leave 1 when divided by 97, or are all zeros, score 99.99% when counted, and rank below their own sample. A small sample can also drop a whole kind: two digits whose sum is a multiple of 10 score 94.44% with equal weights for substitution and the doubled symbol, but "est. 100.00%" on 2 codes with seed 2, since neither code has a doubled symbol. Should such a score warn that it left a kind out?
4. **With 0 places, the two ends are rounded differently.** Verhoeff's 99.92% and Luhn's 98.80% both print as "99%", where the ticket alone would give "100%" for the first. That's the open question in NOTES.md. At the other end, a score of 0.1% prints as "0%".
5. **Three numbers panic when they're out of range,** where a bad length, weight or number of places is a failure that can be caught. They are a `widest_gap` of -1, a `max_states` of 0 and a sample of 0 `codes`. A program that takes them from its user has to check them first.

### A line of NOTES.md says too much
It says that a swap that's too wide for the code is plain "n/a" in any row of a ranking. But rank a sample of `luhn(1)`, and its neighbor swap is "est. n/a", beside a plain "n/a" for its swap across 1. The ticket asks for "est. n/a" from a sample, so this isn't counted as a bug.

## 2027-01-09, of commit e7970b5
**No bug was found.** This review looked where the one above didn't, and that one's points are still open.

### What was tried
All of it went through a separate program that added the package.
- **Real schemes,** counted: Brazil's CPF, Sweden's personal number with its date, Spain's DNI, a British IBAN and a passport's second line. Both codes of every miss passed a validator written in Python. Three schemes shaped like ISO 7064's and Code 128's were also counted, for their time.
- **States that aren't numbers:** a variant, a record, a text, lists and an optional. On six small schemes with every gap, the counts, misses and example codes agreed with brute force, and no confusable pair was repeated.
- **The numbers** from `detection_rate()` and `score.value()` were the nearest floats to the exact fractions in all of those, and in Luhn of 400 digits. One miss in 10^400 stays under 1.
- **Sampling:** extreme seeds, the same seed twice, the edge of `max_draws`, a validator that fails part of the way or calls `estimate` itself, and eight tasks that count and sample one machine at once. A million codes took 36 s, which is ten times as long as 100,000, and 1,000 codes of 500 digits took 29 s.
- **Gaps that the README names:** a step with effects isn't called past the limit, and four limits give the same misses in the same order. Bad formats and mixes gave the right errors, and `left_out` the right kinds.
- **As a dependency,** `stet prove deps` proves all 227 claims, and a release of the caller prints what `stet run` does.

### For the owner to decide
Each of these is documented or looks deliberate, but could hurt a user.
1. **A standard scheme with 36 states takes five minutes to count with every gap.** That's ISO 7064's MOD 37,36 on 24 letters and digits. It took 0.4 s with a `widest_gap` of 1, 12 s with 4, and 292 s with 22, where a sample takes 0.6 s. The README warns of this for weights that don't depend on the position alone. Is the warning enough?
2. **A huge length ends the program, where it could be refused.** `luhn(79927398713)`, which passes a code in place of its length, stops at once with "The program ran out of memory." A length of -1 or 2^63 - 1 is a failure that can be caught. Should a length have a limit?
3. **Whether a sample succeeds can depend on its seed.** Take 16 digits that leave 1 when divided by 131,071. Seeds 1 and 2 give a report in 5 s, but seed 3 and the default of 0 give up after 3 to 5 s, and the codes drawn so far are lost. The error does say to raise `max_draws`. Should the default be higher once a valid code has been found?
4. **A machine that accepts only one state can be costly too.** Take 16 digits whose last is the number before it, modulo 1,999 and then modulo 10. It took 18 s and 1.25 GB. This is the first point of the review above, but the README's examples suggest that it takes many accepted states.
5. **The largest Int doesn't mean "no limit".** Passing 2^63 - 1 as `widest_gap`, `max_states` or `max_draws` panics, or doesn't compile if it's a constant. They stop at 2^56, and the README gives only their lower bounds.
