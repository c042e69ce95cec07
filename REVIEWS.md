# Reviews

## 2027-01-09, of commit 8bff303
**No bug was found.**

### What was tried
All of it went through a separate program that added the package, as a user would.
- 10,317 counted and sampled reports on random machines, and 3,000 rankings of them, were compared with brute force and exact fractions in Python: tables, misses, example codes, scores, ranks, weakest kinds and refusals for an unexamined swap. They had 1 to 5 positions, narrowed positions, symbols outside ASCII, overlapping look-alikes, tuples as states, many ties, weights up to 2^63 - 1 and 0 to 10 places. All agreed.
- Luhn, Verhoeff and Damm agreed with independent versions at lengths 1 to 24. The README's two programs print what it shows.
- A sample of 200,000 was within 0.4 points of the count in each cell, on a scheme whose beginnings have very different numbers of endings.
- Empty, wide and multi-line names in a ranking, places far out of range, a scheme with no check or no valid code, and the limit on states from both sides.
- Size: Luhn of 2,000 digits (14 s, 2.2 GB), Damm of 100 with every gap (14 s), schemes shaped like a VIN and an ISIN (under 1 s), and a sample over 2,048 symbols (21 s, 1 GB).

### For the owner to decide
Each of these looks deliberate or is documented, but could hurt a user.
1. **A machine within its limit can still use up the memory, with no warning.** Sixteen digits with the step `(state * 10 + digit) % 1999` took 38 s and 1.9 GB with every seventh state accepted. With every second, it was stopped at 98 s and 5.7 GB. Many symbols are slow too: a weighted sum of 8 bytes, with 256 symbols and 256 states, took 115 s. Should `count` have a limit of its own?
2. **A validator that tidies its input is flattered.** Take four hex digits whose number is a multiple of 13, a validator that reads O as 0, and the look-alikes "DO". The look-alike rate is "est. 100.00%", though that validator accepts every D that's typed as O, and reads 87O7 as 8707 when 87D7 was meant. Should the report say when a look-alike was counted as caught without asking?
3. **A sample can raise a score to "est. 100.00%".** Ten digits that leave 1 when divided by 97, or are all zeros, score 99.99% when counted, and rank below their own sample. A small sample can also drop a whole kind: two digits whose sum is a multiple of 10 score 94.44% with equal weights for substitution and the doubled symbol, but "est. 100.00%" on 2 codes with seed 2, since neither code has a doubled symbol. Should such a score warn that it left a kind out?
4. **With 0 places, the two ends are rounded differently.** Verhoeff's 99.92% and Luhn's 98.80% both print as "99%", where the ticket alone would give "100%" for the first. That's the open question in NOTES.md. At the other end, a score of 0.1% prints as "0%".
5. **Three numbers panic when they're out of range,** where a bad length, weight or number of places is a failure that can be caught. They are a `widest_gap` of -1, a `max_states` of 0 and a sample of 0 `codes`. A program that takes them from its user has to check them first.

### A line of NOTES.md says too much
It says that a swap that's too wide for the code is plain "n/a" in any row of a ranking. But rank a sample of `luhn(1)`, and its neighbor swap is "est. n/a", beside a plain "n/a" for its swap across 1. The ticket asks for "est. n/a" from a sample, so this isn't counted as a bug.
