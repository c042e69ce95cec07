# Notes

## Open questions about the spec
- **What is a doubled-symbol error?** It's taken to be the classic twin error, in which a doubled symbol is typed as another one, as in 33 for 44. Typing a symbol twice changes a code's length, so the length alone always catches it. Doubling the wrong symbol, as in 122 for 112, is counted as a substitution.
- **How wide is a gap?** One symbol, as in 321 for 123, unless the caller asks for wider gaps too. Each width is reported separately.
- **What is one "missed error"?** A kind of mistake, a position and the two symbols, such as "09 swapped at position 3". It may be missed in billions of codes, so it comes with their count and with one pair of them.
- **Is a look-alike from outside the alphabet always caught?** It's taken to be, and `estimate` doesn't ask the validator. That flatters one which tidies its input: if it reads O as 0, a D typed as O may pass, and the report still says that it's caught. The alternative is to ask about such codes, which every validator would then have to cope with.
- **How small is a "small state machine"?** `count` has no limit, so a large one can use up the memory. Five digits with a `step` that forgets its modulus take 6 GB in the first 15 s. Twenty digits that start with two mod 97 check digits have 9,700 states, and take over half a minute and 2 GB. The alternative is a limit that the caller can raise, with a failure that suggests `estimate`.
- **Should an estimate say how sure it is?** It gives just the size of its sample, so a rare miss can leave it at "est. 100.00%". The alternative is a margin of error beside each figure.

## Rules that must always hold
1. When my scheme is a state machine, each count is what I'd get by trying every mistake on every valid code, however many codes there are.
2. A figure that came from a sample is always labeled as an estimate.
3. Swapping two equal symbols never counts as a mistake, either caught or missed.
4. Each missed error comes with two different codes, both valid, and exactly that error turns one into the other.
5. I'm never shown 100% for mistakes of which one was missed.

## Other rules
- A symbol is one Unicode code point, so a letter with a combining accent is two symbols.
- Look-alike groups don't chain: "17" and "1I" don't make 7 look like I. A pair that's in two groups counts once.
- A substitution or a doubled-symbol error only types symbols that its positions allow, so that a narrow position doesn't flatter the scheme. A swap or a look-alike may put a character where it isn't allowed, and that counts as caught.
- Percentages are rounded down to two places. Where no mistake of a kind can be made, the rate is "n/a", and not 100%.
- A scheme with no valid code is refused, and gets no report.
