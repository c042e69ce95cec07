# Notes

## Open questions about the spec
None.

## Rules that must always hold
1. When my scheme is a state machine, each count is what I'd get by trying every mistake on every valid code, however many codes there are.
2. A figure that came from a sample is always labeled as an estimate.
3. Swapping two equal symbols never counts as a mistake, either caught or missed.
4. Each missed error comes with two different codes, both valid, and exactly that error turns one into the other.
5. I'm never shown 100% for mistakes of which one was missed.
6. A scheme is refused for its size exactly when some position has more states than my limit, and I'm told the first such position.
7. The limit never changes a figure: any two limits that let a machine be built give the same report.
8. Of two schemes that have scores, one ranks above the other exactly when its unrounded score is higher, however slightly.
9. A score or rank that depends on a sample is always labeled as an estimate.
10. A score is 100% only if no mistake that it covers was missed.
11. A printed percentage is less than one unit of its last place away from the unrounded figure.
12. The number of places changes only the digits that are printed, and never a count, a rank, the order of the rows or a label.
13. A sampled report names every character that it counted as a caught look-alike without asking my validator.
14. A format that's given a length outside 1 to 1,000 is always refused, and never ends my program.
15. Every sample that an earlier version gave, with a length of up to 1,000, keeps its figures, misses and example codes.

## Other rules
- A doubled-symbol error is the twin error, as in 33 for 44. Typing a symbol twice isn't examined, since the length always catches it, and 122 for 112 is a substitution.
- A gap is one symbol, as in 321 for 123, unless I ask for wider ones too. Each width is reported separately.
- One missed error is a kind, a position and two symbols, such as "09 swapped at position 3". It comes with the number of codes that it's missed in, and one pair of them.
- A look-alike from outside the format is always caught, and my validator isn't asked about it.
- In the line that names those look-alikes, a character that's unsafe to print, such as a newline, is written as its code point, as in "U+000A". The list that my program reads has the character itself.
- An estimate gives the size of its sample, and no margin of error.
- A machine is refused at the first state that's over its limit, and my step isn't called again. It's never sampled in place of being counted.
- A symbol is one Unicode code point, so a letter with a combining accent is two symbols.
- Look-alike groups don't chain: "17" and "1I" don't make 7 look like I. A pair that's in two groups counts once.
- A substitution or a doubled-symbol error only types symbols that its positions allow, so that a narrow position doesn't flatter the scheme. A swap or a look-alike may put a character where it isn't allowed, and that counts as caught.
- A percentage is rounded to the nearest from the exact figure, and a half goes up, but a figure with a miss stops one unit of its last place short of 100%. Nothing like that applies at the other end, so "0%" may stand for a few mistakes caught.
- I can print a rate, a score or either table with 0 to 10 places, and get 2 unless I say. Any other number is refused, even if all there is to print is "n/a".
- Where no mistake of a kind can be made, the rate is "n/a", and not 100%. An "n/a" that comes from a sample prints as "est. n/a", even for the neighbor swap or the doubled symbol of a one-symbol code. Only a swap across a gap that's too wide for the code is plain "n/a" in a sample's row of a ranking.
- A scheme with no valid code is refused, and gets no report.
- The order in which I list a mix's kinds doesn't matter. A ranking's heading and columns, and the kinds that a score left out, are in the order of a report's columns, and have no kind that weighs 0.
- A mix with several faults is refused for the first one in my list. A ranking is refused for a repeated name before any report is scored.
- Two names are the same only if their text is, so "Luhn" and "luhn" differ.
- An estimated rank prints as "est. 1". A scheme with no weakest kind has "none" in that column.
