# Notes

## Rules that must always hold
1. When my scheme is a state machine, each count is what I'd get by trying every mistake on every valid code, however many codes there are.
2. A figure, a score or a rank that depends on a sample is always labeled as an estimate.
3. Swapping two equal symbols never counts as a mistake, either caught or missed.
4. Each missed error comes with two different codes, both valid, and exactly that error turns one into the other.
5. A rate or a score is 100% only if no mistake that it covers was missed.
6. A scheme is refused for its size exactly when some position has more states than my limit, and I'm told the first such position. Any two limits that let it be built give the same report.
7. Of two schemes that have scores, one ranks above the other exactly when its unrounded score is higher, however slightly.
8. A printed percentage is less than one unit of its last place away from the unrounded figure. The number of places changes only those digits, and never a count, a rank, the order of the rows or a label.
9. A sampled report names every character that it counted as a caught look-alike without asking my validator.
10. A format that's given a length outside 1 to 1,000 is always refused, and never ends my program.

## Other rules
- A symbol is one Unicode code point, so a letter with a combining accent is two symbols.
- Look-alike groups don't chain: "17" and "1I" don't make 7 look like I. A pair that's in two groups counts once.
- Typing a symbol twice isn't examined, since the length always catches it, and 122 for 112 is a substitution.
- A doubled-symbol error, like a substitution, only types symbols that its positions allow, so that a narrow position doesn't flatter the scheme. A swap may put a symbol where it isn't allowed, and that counts as caught.
- A machine that's over its limit is never sampled in place of being counted.
- An estimate gives the size of its sample, and no margin of error.
- In the line that names a sample's unasked look-alikes, a character that's unsafe to print, such as a newline, is written as its code point, as in "U+000A". The list that my program reads has the character itself.
- A rate or a score that prints as "0%" may stand for a few mistakes caught.
- Where no mistake of a kind can be made, the rate is "n/a", and not 100%. An "n/a" that comes from a sample prints as "est. n/a", even for the neighbor swap or the doubled symbol of a one-symbol code. Only a swap across a gap that's too wide for the code is plain "n/a" in a sample's row of a ranking.
- A number of places outside 0 to 10 is refused even if all there is to print is "n/a".
- The order in which I list a mix's kinds doesn't matter. A ranking's heading and columns, and the kinds that a score left out, are in the order of a report's columns, and have no kind that weighs 0.
- Of several faults, I'm told the first. A format's alphabet is checked before its length, and the positions that I narrow before their symbols. A mix is checked in the order of my list. A ranking is refused for a repeated name before any report is scored.
- Two names are the same only if their text is, so "Luhn" and "luhn" differ.
- An estimated rank prints as "est. 1". A scheme with no weakest kind has "none" in that column.
