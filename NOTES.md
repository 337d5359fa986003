# Notes

## Open questions about the spec
- **Is another place in the same recording a rival?** The spec asks for the recording "and where", so
  by default it is, and a chorus that comes twice is ambiguous. A caller who only wants the
  recording can say so in the rules.
- **Is the margin a difference or a ratio?** It's a difference, counted in landmarks. It's at least
  1, so a tie never has a winner.
- **Does "noisy" cover landmarks that are a little early or late?** The spec names only missing and
  extra ones. Times are exact by default, and an index can be given a tolerance. Labels are always
  exact, and so is speed.

## Rules that must always hold
1. If I shift all of my query's times, only the offsets change, and by exactly that amount.
2. One landmark of my query counts at most once toward a match, even if I list it twice.
3. No winner is named unless it has the minimum support, and leads its rival by the margin.
4. A match only counts landmarks that the recording really has at that place.
5. When my query is divided, no landmark goes to two segments, and each winner obeys rule 3 within
   its own segment.
6. The order in which I list landmarks doesn't change what's found.
