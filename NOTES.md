# Notes

## Open questions about the spec
- **Is another place in the same recording a rival?** The spec asks for the recording "and where", so
  by default it is, and a chorus that comes twice is ambiguous. A caller who only wants the
  recording can say so in the rules.
- **Is the margin a difference or a ratio?** It's a difference, counted in landmarks. It's at least
  1, so a tie never has a winner.
- **Does "noisy" cover landmarks that are a little early or late?** The spec names only missing and
  extra ones. Times are exact by default, and an index can be given a tolerance. Labels are always
  exact, and so is speed.
- **Should a recording's landmark count only once, too?** The spec limits only the query's. With a
  tolerance of 1, three notes that are each reported in three frames have a support of 9, and win.
  Of 100 unknown excerpts whose peaks lasted five frames, 4 got a winner among 300 recordings, and
  14 did with a tolerance of 2. Matching one to one should stop that, but changes what support means.
- **Should a large chord's pairs be spread over its labels?** A landmark is paired with the lowest
  labels of the next chord. With 13 peaks to a frame, a clean excerpt of 266 landmarks that had lost
  the lower half of its labels wasn't found. A `fan_out` of 13 finds it, with three times the pairs.
- **Should a long stretch that nothing explains end a segment?** It doesn't, if the same offset
  carries on after it. Five landmarks on each side of 1,000 unknown ones make one segment, with a
  winner. Ending it there needs a limit on the gap, which the spec doesn't give.
- **Should an insert with the minimum support always be reported?** It's lost if cutting it out would
  strand too much of its host. By default, 7 landmarks of A, 10 of B and then 30 more of A are one
  segment of A. A lower cost for each stretch would find B, but lets chance cut sources in two.
- **Should pairs that are very common be ignored?** They all vote, so a hum can take a minute and
  gigabytes, as README.md says. Ignoring them would be fast, but could hide a winner's rival.

## Rules that must always hold
1. If I shift all of my query's times, only the offsets change, and by exactly that amount.
2. One landmark of my query counts at most once toward a match, even if I list it twice.
3. No winner is named unless it has the minimum support, and leads its rival by the margin.
4. A match only counts landmarks that the recording really has at that place, within the
   tolerance.
5. When my query is divided, no landmark goes to two segments, and each winner obeys rule 3 within
   its own segment.
6. The order in which I list landmarks doesn't change what's found, and nor does repeating one.
7. No call panics or runs forever, whatever landmarks, settings and rules I give it.

## Other rules
- Landmarks at the same time aren't paired with each other, and there's no limit on a pair's gap.
- A landmark only votes as one end of a matching pair. Two pairs match if their labels are equal and
  their gaps differ by at most twice the tolerance.
- A match's support is the landmarks that voted within the tolerance of its offset. That's an offset
  that one of them voted for, or else the nearest to their median that gathers them all. So one
  stray landmark can move it by up to the tolerance.
- Offsets in one recording that are within twice the tolerance are one place, and aren't rivals. The
  strongest is reported, or of equals the one whose votes are most evenly on either side, and then
  the earliest.
- Matches with equal support are listed in the order that their recordings were added, and then by
  offset.
- Of equal landmarks in a query, a match gives the position of the first.
- A rival needn't have the minimum support. With no rival at all, the margin is counted from 0, and
  a match that's short of it is not found.
- `split` chooses stretches that each hold the minimum support for one place, so as to explain the
  most landmarks, less (min_support - 1) / 2 for each stretch. It divides each gap between them in
  the same way, as a query of its own. It judges each stretch as `locate` would judge those
  landmarks alone, and leaves out any that's then not found.
- Of equally good divisions, `split` takes the one whose last stretch ends earliest, then the one
  where that's the stronger match's, and then the one where it's longest.
- A segment runs from the first to the last landmark of the place that it was cut for, so there can
  be gaps between segments. Two sources that play at once aren't separated.
