# Notes

## Open questions about the spec
None.

## Rules that must always hold
1. If I shift all of my query's times, only the offsets change, and by exactly that amount.
2. One landmark of my query counts at most once toward a match, even if I list it twice.
3. No winner is named unless it has the minimum support, and leads its rival by the margin.
4. A match only counts landmarks that the recording really has at that place, within the
   tolerance.
5. When my query is divided, no landmark goes to two segments, and each winner obeys rule 3 within
   its own segment.
6. The order in which I list landmarks doesn't change what's found, and nor does repeating one.
7. No call panics or runs forever, whatever landmarks, settings and rules I give it.
8. A held note counts at most once toward a match, so no landmark of a recording is counted for two
   of my query's.
9. `locate`, under the same rules, names no winner for any gap that `split` leaves, unless that
   winner has a break and cutting leaves nothing of it.
10. With a percentage, no match is listed, and none is named as a winner or as the best of an
    ambiguous verdict, unless it stands out from the chance level of the landmarks that it was judged
    on.
11. Shifting my query, reordering it or repeating its landmarks never changes its chance level. Nor
    does holding a note longer, short of running it into the next.
12. Giving or raising the percentage can only leave a located verdict as it is, or turn it into not
    found.
13. Giving a longest break never changes what `locate` says.
14. A segment whose winner has no break isn't cut, and nor is an ambiguous one.
15. With a longest break, no segment's winner has a break.
16. Dividing my query gives the same segments as dividing just the first landmarks of its notes, with
    positions that point to the same landmarks.

## Other rules
- Another place in the same recording is a rival by default, so a chorus that comes twice is
  ambiguous.
- The margin is a difference, counted in landmarks. It's at least 1, so a tie never has a winner.
- The tolerance is 0 unless it's asked for. Labels are always exact, and so is speed.
- A large chord is paired by its lowest labels, as many as the fan-out allows.
- All matching pairs vote, however common they are.
- Landmarks at the same time aren't paired with each other, and there's no limit on a pair's gap.
- A landmark only votes as one end of a matching pair. Two pairs match if their labels are equal and
  their gaps differ by at most twice the tolerance.
- A match's support is the landmarks that voted within the tolerance of its offset. That's an offset
  that one of them voted for, or else the nearest to their median that gathers them all. So one
  stray landmark can move it by up to the tolerance.
- Offsets in one recording that are within twice the tolerance are one place, and aren't rivals. The
  strongest is reported, or of equals the one whose votes are most evenly on either side, and then
  the earliest.
- Matches with equal support are listed in the order that their recordings were added, and then by
  offset.
- Of equal landmarks in a query, a match gives the position of the first.
- A rival needn't have the minimum support. With no rival at all, the margin is counted from 0, and
  a match that's short of it is not found.
- `split` chooses stretches that each hold the minimum support for one place, so as to explain the
  most landmarks, less (min_support - 1) / 2 for each stretch. It divides each gap between them in
  the same way, as a query of its own. It judges each stretch as `locate` would judge those
  landmarks alone, and leaves out any that's then not found. The percentage and the longest break
  play no part in choosing the stretches.
- With a percentage, `split` then divides each gap that's left again, as a query of its own, with
  twice the minimum support, then the gaps that remain with four times, and so on. This only adds
  segments, and comes before any cutting at breaks. The new gaps are judged under the given rules.
- Of equally good divisions, `split` takes the one whose last stretch ends earliest, then the one
  where that's the stronger match's, and then the one where it's longest.
- Such a segment runs from the first to the last landmark of the place that it was cut for, so there
  can be gaps between segments. Two sources that play at once aren't separated.
- While a gap has a winner, `split` adds a segment with that very verdict. It spans just the winner's
  landmarks if that keeps the verdict. Otherwise it's the gap, trimmed until one landmark less at
  either end would change the verdict, which needn't be the shortest that would do. Each trim is held
  to its own chance level, so the segment's may differ from the gap's.
- With `:other_recordings`, the winner's recording may have other plays in the gap that are just as
  strong. They get their segments along with it, in order of offset, and each is trimmed from just
  the landmarks that its pairs can reach. One that lies between two of those waits for its own gap.
- A gap that's only ambiguous gets no segment. So two equally strong sources that are each left out,
  and share a gap, stay left out.
- Without a longest break, a segment may span any amount of unknown material, if the same offset
  carries on after it.
- A short insert near its host's edge may be missed. By default, 7 landmarks of A, 10 of B and then
  30 more of A are one segment of A.
- In `split`, a landmark that continues a note of the whole query plays no part. Segments, parts and
  gaps consist of the first landmarks of its notes, and every rule here about their verdicts or
  chance levels speaks of those alone. Positions still point into the query as it was given.
- A query's chance level is the support of the strongest match that the first landmarks of its held
  notes get with their times negated, or 0 if they get none. It doesn't depend on the rules.
- A match stands out if 100 times its support is at least the percentage times the chance level,
  exactly. The percentage is a whole number of at least 101, and there's none by default.
- If the strongest match doesn't stand out, the verdict is not found, even where it would have been
  ambiguous. A rival needn't stand out, and the margin is still counted over it.
- A segment gives the chance level of its own landmarks if there's a percentage, and none otherwise.
- The longest break is a whole number of at least 1, and there's none by default. A winner has a
  break wherever two neighbouring landmarks that it counts are more than that far apart, by the
  query's times, whatever lies between them.
- With a longest break, `split` starts from the segments that it gives without one, and cuts each at
  its winner's breaks. Each run of the winner's landmarks gives a part, from the run's first to its
  last. A part is judged by itself, is left out if it's not found, and is cut again if its own winner
  has a break.
- The gaps are then judged again, and a segment that's added for a gap's winner is cut in the same
  way. If that leaves nothing of it, what's on either side of it is still judged, as if each were a
  gap. A weaker play inside its breaks isn't looked for.
