# Notes

## Open questions about the spec
- **Should a segment take in the rest of its last held notes?** It ends at a note's first landmark,
  so the rest falls in the gap, where it begins anew. If that's enough to win, rule 9 gives it a
  segment too. With three new notes to a frame, each lasting five, 50 clean excerpts made 98
  segments, and a long chord can make one for each frame. Running a segment to the end of its notes
  should stop that, but moves its `last`.
- **Should a gap that's ambiguous get a segment?** Only a gap with a winner does. So two equally
  strong sources that each lose their support when they're cut out, and share a gap, are both left
  out. An ambiguous segment there would be a sign of them, but would also report more chance matches.

## Rules that must always hold
1. If I shift all of my query's times, only the offsets change, and by exactly that amount.
2. One landmark of my query counts at most once toward a match, even if I list it twice.
3. No winner is named unless it has the minimum support, and leads its rival by the margin.
4. A match only counts landmarks that the recording really has at that place, within the
   tolerance.
5. When my query is divided, no landmark goes to two segments, and each winner obeys rule 3 within
   its own segment.
6. The order in which I list landmarks doesn't change what's found, and nor does repeating one.
7. No call panics or runs forever, whatever landmarks, settings and rules I give it.
8. A held note counts at most once toward a match, so no landmark of a recording is counted for two
   of my query's.
9. `locate`, under the same rules, names no winner for any gap that `split` leaves.

## Other rules
- Another place in the same recording is a rival by default, so a chorus that comes twice is
  ambiguous.
- The margin is a difference, counted in landmarks. It's at least 1, so a tie never has a winner.
- The tolerance is 0 unless it's asked for. Labels are always exact, and so is speed.
- A large chord is paired by its lowest labels, as many as the fan-out allows.
- All matching pairs vote, however common they are.
- Landmarks at the same time aren't paired with each other, and there's no limit on a pair's gap.
- A landmark only votes as one end of a matching pair. Two pairs match if their labels are equal and
  their gaps differ by at most twice the tolerance.
- A match's support is the landmarks that voted within the tolerance of its offset. That's an offset
  that one of them voted for, or else the nearest to their median that gathers them all. So one
  stray landmark can move it by up to the tolerance.
- Offsets in one recording that are within twice the tolerance are one place, and aren't rivals. The
  strongest is reported, or of equals the one whose votes are most evenly on either side, and then
  the earliest.
- Matches with equal support are listed in the order that their recordings were added, and then by
  offset.
- Of equal landmarks in a query, a match gives the position of the first.
- A rival needn't have the minimum support. With no rival at all, the margin is counted from 0, and
  a match that's short of it is not found.
- `split` chooses stretches that each hold the minimum support for one place, so as to explain the
  most landmarks, less (min_support - 1) / 2 for each stretch. It divides each gap between them in
  the same way, as a query of its own. It judges each stretch as `locate` would judge those
  landmarks alone, and leaves out any that's then not found.
- Of equally good divisions, `split` takes the one whose last stretch ends earliest, then the one
  where that's the stronger match's, and then the one where it's longest.
- Such a segment runs from the first to the last landmark of the place that it was cut for, so there
  can be gaps between segments. Two sources that play at once aren't separated.
- While a gap has a winner, `split` adds a segment with that very verdict. It spans just the winner's
  landmarks if that keeps the verdict. Otherwise it's the gap, trimmed until one landmark less at
  either end would change the verdict, which needn't be the shortest that would do.
- A segment may span any amount of unknown material, if the same offset carries on after it.
- A short insert near its host's edge may be missed. By default, 7 landmarks of A, 10 of B and then
  30 more of A are one segment of A.
- If the start of a segment or a gap cuts a held note, the note begins at its first landmark inside.
