# Notes

## Open questions about the spec
None.

## Rules that must always hold
1. If I shift all of my query's times, only the offsets change, and by exactly that amount. Its
   chance level stays as it is.
2. The order in which I list landmarks doesn't change what's found, or the chance level, and nor
   does repeating one.
3. A note of my query counts at most once toward a match, however long it's held and however often
   I list its landmarks. So no landmark of a recording is counted for two of my query's.
4. A match only counts landmarks that the recording really has at that place, within the
   tolerance.
5. No winner is named unless it has the minimum support, and leads its rival by the margin. That
   goes for each segment's winner too, within its own segment.
6. With a percentage, no match is listed, and none is named as a winner or as the best of an
   ambiguous verdict, unless it stands out from the chance level of the landmarks that it was judged
   on.
7. Giving or raising the percentage can only leave a located verdict as it is, or turn it into not
   found.
8. Holding a note longer, short of running it into the next, never changes my query's chance level.
9. Dividing my query gives the same segments as dividing just the first landmarks of its notes, with
   positions that point to the same landmarks.
10. When my query is divided, no landmark goes to two segments.
11. `locate`, under the same rules, names no winner for any gap that `split` leaves, unless that
    winner has a break and cutting leaves nothing of it.
12. With a longest break, no segment's winner has a break. It cuts no other segment, not even an
    ambiguous one, and never changes what `locate` says.
13. No call panics or runs forever, whatever landmarks, settings and rules I give it.

## Other rules
Matches and verdicts:
- Labels are always exact, and so is speed.
- Landmarks at the same time aren't paired with each other, and there's no limit on a pair's
  spacing. A large chord is paired by its lowest labels, as many as the fan-out allows.
- A landmark only votes as one end of a matching pair, and all such pairs vote, however common they
  are. Two pairs match if their labels are equal and their spacings differ by at most twice the
  tolerance.
- A match's support is the landmarks that voted within the tolerance of its offset. That's an offset
  that one of them voted for, or else the nearest to their median that gathers them all. So one
  stray landmark can move it by up to the tolerance.
- Of the offsets that are merged into one place, the strongest is reported, or of equals the one
  whose votes are most evenly on either side, and then the earliest.
- Matches with equal support are listed in the order that their recordings were added, and then by
  offset.
- Of equal landmarks in a query, a match gives the position of the first.
- The margin is at least 1, so a tie never has a winner.

Dividing:
- Each stretch that `split` chooses holds the minimum support for one place, and runs from the first
  to the last of those landmarks. Each costs (min_support - 1) / 2 against the landmarks that are
  explained. Each gap between the stretches is divided in the same way, as a query of its own.
- Of equally good divisions, `split` takes the one whose last stretch ends earliest, then the one
  where that's the stronger match's, and then the one where it's longest.
- The segment for a gap's winner has that very verdict. It spans just the winner's landmarks if that
  keeps the verdict. Otherwise it's the gap, trimmed until one landmark less at either end would
  change the verdict, which needn't be the shortest that would do. Each trim is held to its own
  chance level, so the segment's may differ from the gap's.
- With `:other_recordings`, the recording that wins a gap may have other plays in it that are just
  as strong. They get their segments along with the winner, in order of offset, and each is trimmed
  from just the landmarks that its pairs can reach. One that lies between two of those waits for its
  own gap.
- If cutting leaves nothing of a gap's winner, what's on either side of it is still judged, as if
  each were a gap. A weaker play inside its breaks isn't looked for.
