# Reviews

## 2027-01-08, at c94a458
I called the package from a program of my own, on made-up signals. A landmark is written (time, label), and a frame is a 40th of a second. Times were taken with other jobs running, so they're rough.

I tried:
- The ticket's seven cases, which all hold.
- 12,000 small worlds with chords, held notes, ties and jitter, comparing `split` with the ticket's cutting done through `locate` alone. Every part was there. The answers only differed where a gap would have had a winner (question 1).
- Broadcasts of up to 40 plays with talk between them, with even and bunched labels, with and without a percentage, and with limits from 1 to 80.
- Loops, beeps, 400 copies of one song, a drifting clock, two songs at once, empty lists, and the largest times, tolerance and rules.

I saw no panic, and no answer that README.md or NOTES.md rules out. Both bugs are about time.

### Bugs
**1. With a longest break and `:other_recordings`, `split` takes minutes on a jingle that's often talked over.**
- Input: the library is (10i, i), for i from 0 to 29. For each k from 0 to n - 1, the query has (1000k + 10i, i), for i from 0 to 4 and from 25 to 29. The rules are `Rules { rivals: :other_recordings, longest_break: 50 }`.
- Right answer: well under a second. With n = 8,000 and no limit, `split` gives the very same segments in 0.06 s. README.md says that a limit takes "about half as long again", or "more" if most parts aren't found, which doesn't prepare anyone for 1,700 times as long.
- What it did: 1.9 s for n = 1,000, 9.7 s for 2,000, 32 s for 4,000 and 110 s for 8,000.
- A few plays are enough in a large library. I used 1,000 recordings like the benchmark's and one jingle, with a tolerance of 1, `:other_recordings`, 200 percent and a limit of 80. The jingle came every two minutes amid unknown material, and was heard as four runs of six landmarks. Ten plays took 28 s, and twenty (44,000 landmarks) took 96 s. Without the limit, the same segments took 6 s and 14 s.

**2. `split` takes minutes on one long held chord, at the default rules.**
- Input: the tolerance is 1. The recording has labels 6 to 11 at every time from 0 to n - 1, and labels 0 to 5 at every time from 1 to n - 1. The query is the recording itself.
- Right answer: about a second at most. With n = 48,000, which is a drone of 20 minutes, `locate` takes 0.014 s for the whole query. README.md warns that a chord may get a segment for each frame, but says that `split` takes two or three times as long as locating each part, and these parts have a dozen landmarks each.
- What it did: 0.4 s for n = 2,400, 10 s for 12,000, 37 s for 24,000 and 176 s for 48,000.

### For the owner to decide
README.md or NOTES.md names each of these, and each could hurt a user.

1. **Should talk still be logged as airtime when the song is faintly heard under it?** The ticket says that a part that's not found is left out, but rule 9 brings such parts back, joined across their breaks. This is NOTES.md's open question, and it isn't rare.
   - I made 20 broadcasts like the ticket's, with 5% of the song's landmarks surviving the talk, and a limit of one second. In 13, the talk got a segment whose winner has a break, one of them 25 s long on 11 landmarks. The log averaged 52 s in place of 40. With 3% surviving it was 3 of 20, and with 10% all 20. Giving 200 percent changed none of those counts.
   - In small: the library is (10i, i), for i from 0 to 199. The query has i from 0 to 9 and from 60 to 69, and 20, 21, 30, 31, 40, 41, 50 and 51. With a limit of 50, the ticket gives positions 0 to 9 and 18 to 27. `split` gives 10 to 17 as well, with three breaks in it.
   - A shorter limit can so log more. The ticket's "twice" is two segments with a limit of 10, and one that spans the whole break with a limit of 9.
2. **Should two plays be logged if either would be alone?** One play of 5 landmarks, a break and 5 more gets a segment. Two such plays in a row get none, since their gap is ambiguous. With bug 1's query and the default rivals, 250 plays gave no segment.
3. **Should a song that's in the library twice be cut?** It's ambiguous, so its segment still takes in the talk: 70 s, where 40 were heard. The ticket asks for this, but a single and its album track would be enough to cause it.
4. **Should a held chord be one play?** In bug 2, a recording that's split against itself gives 47,999 segments, each a winner at an offset of its own. All but the first are at the wrong offset. A minute of it gives 2,399, even with 200 percent and a limit of 80.
5. **Should a short insert near its host's edge be found?** With 7 landmarks of A, 10 of B and 30 of A, B is never named. With a limit of 50, only the last 30 get a segment.
6. **Should the default fan-out cope with dense frames?** A clean excerpt of 40 frames that has lost the lower half of its labels is found with 8 peaks to a frame. With 13 it's not found, though all 251 of its landmarks are in the recording.
7. **Should there be a percentage by default?** With 100 songs whose labels bunch low, a broadcast of 40 plays gave 268 segments. At 200 percent it gave 40.
