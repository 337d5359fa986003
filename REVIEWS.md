# Reviews

## 2027-01-08, at c94a458
I called the package from a program of my own, on made-up signals. A landmark is written (time, label), and a frame is a 40th of a second. Times were taken with other jobs running, so they're rough.

I tried:
- The ticket's seven cases, which all hold.
- 12,000 small worlds with chords, held notes, ties and jitter, comparing `split` with the ticket's cutting done through `locate` alone. Every part was there. The answers only differed where a gap would have had a winner (question 1).
- Broadcasts of up to 40 plays with talk between them, with even and bunched labels, with and without a percentage, and with limits from 1 to 80.
- Loops, beeps, 400 copies of one song, a drifting clock, two songs at once, empty lists, and the largest times, tolerance and rules.

I saw no panic, and no answer that README.md or NOTES.md rules out. Both bugs are about time.

### Bugs
**1. With a longest break and `:other_recordings`, `split` takes minutes on a jingle that's often talked over.**
- Input: the library is (10i, i), for i from 0 to 29. For each k from 0 to n - 1, the query has (1000k + 10i, i), for i from 0 to 4 and from 25 to 29. The rules are `Rules { rivals: :other_recordings, longest_break: 50 }`.
- Right answer: well under a second. With n = 8,000 and no limit, `split` gives the very same segments in 0.06 s. README.md says that a limit takes "about half as long again", or "more" if most parts aren't found, which doesn't prepare anyone for 1,700 times as long.
- What it did: 1.9 s for n = 1,000, 9.7 s for 2,000, 32 s for 4,000 and 110 s for 8,000.
- A few plays are enough in a large library. I used 1,000 recordings like the benchmark's and one jingle, with a tolerance of 1, `:other_recordings`, 200 percent and a limit of 80. The jingle came every two minutes amid unknown material, and was heard as four runs of six landmarks. Ten plays took 28 s, and twenty (44,000 landmarks) took 96 s. Without the limit, the same segments took 6 s and 14 s.

**2. `split` takes minutes on one long held chord, at the default rules.**
- Input: the tolerance is 1. The recording has labels 6 to 11 at every time from 0 to n - 1, and labels 0 to 5 at every time from 1 to n - 1. The query is the recording itself.
- Right answer: about a second at most. With n = 48,000, which is a drone of 20 minutes, `locate` takes 0.014 s for the whole query. README.md warns that a chord may get a segment for each frame, but says that `split` takes two or three times as long as locating each part, and these parts have a dozen landmarks each.
- What it did: 0.4 s for n = 2,400, 10 s for 12,000, 37 s for 24,000 and 176 s for 48,000.

### For the owner to decide
README.md or NOTES.md names each of these, and each could hurt a user.

1. **Should talk still be logged as airtime when the song is faintly heard under it?** The ticket says that a part that's not found is left out, but rule 9 brings such parts back, joined across their breaks. This is NOTES.md's open question, and it isn't rare.
   - I made 20 broadcasts like the ticket's, with 5% of the song's landmarks surviving the talk, and a limit of one second. In 13, the talk got a segment whose winner has a break, one of them 25 s long on 11 landmarks. The log averaged 52 s in place of 40. With 3% surviving it was 3 of 20, and with 10% all 20. Giving 200 percent changed none of those counts.
   - In small: the library is (10i, i), for i from 0 to 199. The query has i from 0 to 9 and from 60 to 69, and 20, 21, 30, 31, 40, 41, 50 and 51. With a limit of 50, the ticket gives positions 0 to 9 and 18 to 27. `split` gives 10 to 17 as well, with three breaks in it.
   - A shorter limit can so log more. The ticket's "twice" is two segments with a limit of 10, and one that spans the whole break with a limit of 9.
2. **Should two plays be logged if either would be alone?** One play of 5 landmarks, a break and 5 more gets a segment. Two such plays in a row get none, since their gap is ambiguous. With bug 1's query and the default rivals, 250 plays gave no segment.
3. **Should a song that's in the library twice be cut?** It's ambiguous, so its segment still takes in the talk: 70 s, where 40 were heard. The ticket asks for this, but a single and its album track would be enough to cause it.
4. **Should a held chord be one play?** In bug 2, a recording that's split against itself gives 47,999 segments, each a winner at an offset of its own. All but the first are at the wrong offset. A minute of it gives 2,399, even with 200 percent and a limit of 80.
5. **Should a short insert near its host's edge be found?** With 7 landmarks of A, 10 of B and 30 of A, B is never named. With a limit of 50, only the last 30 get a segment.
6. **Should the default fan-out cope with dense frames?** A clean excerpt of 40 frames that has lost the lower half of its labels is found with 8 peaks to a frame. With 13 it's not found, though all 251 of its landmarks are in the recording.
7. **Should there be a percentage by default?** With 100 songs whose labels bunch low, a broadcast of 40 plays gave 268 segments. At 200 percent it gave 40.

## 2027-01-08, a second review, at 0fcb0da
I looked where the review above didn't. Times are rough again. I tried:
- Adding the package to a new project, running README.md's examples there, proving it there and releasing. All of that works.
- Sound that I synthesized and put through a peak picker: 60 tunes, and noisy excerpts that start between frames. No known excerpt got a wrong winner, and at 200 percent no unknown one got any. I had no recorded audio.
- Faint plays with a known answer, back to back, against 100 songs whose labels bunch low, and singly against 1,000. I compared `split` with locating each play.
- 11,000 repeating patterns, to look for slow ones, and an hour's recording played up to 10% fast.
- Hum, a shared drum pattern, echoes, excerpts that start inside a chord, 40,000 recordings, odd and repeated names, a copied index, and labels that differ only in their high bits.

I saw no panic, and no answer that README.md or NOTES.md rules out. The bug is about time. Questions 8 and 9 are likelier to hurt a user.

### Bugs
The numbers carry on from the review above.

**3. With `:other_recordings`, `split` can take minutes on a repeated jingle without a longest break too.** It's like bug 1, so try a cure for that on this as well.
- Input: the tolerance is 1, and the library is (10i, i), for i from 0 to 19. One play is (-1, 0), (11, 1), (19, 2), (31, 3), (39, 4), (51, 5), (59, 6), (151, 15), (163, 16), which is case 6 of the ticket on held notes. The query has it n times, each 1,000 later than the last. The rules are `Rules { rivals: :other_recordings }`.
- Right answer: well under a second, since README.md says that `split` takes two or three times as long as locating each part. With (71, 7) in place of (151, 15), 8,000 plays give 8,000 segments in 0.13 s.
- What it did: it gave n segments, in 1.7 s for n = 1,000, 6.9 s for 2,000, 30 s for 4,000 and 129 s for 8,000. I only saw minutes with thousands of like plays.

### For the owner to decide
Each of these follows from rules that the tickets or NOTES.md give, so I don't count it as a bug.

Questions 8 and 9 use `song` from tests/broadcast.tests. The tolerance is 1, and the library is songs 0 to 99. *Play n* is ten seconds of song n, heard faintly under other music: the first 50 landmarks that `song(n)` lists with a time under 400, and all of `song(1000 + n)`'s with a time under 400, with 400n added to each time.

8. **Should `split` at 200 percent lose a play because of the plays beside it?** Of plays 0 to 11, `locate` finds nine when it's given each alone, with supports of 42 to 53, and so does `split`. Given all twelve as one query, `split` logs only 0, 1 and 7, and gives no sign of the others.
   - In 20 such broadcasts with jitter, it lost 58 of the 134 plays that are found alone. Each was in a gap that's *not found*. README.md only warns of plays in a gap that's ambiguous.
   - A *higher* minimum support logs more. With 20, `split` logs ten of the twelve, and with 4 it names none. So the minimum still has to be tuned, though README.md offers 200 percent in place of that.
9. **Should `split` name the wrong song where `locate` names the right one?** At the default rules, `locate` finds play 84 with a support of 48, against a rival's 21. `split` gives the same query nine segments. Eight are ambiguous, and the only winner is song 87, with 9. Of plays 0 to 99, each given alone, there are 15 that `locate` finds and `split` never names as a winner. That's the harm that the ticket on held notes called fault 2, but rule 9 only covers gaps, and here the play is under other segments.
10. **Should an exact excerpt that starts inside a held chord be given to another recording?** The tolerance is 1. "slow" holds labels 0 to 3 at times 0 to 99, and 4 to 7 at 100 to 199. "fast" holds the same chords at 0 to 19 and 20 to 39. The query is slow from time 80 on. It's found in fast, with a support of 8, even at 200 percent, and `matches` doesn't list slow at all.
11. **Should a steady tone count in every frame, at the default settings?** I added one label at every frame to a recording, and to a clean ten seconds of another song. The hum gets 403 and the true song 204. The verdict is ambiguous between two places in the wrong recording, which wins with `:other_recordings`. At 200 percent it's not found. It's slow too: with peaks picked in every frame, dividing two minutes against an hour's library took 33 s, and 0.4 s with a tolerance of 1.
12. **Should a song over a drum machine be refused at 200 percent?** I gave 20 songs one regular beat, which made about 60% of their landmarks. A clean ten seconds of each is found without a percentage, and none is at 200, since the beat is the same backwards.
13. **Should README.md's figures for speed use labels that bunch low, as in music?** Against 1,000 such songs of a minute each, `locate` took 9 s for two unknown minutes (4,800 landmarks), and `split` took 19 s. Together they peaked at 2.5 GB above the index's. README.md's only figure for a query's memory is 5 GB for 200,000 landmarks, with even labels.
