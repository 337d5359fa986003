# landmarks
This package finds which long recording a short, noisy excerpt came from, and where. It can also divide a broadcast, or any spliced query, among the recordings that were played in it.

You supply recordings and queries as *landmarks*, which are timed events with a label, such as spectral peaks and their frequency bins. The package pairs each landmark with a few that follow, indexes the pairs by their labels and spacing, and lets a query's pairs vote for a recording and an offset. It tolerates missing and extra landmarks.

Add it to your project with `stet add DIR local/landmarks`, where DIR is this folder.

## Locating an excerpt
Add your recordings to an `Index`, and give the excerpt to `locate`.

```stet
import local/landmarks { Index, Landmark }

fn main() {
  song = List.filled_by(1000, step => Landmark { time: step * 10, label: step.pow(3) % 1009 })
  var index = Index()
  index.add("song", song)

  // This excerpt has a clock of its own, and has lost some of its landmarks.
  heard = song[300..330].filter(peak => peak.label % 3 != 0)
  query = heard.map(peak => Landmark { ..peak, time: peak.time - 3000 })

  match index.locate(query) {
    :found(winner) => Console.print("{winner.recording} at {winner.offset}")
    :ambiguous(best, rival) => Console.print("{best.recording} or {rival.recording}")
    :not_found => Console.print("not in the library")
  }
}
```

It prints:

```text
song at 3000
```

So the excerpt's time 0 is the song's time 3000. A match's *support* is the number of the query's landmarks that voted for it. A winner needs enough support, and a clear lead over its rivals.

## Logging a broadcast
Give the broadcast to `split`, which returns a *segment* for each play that it finds.

```stet
import local/landmarks { Index, Landmark, Rules }

// Makes up a sound with a landmark every 10 ticks.
fn sound(seed: Int) -> List<Landmark> {
  List.filled_by(1000, step => Landmark { time: step * 10, label: (step.pow(3) + seed) % 1009 })
}

// Returns a sound's landmarks with times in from..to, as they're heard from time `at` on.
fn aired(source: [Landmark], from: Int, to: Int, at: Int) -> List<Landmark> {
  source
    .filter(peak => from <= peak.time < to)
    .map(peak => Landmark { ..peak, time: peak.time - from + at })
}

fn main() {
  (harbor, orchard, talk) = (sound(1), sound(2), sound(3))
  var index = Index()
  index.add("harbor", harbor)
  index.add("orchard", orchard)

  // A presenter talks over the middle of the first song.
  broadcast = aired(harbor, 0, 400, at: 0)
    + aired(talk, 400, 700, at: 400)
    + aired(harbor, 700, 1000, at: 700)
    + aired(orchard, 2000, 2500, at: 1000)

  for segment in index.split(broadcast, Rules { percentage: 200, longest_break: 80 }) {
    (start, end) = (broadcast[segment.first].time, broadcast[segment.last].time)
    winner = segment.verdict.winner() else {
      Console.print("{start} to {end}: ambiguous")
      continue
    }

    Console.print("{start} to {end}: {winner.recording}, with {winner.support()} landmarks")
  }
}
```

It prints:

```text
0 to 390: harbor, with 40 landmarks
700 to 990: harbor, with 30 landmarks
1000 to 1490: orchard, with 50 landmarks
```

**Give `split` a percentage of 200,** as this example does. A match then needs twice the support that it could get by chance. Without a percentage, nothing tells a chance match from a short true play, and `split` can name the wrong recording.

The longest break ends a segment wherever its song drops out for more than 80 ticks. Without it, harbor would get one segment that takes in the talk. Make it longer than a song's landmarks are ever apart while it can be heard.

demo/main.stet is a longer example, with jitter, false peaks and a splice. Read [Limits](#limits) before you rely on the answers.

## Reference
### Calls
| Call | What it does |
|-|-|
| `Index(settings)` | Makes an empty library, in memory. The settings are optional. |
| `add(name, landmarks)` | Adds a recording. It fails with `NameTaken` if `has(name)`. |
| `locate(query, rules)` | Returns a `Verdict`: `:found(winner)`, `:ambiguous(best, rival)` or `:not_found`. Its `winner()` is none unless it's found. The rules are optional. |
| `split(query, rules)` | Returns the `Segment`s of a spliced query, in time order. Each has a `verdict`, and the positions in the query of its `first` and `last` landmarks. If the rules have a percentage, it has its own `chance_level` too, and otherwise that's none. |
| `matches(query, min_support, per_recording, percentage)` | Lists every match with that much support, strongest first, and names no winner. `per_recording` is an optional limit. With the optional `percentage`, it lists only those that stand out. |
| `chance_level(query)` | Estimates the support that the query could get by chance. |

A `Match` has the `recording`'s name, an `offset`, and the positions in the query of the `landmarks` that voted for it. Its `support()` is how many there are. **Recording time = query time + offset,** so making a query's times later by 5 lowers its offsets by 5.

### Settings and rules
| `Settings` | Default | Meaning |
|-|-|-|
| `tolerance` | 0 | How early or late a query's landmark may be. Keep it well under half the usual time between separate notes of one label. A tolerance that's large beside that time runs them together into one held note, and leaves little to match. |
| `fan_out` | 4 | How many later landmarks each one in a recording is paired with. Make it at least the number that share one time, or an excerpt that has lost its low labels won't be found. |
| `query_fan_out` | 12 | The same for a query. Raise it if most of a query's landmarks are false. |

| `Rules` | Default | Meaning |
|-|-|-|
| `min_support` | 8 | How many landmarks a winner needs. |
| `min_margin` | 4 | How many more than its strongest rival it needs. A rival needn't have the minimum support, and with no rival the margin is counted from 0. |
| `rivals` | `:other_places` | Another offset in the same recording is a rival too. With `:other_recordings` it isn't, so a repeated chorus can still win. |
| `percentage` | none | How far the strongest match has to stand out from chance. It's a whole number of at least 101. Check one from outside with `Percentage.of(n)`. |
| `longest_break` | none | How long a segment's winner may drop out before `split` cuts the segment there. It's a whole number of at least 1, in the same unit as times. Check one from outside with `LongestBreak.of(n)`. Only `split` uses it. |

### Landmarks and held notes
Times are whole numbers in any one unit, less than 2^61 from zero. Check one from outside with `Time.of(n)`. A label is any Int. Landmarks may be in any order, and equal ones are taken as one.

A landmark *continues* an earlier one if it has the same label and is later by no more than twice the tolerance. A chain of these is one *held note*, however long it lasts and whatever other labels come between. In recordings and queries alike, a note is taken as its first landmark alone, and a match gives that one's position. The others aren't paired and use none of a fan-out. Without a tolerance, no note is held.

### Chance
Chance matches get stronger with longer queries, larger libraries, fewer labels and more tolerance, so no fixed minimum support suits every query. In place of tuning that by hand, give a percentage of 200.

A query played backwards has the same labels and density, and should only match by chance. So its *chance level* is the support of the strongest match that the first landmarks of its notes get with their times negated, in any recording and however weak, or 0 if they get none. It doesn't depend on the rules. A match *stands out* if 100 times its support is at least the percentage times the chance level.

With a percentage, `locate` says not found if the strongest match doesn't stand out, even where it would have been ambiguous. A rival needn't stand out, and the margin is still counted over it.

### Segments, gaps and parts
`split` takes just the first landmarks of the query's notes, in order of time and then of label. Segments, gaps and parts consist of those alone, though positions still point into the query as you gave it. So a held chord is logged once. A cut can fall inside a chord, and one segment can end at the very time that the next begins.

A *gap* is all of the notes before the first segment, between two neighbours or after the last, or the whole query if there are no segments. A winner has a *break* wherever two neighbouring landmarks that it counts are more than the longest break apart, by the query's times. It makes no difference whether silence, other landmarks or the rest of a held note lies between them.

`split` works in four stages. With a percentage, it holds whatever it judges to the chance level of those landmarks alone.
1. It chooses the stretches that explain the most landmarks, without regard to the percentage or the longest break. It then judges each stretch by itself, and each that's found or ambiguous becomes a segment.
2. It judges each gap. A gap's winner gets a segment, and a gap that's only ambiguous gets none.
3. With a percentage, it looks for faint plays that short chance matches have crowded out. It divides each gap again, as a query of its own, with twice the minimum support, then the gaps that remain with four times, and so on. This only adds segments, and the new gaps are judged under your own rules.
4. With a longest break, it cuts each segment whose winner has one. The breaks separate the winner's landmarks into runs, and each run gives a *part*, which is all of the notes from its first to its last. Each part is judged by itself. One that's not found is left out, and one whose own winner has a break is cut again. The gaps that this leaves are judged too, and their winners are cut in the same way.

A segment can have landmarks inside it that its winner doesn't explain, such as a short insert, or unknown material if the source carries on after it. Without a longest break, there can be any amount of that. The winner's `landmarks` say which it does explain. A segment may also reach past them, where it needs to in order to keep its verdict.

## Limits
**Matching**
- With a tolerance, an offset can be out by that much, even for an excerpt whose own landmarks are on time.
- An excerpt that starts inside a held chord can be given to another recording, even at 200 percent. The chord seems to begin where the excerpt does, so it matches a recording that holds it for just that long.
- Without a tolerance, a steady tone counts in every frame, and can outvote the song. A tolerance of 1 cures that.

**The percentage**
- It estimates chance, and doesn't rule it out. An unknown query can be lucky forwards and unlucky backwards.
- A very short query often has a chance level of 0, from which anything stands out. The minimum support still guards those, so keep it.
- A signal that's much the same backwards, such as a steady beep, doesn't stand out even if it's in the library.
- For the same reason, a song that's mostly a regular beat can be refused at 200 percent, and needs a lower percentage. One that has 30 of its 50 landmarks in the beat is found at 166, and not at 167.

**Dividing**
- Without a percentage, `split` can cut a faint play into short chance matches, name the wrong recordings as their winners and never name the right one, even though `locate` finds it.
- Even with one, `split` can miss a faint play that `locate` finds when it's given alone.
- Any gap can hold plays that aren't reported, even a gap that's not found. Two equally strong sources that are each left out, and share a gap, stay left out.
- A short insert near its host's edge may be missed. By default, 7 landmarks of A, 10 of B and then 30 more of A are one segment of A.
- Two sources that play at once aren't separated.

**The longest break**
- Too short a limit loses plays. A play that's only found across its breaks is left out, even though `locate` finds it. By default, 5 landmarks of a song, a break and 5 more get no segment.
- Stray matching landmarks in the talk can hide a break, since the winner counts them like any others.
- An ambiguous segment has no winner, so it isn't cut. A song that's in the library twice is ambiguous, so its segment still takes in the talk.

**Time and memory**
- Labels that bunch low, as in music, take more time and memory than the benchmark's even ones. The next section has figures.
- A very long query takes gigabytes to divide against a large library, so give it to `split` in several calls.

## Speed
bench/main.stet indexes 1,000 made-up recordings, with 3.6 million landmarks, in about 3 s and 1.2 GB. It then locates a noisy excerpt of 200 landmarks in about 17 ms. A query's time and memory grow with the number of matching pairs, so the worst case is a steady beep that's too slow to be one held note: 400 landmarks of it take about 0.3 s against 7,200, and 6 s against 144,000. `split` takes two or three times as long as locating each play in its query, and a query of 200,000 landmarks takes about 5 GB more against that library.

The benchmark's labels are evenly spread. Against 1,000 songs of a minute each whose labels bunch low, `locate` took 9 s for two unknown minutes (4,800 landmarks), and `split` took 19 s. Together they peaked at 2.5 GB above the index's memory.

With a percentage, `locate` and `matches` take about twice as long, since they search backwards too. That search is skipped if nothing would be found anyway. It takes longer than the first only if the query has more matching pairs backwards than forwards.

A percentage also doubles `split`'s time, if the plays are clear and leave little between them. Beyond that, it divides the gaps again for each doubling of the minimum support, until no match in them is that strong. Against 100 songs whose labels bunch low, 200 percent made it about four times as slow on faint plays, and five times on unknown material. Two minutes of faint plays took about 6 s, of which 2 s went on dividing again.

With a longest break, `split` also searches each part, and each gap again. That takes about half as long again if every segment is cut, and more if the limit is so short that most parts aren't found.

The time for a repeated jingle grows about as the number of plays does. With `:other_recordings`, 8,000 plays of ten landmarks take about 0.25 s against one short recording, and 512,000 take 20 s.

## What's proved
No call panics or runs forever, for any arguments that fit their types. It can still run out of memory, or take very long, as a long run of beeps does. The rules below hold for every call that doesn't run out of memory.

The proofs don't say that a search ever finds anything. Where they speak of rivals or of the strongest match, they mean among those that `matches(query, 0)` lists, and it's only tested that it misses none. They also take Stet's own library, such as its sorts, to work as it says.

**Shifts and order**
- Shifting all of a query's times changes only the offsets that `matches`, `locate` and `split` report, and by exactly that amount.
- Listing a query's landmarks in another order, or repeating some, gives the same answers, whose positions point to the same landmarks. Doing so to a recording gives the same index.

**Matches**
- A match never counts a query's landmark twice, even one that's listed twice, and never counts two for one landmark of the recording.
- A match counts no landmark of a held note but its first.
- A match only counts a landmark if the recording starts a note with the same label there, within the tolerance.
- `matches` lists them strongest first, and none with less support than you asked for.

**Verdicts**
- Without a percentage, `locate` names a winner exactly when the strongest match has the minimum support, and leads each of its rivals by the margin (or leads 0, if it has none). That match is the winner. Its rivals are the matches in other recordings, and with `:other_places`, those at other offsets in its own.
- Without a percentage or a winner, the verdict is ambiguous exactly when the strongest match has the minimum support and a rival.
- With a percentage, the same holds if the strongest match stands out from the query's chance level, and otherwise the verdict is not found.

**Chance**
- The chance level is the support of the strongest match that the first landmarks of the query's notes get with their times negated, or 0 if they get none.
- Shifting a query, reordering it or repeating its landmarks doesn't change its chance level. Nor does holding a note longer, short of running it into the next.
- Giving or raising the percentage leaves `locate`'s verdict as it is, or turns it into not found.
- With a percentage, `matches` lists exactly those that stand out, of the ones that it lists without it, and in the same order.

**Segments**
- Segments come in the order of their landmarks, by time and then by label, and share none. A winner's landmarks lie inside its segment.
- A segment begins and ends on the first landmark of a note. Dividing a query gives the same segments as dividing just the first landmarks of its notes, with positions that point to the same landmarks.
- Each segment has the verdict that `locate` gives its landmarks alone, which is never `:not_found`. So its winner has the minimum support, and the margin over each rival for those landmarks.
- With a percentage, each segment gives the chance level of its own landmarks, and its winner, or the best of an ambiguous verdict, stands out from that. Without one, it gives none.
- `locate`, under the same rules, names no winner for any gap that `split` leaves, unless that winner has a break and cutting leaves nothing of it.

**Breaks**
- Giving a longest break never changes what `locate` says.
- Giving one leaves a segment as it was, if it's ambiguous or its winner has no break.
- With one, no segment's winner has a break.

## What's only tested
`matches`, `locate`, `split` and `chance_level` are compared with a slow, plain version on small generated libraries, with and without a percentage or a longest break, and tried on a few large ones. These things are tested and not proved:
- That `matches` misses no place, and no landmark that voted for one. So it's only tested that every rival in the library is among those that a winner is proved to lead, and with its full support. The same goes for the backward matches that set the chance level.
- That each recording's best match is as strong as any offset in it, even if all of the landmarks are early or late. This is proved for the step that counts the votes, but not from end to end.
- That a held note's first landmark does count toward a match, and that the rest use none of a fan-out.
- That offsets within twice the tolerance are merged into one place, and which of them is reported.
- That `split` cuts in the right places, and that a segment for a gap's winner can't lose its first or last landmark and keep its verdict.
- That cutting at breaks gives every part that it should, and other segments only where a gap would have a winner.
- That with a percentage, the gaps are divided again as this page says, and that this only adds segments.
- That a jingle that's played thousands of times, or a chord that's held for minutes, is divided in seconds.
- The order of equally strong matches, which rival an ambiguous verdict names, and what `per_recording` keeps.
- The defaults in the tables above, and that this page's examples print what it shows.
- How well noise is withstood, and how well 200 percent tells true matches from chance ones. All the test signals are made up, and none is real audio.

## Where the code is
The public calls are in landmarks.stet. search/ searches a query and reports the answers, and split/ divides one, starting from stages.stet. Both build on core/. proofs/ has the claims about several calls, and proofs/terms/ has the terms that claims share. The tests are in tests/, where plain.tests is the plain version. NOTES.md has the rules that must always hold, and the finer ones that this page leaves out.
