# landmarks
Finds which long recording a short, noisy excerpt came from, and where. You supply both as *landmarks*: timed events with a label, such as spectral peaks and their frequency bins. The package pairs each landmark with a few that follow, indexes the pairs by their labels and spacing, and lets the excerpt's pairs vote for a recording and an offset. Missing and extra landmarks are tolerated, and a spliced excerpt can be divided among its sources.

Add it with `stet add DIR local/landmarks`, where DIR is this folder.

```stet
import local/landmarks { Index, Landmark }

fn main() {
  song = List.filled_by(1000, step => Landmark { time: step * 10, label: step * step % 1009 })
  var index = Index()
  index.add("song", song)

  // This excerpt has a clock of its own, and has lost some of its landmarks.
  heard = song[300..330].filter(peak => peak.label % 3 != 0)
  query = heard.map(peak => Landmark { ..peak, time: peak.time - 3000 })

  match index.locate(query) {
    :found(winner) => Console.print("{winner.recording} at {winner.offset}")  // song at 3000
    :ambiguous(best, rival) => Console.print("{best.recording} or {rival.recording}")
    :not_found => Console.print("not in the library")
  }
}
```

demo/main.stet is a longer example, with jitter, false peaks and a splice.

## Calls
| Call | What it does |
|-|-|
| `Index(settings)` | Makes an empty library, in memory. The settings are optional. |
| `add(name, landmarks)` | Adds a recording. It fails with `NameTaken` if `has(name)`. |
| `locate(query, rules)` | Returns a `Verdict`: `:found(winner)`, `:ambiguous(best, rival)` or `:not_found`. Its `winner()` is none unless it's found. The rules are optional. |
| `split(query, rules)` | Returns the `Segment`s of a spliced query, in time order. Each has a `verdict`, and the positions in the query of its `first` and `last` landmarks. |
| `matches(query, min_support, per_recording)` | Lists every match with that much support, strongest first, and names no winner. `per_recording` is an optional limit. |

A `Match` has the `recording`'s name, an `offset`, and the positions in the query of the `landmarks` that voted for it. Its `support()` is how many there are. **Recording time = query time + offset,** so making a query's times later by 5 lowers its offsets by 5.

Times are whole numbers in any one unit, less than 2^61 from zero. Check one from outside with `Time.of(n)`. A label is any Int. Landmarks may be in any order, and equal ones are taken as one.

| `Settings` | Default | Meaning |
|-|-|-|
| `tolerance` | 0 | How early or late a query's landmark may be. Keep it under half the usual time between landmarks of one label, or several in the query may be matched to one in the recording. |
| `fan_out` | 4 | How many later landmarks each one in a recording is paired with. |
| `query_fan_out` | 12 | The same for a query. Raise it if most of a query's landmarks are false. |

| `Rules` | Default | Meaning |
|-|-|-|
| `min_support` | 8 | How many landmarks a winner needs. |
| `min_margin` | 4 | How many more than its strongest rival it needs. |
| `rivals` | `:other_places` | Another offset in the same recording is a rival too. With `:other_recordings` it isn't, so a repeated chorus can still win. |

Chance matches get stronger with longer queries, larger libraries, fewer labels and more tolerance. Try some excerpts that aren't in your library, and set the rules above the support that they get.

## Speed
bench/main.stet indexes 1,000 made-up recordings, with 3.6 million landmarks, in about 3 s and 1.2 GB. It then locates a noisy excerpt of 200 landmarks in about 17 ms. A query's time and memory grow with the number of matching pairs, so a steady hum is the worst case: 400 landmarks of it take about 2 s against 7,200, and a minute and 2 GB against 144,000. Have your peak picker report a held note once.

## What's proved
These hold for every call that returns.
- Shifting all of a query's times changes only the offsets that `matches`, `locate` and `split` report, and by exactly that amount.
- A match never counts a query's landmark twice, even one that's listed twice.
- `locate` names a winner exactly when one of the matches that were found has the minimum support, and leads all the others by the margin (or leads 0, if it's alone). A segment's winner has the minimum support too.
- Matches are listed strongest first.
- Segments are in time order and don't overlap, and a winner's landmarks lie inside its segment.

## What's only tested
- Finding the matches: that the right votes are cast, that no rival is missed, and that the recording really has each landmark that's counted. `matches` and `locate` are compared with a slow, plain version on generated libraries.
- That `split` cuts in the right places, and gives each segment the verdict that `locate` gives its landmarks, margin included.
- That the order of the landmarks doesn't matter.
- How well noise is withstood. All the test signals are made up, and none is real audio.

Indexes and arithmetic that aren't proved safe are checked at run time.
