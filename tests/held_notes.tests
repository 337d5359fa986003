// A note that's reported again and again while it lasts is taken as its first landmark alone.

import landmarks { Landmark, Match, Rules, Segment, Settings }
import random
import ./plain { order_of, plain_note_starts }
import ./signals { described, index_of, marks, outcome, scale, shifted, steps, summary }
import ./worlds { World, worlds, worlds_with_breaks }

// Reports each landmark at its own time and those that follow, for this many ticks in all.
fn held(notes: [Landmark], ticks: Size) -> List<Landmark> {
  notes.flat_map(note => List.filled_by(ticks, tick => Landmark { ..note, time: note.time + tick }))
}

test "a few held notes don't make a winner" {
  index = index_of([marks([(100, 1), (200, 2), (300, 3)])], Settings { tolerance: 1 })
  query = held(marks([(-1, 1), (99, 2), (199, 3)]), 3)
  expect outcome(index.locate(query)) == "not found"
  expect index.matches(query, 0) == [Match { recording: "0", offset: 101, landmarks: [0, 3, 6] }]
}

test "a query's held notes are matched by their first landmarks" {
  index = index_of([scale(20)], Settings { tolerance: 1 })
  firsts: List<Size> = List.filled_by(10, note => 5 * note)
  expect index.locate(held(shifted(steps(5, 14), -50), 5))
    == :found(Match { recording: "0", offset: 50, landmarks: firsts })
}

test "a recording's held notes are matched by their first landmarks" {
  index = index_of([held(scale(20), 5)], Settings { tolerance: 1 })
  expect outcome(index.locate(shifted(steps(5, 14), -50))) == "0 at 50 x10"
}

fn interrupted_note() -> List<Landmark> { marks([(0, 1), (1, 2), (2, 1), (4, 1), (7, 1), (20, 3)]) }

test "a note is held past other labels, until it's silent for more than twice the tolerance" {
  index = index_of([interrupted_note()], Settings { tolerance: 1 })
  expect index.matches(interrupted_note(), 0)
    == [Match { recording: "0", offset: 0, landmarks: [0, 1, 4, 5] }]
}

test "without a tolerance, no note is held" {
  expect index_of([interrupted_note()]).matches(interrupted_note(), 0)[0]
    == Match { recording: "0", offset: 0, landmarks: [0, 1, 2, 3, 4, 5] }
}

test "the rest of a held note uses none of a fan-out, however long it lasts" {
  notes = marks([(0, 1), (500, 2), (5000, 3)])
  settings = Settings { tolerance: 1, fan_out: 1, query_fan_out: 1 }
  index = index_of([held(notes, each(1, 1000))], settings)
  expect index.matches(held(notes, each(1, 1000)), 0).map(summary) == ["0 at 0 x3"]
}

test "a splice of held notes is divided at their first landmarks" {
  other = steps(0, 19, base: 100)
  index = index_of([scale(20), other], Settings { tolerance: 1 })
  query = held(scale(10), 3) + held(shifted(other[..10], 100), 3)
  expect described(index.split(query)) == ["0-27: 0 at 0 x10", "30-57: 1 at -100 x10"]
}

test "a note that began before a segment doesn't count in it" {
  // Label 99 is held from long before the scale, but the recording only has it at time 1.
  index = index_of([scale(20) + marks([(1, 99)])], Settings { tolerance: 1 })
  query = held(marks([(-20, 99)]), 30) + scale(10)
  expect outcome(index.locate(query)) == "0 at 0 x10"
  expect index.split(query) == [Segment { first: 30, last: 39, verdict: index.locate(query) }]
}

test "the rest of a held chord gets no segment, though it could win by itself" {
  chord = List.filled_by(8, label => Landmark { time: if label < 4 { 1 } else { 0 }, label })
  index = index_of([chord], Settings { tolerance: 1 })
  expect described(index.split(held(chord, 3))) == ["12-9: 0 at 0 x8"]
}

test "a drone of twenty minutes is one segment, even with another landmark during it" {
  chord = List.filled_by(12, label => Landmark { time: if label < 6 { 1 } else { 0 }, label })
  drone = held(chord, 48_000).filter(each => each.time < 48_000)
  query = if each(false, true) { drone + marks([(100, 99)]) } else { drone }
  index = index_of([drone], Settings { tolerance: 1 })
  expect described(index.split(query.sorted_by(each => each.time))) == ["0-9: 0 at 0 x10"]
}

// Labels 0 to 3 are held for this many ticks, and then labels 4 to 7 for as long.
fn two_chords(ticks: Size) -> List<Landmark> {
  notes = List.filled_by(8, label => Landmark { time: if label < 4 { 0 } else { ticks }, label })
  held(notes, ticks).sorted_by(order_of)
}

test "an excerpt that starts inside a held chord can be given to another recording" {
  (slow, fast) = (two_chords(100), two_chords(20))
  index = index_of([slow, fast], Settings { tolerance: 1 })
  query = slow.filter(each => each.time >= 80)
  expect outcome(index.locate(query, each(Rules {}, Rules { percentage: 200 }))) == "1 at -80 x8"
  expect index.matches(query, 0).map(summary) == ["1 at -80 x8"]
}

test "a steady tone can outvote the song, unless a tolerance makes it one note" {
  tone = marks([(0, 999)])
  (recordings, query) = ([scale(200), held(tone, 200)], scale(10) + held(tone, 91))
  exact = index_of(recordings)
  expect outcome(exact.locate(query)) == "1 at 0 x91 or 1 at 1 x91"
  expect outcome(exact.locate(query, Rules { percentage: 200 })) == "not found"

  tolerant = index_of(recordings, Settings { tolerance: 1 })
  expect outcome(tolerant.locate(query)) == "0 at 0 x10"
  expect outcome(tolerant.locate(query, Rules { percentage: 200 })) == "0 at 0 x10"
}

// A few labels, each of which has time to be held and fall silent before it comes again.
fn short_notes(edit rng: random.Rng, tolerance: Int) -> List<Landmark> {
  var notes = List<Landmark>()
  for label in 0..1 + rng.below(6) {
    var time = 0
    for _ in 0..rng.below(6) {
      time += 10 * tolerance + 1 + rng.below(5 * tolerance)
      notes.push(Landmark { time, label })
    }
  }

  notes
}

// Lists the notes, and then up to four more reports of each, at uneven times.
fn sustained(notes: [Landmark], edit rng: random.Rng, tolerance: Int) -> List<Landmark> {
  var reports = copy notes
  for note in notes {
    var time = Int(note.time)
    for _ in 0..rng.below(5) {
      time += 1 + rng.below(2 * tolerance)
      reports.push(Landmark { ..note, time })
    }
  }

  reports
}

test "how long notes are held makes no difference to any match" (seed: Int) {
  var rng = random.new(seed)
  tolerance = 1 + rng.below(1 << rng.below(8))
  settings = Settings { tolerance, fan_out: 1 + rng.below(4), query_fan_out: 1 + rng.below(6) }
  recording = short_notes(edit rng, tolerance)
  query = if rng.chance(0.5) {
    recording.filter(_ => rng.chance(0.7))
  } else {
    short_notes(edit rng, tolerance)
  }

  index = index_of([sustained(recording, edit rng, tolerance)], settings)
  expect index.matches(sustained(query, edit rng, tolerance), 0)
    == index_of([recording], settings).matches(query, 0)
}

test "how long notes are held makes no difference to the chance level" (seed: Int) {
  var rng = random.new(seed)
  tolerance = 1 + rng.below(1 << rng.below(8))
  settings = Settings { tolerance, fan_out: 1 + rng.below(4), query_fan_out: 1 + rng.below(6) }
  query = short_notes(edit rng, tolerance)
  backwards = query.map(note => Landmark { ..note, time: -note.time })
  index = index_of([backwards.filter(_ => rng.chance(0.7))], settings)
  expect index.chance_level(sustained(query, edit rng, tolerance)) == index.chance_level(query)
}

test "a query is divided just as the first landmarks of its notes are" (seed: Int) {
  for world in worlds(seed) + worlds_with_breaks(seed) {
    World { recordings, query, settings, rules } = world
    (index, starts) = (index_of(recordings, settings), plain_note_starts(query, settings.tolerance))

    // Listing them first gives them the same positions in both.
    expect index.split(starts + query, rules) == index.split(starts, rules)
  }
}
