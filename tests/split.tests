import landmarks { Landmark, Match, Rules, Segment, Settings, Verdict }
import random
import ./plain { order_of, plain_note_starts }
import ./signals {
  barely_the_scale, described, index_of, marks, other_scale, outcome, scale, shifted, tune,
}
import ./worlds { World, crowded_world }

// Landmarks from..from + size of a tune, moved so that they're landmarks at..at + size of a query.
fn piece(seed: Int, from: Int, size: Int, at: Int) -> List<Landmark> {
  shifted(tune(seed, 300)[from..from + size], 10 * (at - from))
}

fn three_tunes() -> List<List<Landmark>> { [tune(0, 300), tune(1, 300), tune(2, 300)] }

test "a query is divided among its sources, and what's unknown is left out" {
  query = piece(2, 100, 20, 0) + piece(0, 50, 20, 20) + piece(9, 0, 10, 40) + piece(1, 0, 8, 50)
  index = index_of(three_tunes())
  expect index.locate(query) is :ambiguous(_, _)
  expect described(index.split(query))
    == ["0-19: 2 at 1000 x20", "20-39: 0 at 300 x20", "50-57: 1 at -500 x8"]
}

test "an insert is found in a source that carries on after it" {
  query = piece(0, 0, 30, 0) + piece(1, 30, 8, 30) + piece(0, 38, 30, 38)
  expect described(index_of(three_tunes()).split(query))
    == ["0-29: 0 at 0 x30", "30-37: 1 at 0 x8", "38-67: 0 at 0 x30"]
}

test "an insert that's short of the minimum support doesn't cut its source" {
  query = piece(0, 0, 30, 0) + piece(1, 30, 7, 30) + piece(0, 37, 30, 37)
  expect described(index_of(three_tunes()).split(query)) == ["0-66: 0 at 0 x60"]
}

test "a source is found each time that it comes back, even if its clock has slipped a little" {
  query = piece(0, 0, 30, 0)
    + piece(1, 0, 10, 30)
    + shifted(piece(0, 40, 30, 40), 2)
    + piece(2, 0, 10, 70)
    + shifted(piece(0, 80, 30, 80), 3)

  expect described(index_of(three_tunes(), Settings { tolerance: 1 }).split(query)) == [
    "0-29: 0 at 0 x30",
    "30-39: 1 at -300 x10",
    "40-69: 0 at -2 x30",
    "70-79: 2 at -700 x10",
    "80-109: 0 at -3 x30",
  ]
}

test "a source whose clock drifts is followed from start to end" {
  query =
    List.filled_by(4, lag => shifted(piece(0, 50 * lag, 50, 50 * lag), lag)).flat_map(each => each)
  expect described(index_of(three_tunes(), Settings { tolerance: 1 }).split(query))
    == ["0-49: 0 at 0 x50", "50-199: 0 at -2 x150"]
}

test "a segment reaches past its winner's landmarks, if one of their pairs does" {
  index = index_of([scale(20)], Settings { tolerance: 1 })
  verdict: Verdict =
    :found(Match { recording: "0", offset: 0, landmarks: [0, 1, 2, 3, 4, 5, 6, 7] })
  expect index.locate(barely_the_scale()) == verdict
  expect index.split(barely_the_scale()) == [Segment { first: 0, last: 8, verdict }]
}

test "a winner is found in any gap, without the unknown material around it" {
  index = index_of([scale(20), tune(1, 300), tune(2, 300)], Settings { tolerance: 1 })
  unknown = List.filled_by(50, step => Landmark { time: 10 * step, label: -1 })
  gap = shifted(unknown, 200) + shifted(barely_the_scale(), 750) + shifted(unknown, 1000)
  (before, after) = (piece(1, 0, 20, 0), piece(2, 150, 20, 150))
  expect described(index.split(gap + after)) == ["50-58: 0 at -750 x8", "109-128: 2 at 0 x20"]
  expect described(index.split(before + gap)) == ["0-19: 1 at 0 x20", "70-78: 0 at -750 x8"]
  expect described(index.split(before + gap + after))
    == ["0-19: 1 at 0 x20", "70-78: 0 at -750 x8", "129-148: 2 at 0 x20"]
}

test "a winner isn't lost by being cut into pieces that are too short to win" {
  index = index_of([marks([(0, 1), (3, 2), (4, 3), (7, 4)])])
  query = marks([(0, 2), (1, 1), (1, 3), (4, 2), (4, 4)])
  rules = Rules { min_support: 1, min_margin: 3, rivals: :other_recordings }
  verdict: Verdict = :found(Match { recording: "0", offset: 3, landmarks: [0, 2, 4] })
  expect index.locate(query, rules) == verdict
  expect index.split(query, rules) == [Segment { first: 0, last: 4, verdict }]
}

test "a cut within one recording makes two segments" {
  query = piece(0, 200, 10, 0) + piece(0, 20, 10, 10)
  expect described(index_of(three_tunes()).split(query))
    == ["0-9: 0 at 2000 x10", "10-19: 0 at 100 x10"]
}

test "a cut can fall inside a chord" {
  query = scale(10) + shifted(other_scale(10), 90)
  segments = index_of([scale(200), other_scale(200)]).split(query)
  expect described(segments) == ["0-9: 0 at 0 x10", "10-19: 1 at -90 x10"]
  expect query[segments[0].last].time == 90 and query[segments[1].first].time == 90
}

test "every source is found, however many there are and whatever the minimum support" {
  min_support: Size = each(2, 7, 8, 9, 25)
  count = each(1, 3, 100)

  // No label comes twice, so nothing matches by chance.
  recordings = List.filled_by(each(1, 2, 40), number => {
    List.filled_by(200, step => Landmark { time: step * 10, label: number * 200 + step })
  })

  var query = List<Landmark>(), expected = List<Text>()
  for number in 0..count {
    (source, from, size) = (number % recordings.size, 150 - number, min_support + number % 3)
    offset = 10 * (from - query.size)
    expected.push("{query.size}-{query.size + size - 1}: {source} at {offset} x{size}")
    query.append(shifted(recordings[source][from..from + size], -offset))
  }

  rules = Rules { min_support, min_margin: 1, rivals: each(:other_places, :other_recordings) }
  expect described(index_of(recordings).split(query, rules)) == expected
}

test "nothing that's left out could have been located by itself" (seed: Int) {
  var rng = random.new(seed)
  tolerance = rng.below(8)
  recordings = List.filled_by(1 + rng.below(3), number => {
    List.filled_by(600, step => Landmark { time: step * 100, label: number * 600 + step })
  })

  // The recordings run side by side, and each piece has a lag and a jitter of its own.
  var query = List<Landmark>()
  for _ in 0..rng.below(20) {
    source = recordings[rng.below(recordings.size)]
    lag = rng.below(4 * tolerance + 2)
    jitter = if rng.chance(0.5) { 0 } else { rng.below(tolerance + 1) }
    for heard in source[query.size..].first_items(1 + rng.below(30)) {
      query.push(Landmark { ..heard, time: heard.time + lag + rng.below(2 * jitter + 1) - jitter })
    }
  }

  index = index_of(recordings, Settings { tolerance })
  var reached = 0
  for segment in index.split(query) {
    expect index.locate(query[reached..segment.first]) is :not_found
    reached = segment.last + 1
  }

  expect index.locate(query[reached..]) is :not_found
}

test "two long sources are only cut apart if that explains enough more landmarks to pay for it" {
  // The second recording has all of the query, but for some of its first 30 landmarks.
  missing = each(12, 13)
  query = tune(0, 60)
  index = index_of([tune(0, 30), tune(0, 60)[missing..].list()])
  rules = Rules { min_support: 25 }
  expected: List<Text> = if missing == 12 {
    ["12-59: 1 at 0 x48"]
  } else {
    ["0-24: 0 at 0 x25", "25-59: 1 at 0 x35"]
  }

  expect described(index.split(query, rules)) == expected
}

test "a source isn't cut by two short inserts that only together have the minimum support" {
  query = piece(0, 0, 30, 0) + piece(1, 30, 11, 30) + piece(0, 41, 30, 41) + piece(1, 71, 11, 71)
  expect described(index_of(three_tunes()).split(query, Rules { min_support: 12 }))
    == ["0-70: 0 at 0 x60"]
}

test "a segment's winner needs the margin, even over a rival that's short of the minimum support" {
  index = index_of(three_tunes() + [tune(0, 7), tune(1, 6)])
  expect described(index.split(piece(0, 0, 10, 0) + piece(1, 0, 10, 10)))
    == ["0-9: 0 at 0 x10 or 3 at 0 x7", "10-19: 1 at -100 x10"]
}

test "a passage that two recordings share is ambiguous, and the rest is still found" {
  index = index_of(three_tunes() + [tune(1, 300)])
  expect described(index.split(piece(0, 0, 10, 0) + piece(1, 10, 10, 10)))
    == ["0-9: 0 at 0 x10", "10-19: 1 at 0 x10 or 3 at 0 x10"]
}

test "a query that nothing explains has no segments" {
  index = index_of(three_tunes())
  expect index.split([]).is_empty() and index.split(tune(9, 50)).is_empty()
}

test "a noisy splice is divided at its cut" {
  seed = each(0..20)
  var rng = random.new(seed), query = List<Landmark>()
  for landmark in piece(1, 100, 50, 0) + piece(2, 200, 50, 50) {
    if rng.below(3) > 0 {
      query.push(Landmark { ..landmark, time: landmark.time + rng.below(3) - 1 })
    }

    query.push(Landmark { time: rng.below(1000), label: rng.below(500) })
  }

  segments = index_of(three_tunes(), Settings { tolerance: 1 }).split(query)
  winners = segments.filter_map(segment => segment.verdict.winner())
  expect winners.map(winner => "{winner.recording} at {winner.offset}")
    == ["1 at 1000", "2 at 1500"]
  expect segments.size == 2

  // The cut is at 495. But with seed 1, an extra at 501 is by chance the very landmark that tune 1
  // has next, so it belongs to the first segment.
  expect query[segments[1].first].time > 495
  last = query[segments[0].last]
  expect if seed == 1 { last == Landmark { time: 501, label: 341 } } else { last.time < 495 }
}

test "segments don't overlap, and each has the verdict that its landmarks get alone" (seed: Int) {
  World { recordings, query, settings, rules } = crowded_world(seed)
  index = index_of(recordings, settings)
  (segments, notes) = (index.split(query, rules), plain_note_starts(query, settings.tolerance))
  for at, segment in segments {
    (first, last) = (order_of(query[segment.first]), order_of(query[segment.last]))
    if at > 0 { expect order_of(query[segments[at - 1].last]) < first }
    inside = notes.filter(landmark => first <= order_of(landmark) <= last)
    expect outcome(segment.verdict) == outcome(index.locate(inside, rules))
    expect segment.verdict is not :not_found
    if segment.verdict is :found(winner) {
      expect winner.landmarks.all(position => inside.has(query[position]))
    }
  }
}
