import landmarks { Landmark, Settings }
import random
import ./signals { index_of, marks, outcome, summary, tune }

// Moves the landmarks early, nowhere and late in turn.
fn jittered(query: [Landmark], by: Int) -> List<Landmark> {
  List.filled_by(query.size, at => Landmark {
    ..query[at],
    time: query[at].time + (at % 3 - 1) * by,
  })
}

test "landmarks that are within the tolerance make one match" {
  index = index_of([tune(1, 100)], Settings { tolerance: 2 })
  expect index.matches(jittered(tune(1, 100)[30..45], 2), 1).map(summary) == ["0 at 0 x15"]
}

// Moves the landmarks early and late in turn, as rounding them to frames can.
fn straddling(query: [Landmark], by: Int) -> List<Landmark> {
  List.filled_by(query.size, at => Landmark {
    ..query[at],
    time: query[at].time + if at % 2 == 0 { -by } else { by },
  })
}

test "landmarks that are within the tolerance all count, even if none is on time" {
  index = index_of([tune(1, 100)], Settings { tolerance: 2 })
  expect outcome(index.locate(straddling(tune(1, 14), 2))) == "0 at 0 x14"
}

test "a recording doesn't lose to one that has fewer of the landmarks, but has them on time" {
  query = straddling(tune(1, 16), 1)
  index = index_of([tune(1, 100), query[..12].list()], Settings { tolerance: 1 })
  expect outcome(index.locate(query)) == "0 at 0 x16"
}

test "however its landmarks stray within the tolerance, an excerpt has all of them" (seed: Int) {
  var rng = random.new(seed)
  tolerance = rng.below(1 << rng.below(20))
  recording = List.filled_by(2 + rng.below(20), step => Landmark {
    time: step * (2 * tolerance + 1),
    label: step,
  })

  // The errors take a few values, as after rounding, or as many as there are landmarks.
  errors =
    List.filled_by(1 + rng.below(recording.size), _ => { rng.below(2 * tolerance + 1) - tolerance })

  query =
    recording.map(each => Landmark { ..each, time: each.time + errors[rng.below(errors.size)] })
  found = index_of([recording], Settings { tolerance }).matches(query, 0)
  expect found.map(each => each.support()) == [query.size]
}

test "a landmark that's beyond the tolerance doesn't count" {
  index = index_of([marks([(0, 1), (10, 2), (20, 3), (30, 4)])], Settings { tolerance: 1 })
  expect index.matches(marks([(0, 1), (10, 2), (23, 3), (30, 4)]), 1).map(summary) == ["0 at 0 x3"]
}

test "the offset is the middle one of those that have the same support" {
  index = index_of([tune(1, 100)], Settings { tolerance: 4 })
  expect index.matches(jittered(tune(1, 100)[30..45], 1), 1).map(summary) == ["0 at 0 x15"]
}

test "a stray landmark moves the offset no further than it takes to count it" {
  index = index_of([marks([(0, 1), (100, 2), (200, 3), (300, 4)])], Settings { tolerance: 10 })
  error = each(-12, 12)
  query = marks([(0, 1), (100, 2), (200 + error, 3), (300, 4)])
  expect index.matches(query, 1).map(summary) == ["0 at {-2 * error.sign()} x4"]
}

test "a landmark that's near several of the recording's still counts once" {
  held_notes = marks([(0, 1), (1, 1), (2, 1), (20, 2), (21, 2), (22, 2)])
  index = index_of([held_notes], Settings { tolerance: 1 })
  expect index.matches(marks([(1, 1), (21, 2)]), 1).map(summary) == ["0 at -1 x2"]
}

test "the largest tolerance can be used with the earliest and latest times" {
  last = (1 << 61) - 1
  recording = marks([(-last, 1), (1 - last, 2), (last - 1, 3), (last, 4)])
  index = index_of([recording], Settings { tolerance: (1 << 59) - 1 })
  query = marks([(-last, 3), (1 - last, 4), (last - 1, 1), (last, 2)])
  expect index.matches(query, 1).map(found => found.offset) == [1 - 2 * last, 2 * last - 1]
  expect index.matches(recording, 1).map(summary) == ["0 at 0 x4"]
}
