// Generated worlds are small, so these try what only goes wrong in a large one.

import landmarks { Landmark, Rules, Settings }
import ./signals { index_of, marks, outcome, shifted, summary, tune }

test "a rival is found, however many recordings come before it" {
  index = index_of([tune(1, 12)] + List.filled(2000, tune(1, 3)) + [tune(1, 9)])
  expect index.matches(tune(1, 12), 0).size == 2002
  expect outcome(index.locate(tune(1, 12))) == "0 at 0 x12 or 2001 at 0 x9"
}

test "a rival is found, however often its recording has the same pairs before it" {
  repeats = List.filled_by(2000, number => shifted(tune(1, 3), 100 * number)).flat_map(each => each)
  index = index_of([tune(1, 12), repeats + shifted(tune(1, 9), 200_000)])
  rules = Rules { rivals: each(:other_places, :other_recordings) }
  expect index.matches(tune(1, 12), 3).size == 2002
  expect outcome(index.locate(tune(1, 12), rules)) == "0 at 0 x12 or 1 at 200000 x9"
}

test "a fan-out far above the default is used in full" {
  ends = marks([(0, 1), (1000, 2)])
  crowded = ends + List.filled_by(199, at => Landmark { time: 1 + at, label: 9 })
  fan_out: Size = each(199, 200)
  expected: List<Text> = if fan_out == 200 { ["0 at 0 x2"] } else { [] }
  expect index_of([crowded], Settings { fan_out }).matches(ends, 1).map(summary) == expected
  expect index_of([ends], Settings { query_fan_out: fan_out }).matches(crowded, 1).map(summary)
    == expected
}

test "a landmark votes with each of its pairs, however many it's in" {
  // The query's first landmark is in 100 pairs, and the recording has each at an offset of its own.
  query = List.filled_by(101, at => Landmark { time: at, label: at })
  recording = query[1..].flat_map(second => shifted([query[0], second], 1000 * second.time))
  index = index_of([recording], Settings { fan_out: 1, query_fan_out: 100 })
  expect index.matches(query, 1).map(summary)
    == query[1..].map(second => "0 at {1000 * second.time} x2")
}
