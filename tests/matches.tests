import landmarks { Landmark, Match, Settings }
import ./signals { index_of, marks, shifted, summary, tune }

test "a clean excerpt is matched with all of its landmarks" {
  index = index_of([tune(1, 100), tune(2, 100)])
  query = shifted(tune(2, 100)[40..44], -395)
  expect index.matches(query, 1) == [Match { recording: "1", offset: 395, landmarks: [0, 1, 2, 3] }]
  expect index.matches(query, 4).size == 1 and index.matches(query, 5).is_empty()
}

test "missing and extra landmarks only cost their own support" {
  index = index_of([marks([(100, 1), (110, 2), (120, 3), (130, 4), (140, 5)])])
  query = marks([(0, 1), (3, 9), (7, 9), (20, 3), (25, 2), (40, 5)])
  expect index.matches(query, 1) == [Match { recording: "0", offset: 100, landmarks: [0, 3, 5] }]
}

test "a landmark counts once, however often it's listed or paired" {
  recording = marks([(0, 1), (1, 2), (2, 3)])
  index = index_of([recording + recording])
  query = marks([(2, 3), (0, 1), (0, 1), (1, 2), (2, 3), (0, 1)])
  expect index.matches(query, 1) == [Match { recording: "0", offset: 0, landmarks: [1, 3, 0] }]
}

test "matches are strongest first, then by recording, then by offset" {
  index = index_of([
    marks([(50, 1), (51, 2), (10, 1), (11, 2)]),
    marks([(0, 1), (1, 2), (30, 1), (31, 2), (32, 3)]),
  ])

  query = marks([(0, 1), (1, 2), (2, 3)])
  expect index.matches(query, 1).map(summary)
    == ["1 at 30 x3", "0 at 10 x2", "0 at 50 x2", "1 at 0 x2"]
  expect index.matches(query, 1, per_recording: 1).map(summary) == ["1 at 30 x3", "0 at 10 x2"]
}

test "a query with no pair matches nothing, and nor does an empty library" {
  index = index_of([tune(1, 10), []])
  expect index.matches([], 0).is_empty() and index.matches(tune(1, 1), 0).is_empty()
  expect index_of([]).matches(tune(1, 10), 0).is_empty()
}

test "the earliest and latest times can be used together" {
  last = (1 << 61) - 1
  index = index_of([marks([(-last, 1), (1 - last, 2), (last - 1, 3), (last, 4)])])
  query = marks([(-last, 3), (1 - last, 4), (last - 1, 1), (last, 2)])
  expect index.matches(query, 1).map(found => found.offset) == [1 - 2 * last, 2 * last - 1]
}
