// The defaults that README.md gives, each tried on both sides of its limit. locate.tests does that
// for the rules.

import landmarks { Index, Landmark, Rules, Settings }
import ./signals { index_of, marks, summary }

expect Index().settings == Settings { tolerance: 0, fan_out: 4, query_fan_out: 12 }

expect Rules {} == Rules {
  min_support: 8,
  min_margin: 4,
  rivals: :other_places,
  percentage: none,
  longest_break: none,
}

// Two landmarks, with some others between them.
fn apart(between: Size) -> List<Landmark> {
  marks([(0, 1), (100, 2)]) + List.filled_by(between, at => Landmark { time: 1 + at, label: 9 })
}

test "by default, a pair survives the loss of three landmarks between its ends, but not four" {
  expect index_of([apart(3)]).matches(apart(0), 1).map(summary) == ["0 at 0 x2"]
  expect index_of([apart(4)]).matches(apart(0), 1).is_empty()
}

test "by default, a pair survives eleven extra landmarks between its ends, but not twelve" {
  expect index_of([apart(0)]).matches(apart(11), 1).map(summary) == ["0 at 0 x2"]
  expect index_of([apart(0)]).matches(apart(12), 1).is_empty()
}

test "by default, times are exact" {
  expect index_of([apart(0)]).matches(marks([(0, 1), (each(99, 101), 2)]), 1).is_empty()
}
