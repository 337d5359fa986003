// A query's chance level, and the matches that stand out from it.

import landmarks { Index, Landmark, Percentage, Rules, Settings }
import ./signals { described, fall, index_of, marks, outcome, scale, shifted, steps, summary }

fn twelve() -> List<Landmark> { scale(12) }
fn beeps(size: Size) -> List<Landmark> { steps(0, size - 1, base: 7, slope: 0) }

// Each odd label is also at the five times after it.
fn twelve_held() -> List<Landmark> {
  twelve().flat_map(note => {
    ticks = if note.label % 2 == 1 { 6 } else { 1 }
    List.filled_by(ticks, tick => Landmark { ..note, time: note.time + tick })
  })
}

const latest = (1 << 61) - 1

fn twelve_between_the_ends_of_time() -> List<Landmark> {
  twelve() + marks([(-latest, 50), (latest, 51)])
}

test "the chance level is the strongest support that the query gets backwards" {
  expect index_of([scale(30), fall(5)]).chance_level(twelve()) == 6
  expect index_of([scale(30), fall(5)[..2].list()]).chance_level(twelve()) == 2
  expect index_of([beeps(20)]).chance_level(beeps(10)) == 10
}

test "the chance level is 0 if nothing matches backwards" {
  expect index_of([scale(30)]).chance_level(twelve()) == 0
  expect index_of([scale(30), fall(5)]).chance_level([]) == 0
  expect index_of([scale(30), fall(5)]).chance_level(marks([(0, 0)])) == 0
  expect Index().chance_level(twelve()) == 0
}

test "a held note is played backwards by its first landmark, and not its last" {
  expect index_of([scale(30), fall(5)], Settings { tolerance: 1 }).chance_level(twelve_held()) == 6
}

test "a query that spans all of time can be played backwards" {
  expect index_of([scale(30), fall(5)]).chance_level(twelve_between_the_ends_of_time()) == 6
}

test "a chord that's played backwards is still paired by its lowest labels" {
  query = marks([(0, 1), (0, 2), (10, 3)])
  settings = Settings { query_fan_out: 1 }
  expect index_of([marks([(0, 3), (10, 1)])], settings).chance_level(query) == 2
  expect index_of([marks([(0, 3), (10, 2)])], settings).chance_level(query) == 0
}

test "a percentage is at least 101" {
  expect Percentage.of(100) is none and Percentage.of(101) == 101
}

test "only the matches that stand out are listed" {
  index = index_of([scale(30), scale(9), fall(5)])
  expect index.matches(twelve(), 0, percentage: 150).map(summary) == ["0 at 0 x12", "1 at 0 x9"]
  expect index.matches(twelve(), 0, percentage: each(151, 200)).map(summary) == ["0 at 0 x12"]
  expect index.matches(twelve(), 0, percentage: each(201, Int.max_value())).is_empty()
}

test "the minimum support and the limit for each recording still apply" {
  index = index_of([scale(30) + shifted(scale(10), 1000), scale(9), fall(5)])
  expect index.matches(twelve(), 10, percentage: 150).map(summary)
    == ["0 at 0 x12", "0 at 1000 x10"]
  expect index.matches(twelve(), 0, per_recording: 1, percentage: 150).map(summary)
    == ["0 at 0 x12", "1 at 0 x9"]
}

fn located(index: Index, query: [Landmark], percentage: Percentage?) -> Text {
  outcome(index.locate(query, Rules { percentage }))
}

test "a winner has to stand out, and exactly the percentage is enough" {
  index = index_of([scale(30), fall(5)])
  query = if each(true, false) { twelve() } else { twelve_between_the_ends_of_time() }
  expect located(index, query, 200) == "0 at 0 x12"
  expect located(index, query, 201) == "not found"
}

test "a winner of held notes has to stand out too" {
  index = index_of([scale(30), fall(5)], Settings { tolerance: 1 })
  expect located(index, twelve_held(), 200) == "0 at 0 x12"
  expect located(index, twelve_held(), 201) == "not found"
}

test "the largest percentage is only met if the chance level is 0" {
  expect located(index_of([scale(30)]), twelve(), Int.max_value()) == "0 at 0 x12"
  expect located(index_of([scale(30), fall(5)]), twelve(), Int.max_value()) == "not found"
}

test "the best of an ambiguous verdict has to stand out, but its rival needn't" {
  index = index_of([scale(30), scale(9), fall(5)])
  expect located(index, twelve(), 200) == "0 at 0 x12 or 1 at 0 x9"
  expect located(index, twelve(), 201) == "not found"
}

test "a steady beep doesn't stand out, even if it's in the library" {
  index = index_of([beeps(20)])
  rules = Rules { rivals: :other_recordings }
  expect outcome(index.locate(beeps(10), rules)) == "0 at 0 x10"
  expect outcome(index.locate(beeps(10), Rules { ..rules, percentage: 101 })) == "not found"
  expect index.split(beeps(10), Rules { ..rules, percentage: 101 }).is_empty()
}

test "a song that's mostly a regular beat needs a lower percentage than 200" {
  song = shifted(steps(0, 19, ticks: 15), 1) + shifted(steps(0, 29, base: 900, slope: 0), 5)
  index = index_of([song])
  expect index.chance_level(song) == 30
  expect located(index, song, 166) == "0 at 0 x50"
  expect located(index, song, each(167, 200)) == "not found"
}

fn divided(index: Index, query: [Landmark], percentage: Percentage?) -> List<(Text, Size?)> {
  segments = index.split(query, Rules { percentage })
  texts = described(segments)
  List.filled_by(segments.size, at => (texts[at], segments[at].chance_level))
}

fn scale_then_other() -> List<Landmark> { scale(10) + shifted(steps(0, 9, base: 100), 100) }

test "each segment is held to the chance level of its own landmarks, and gives it" {
  (index, query) = (index_of([scale(30), steps(0, 19, base: 100), fall(5)]), scale_then_other())
  (first, second) = ("0-9: 0 at 0 x10", "10-19: 1 at -100 x10")
  expect index.chance_level(query) == 6
  expect divided(index, query, 150) == [(first, 6), (second, 0)]
  expect divided(index, query, 200) == [(second, 0)]
  expect divided(index, query, none) == [(first, none), (second, none)]
}

test "stretches that don't stand out can leave a gap whose winner does" {
  index = index_of([scale(30), steps(0, 19, base: 100), fall(5), fall(25), fall(105)])
  query = scale_then_other() + steps(20, 29)
  expect described(index.split(query))
    == ["0-9: 0 at 0 x10", "10-19: 1 at -100 x10", "20-29: 0 at 0 x10"]
  expect divided(index, query, 200) == [("0-29: 0 at 0 x20", 6)]
}
