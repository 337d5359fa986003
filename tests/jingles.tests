// A jingle that's played thousands of times is divided in seconds. If the time grew with the square
// of the plays, each of these tests would run far past its limit.

import landmarks { Index, Landmark, Rules, Settings }
import ./signals { described, index_of, marks, shifted }

const play_count = 8000

fn scale() -> List<Landmark> {
  List.filled_by(200, step => Landmark { time: 10 * step, label: step })
}

fn repeated(play: [Landmark]) -> List<Landmark> {
  List.filled_by(play_count, number => shifted(play, 1000 * number)).flat_map(each => each)
}

fn talked_over() -> List<Landmark> { scale()[..5] + scale()[25..30] }

// The eighth landmark is only paired with the ninth, which is too late to count.
fn barely_heard() -> List<Landmark> {
  marks([(-1, 0), (11, 1), (19, 2), (31, 3), (39, 4), (51, 5), (59, 6), (151, 15), (163, 16)])
}

test "a jingle that's always talked over is always left out" {
  (index, query) = (index_of([scale()]), repeated(talked_over()))
  rules = Rules { rivals: :other_recordings }
  expect index.split(query, rules).size == play_count
  expect index.split(query, Rules { ..rules, longest_break: 50 }).is_empty()
}

test "a jingle that only wins as a gap's winner is logged every time" {
  index = index_of([scale()], Settings { tolerance: 1 })
  expect described(index.split(repeated(barely_heard()), Rules { rivals: :other_recordings }))
    == List.filled_by(play_count, k => "{9 * k}-{9 * k + 8}: 0 at {-1000 * k} x8")
}
