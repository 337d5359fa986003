// A jingle that's played thousands of times is divided in seconds. If the time grew with the square
// of the plays, each of these tests would run far past its limit.

import landmarks { Index, Landmark, Rules, Settings }
import random
import ./signals { barely_the_scale, described, index_of, marks, outcome, scale, shifted, steps }

const play_count = 8000

fn repeated(play: [Landmark]) -> List<Landmark> {
  List.filled_by(play_count, number => shifted(play, 1000 * number)).flat_map(each => each)
}

fn talked_over() -> List<Landmark> { steps(0, 4) + steps(25, 29) }

test "a jingle that's always talked over is always left out" {
  (index, query) = (index_of([scale(200)]), repeated(talked_over()))
  rules = Rules { rivals: :other_recordings }
  expect index.split(query, rules).size == play_count
  expect index.split(query, Rules { ..rules, longest_break: 50 }).is_empty()
}

test "a jingle that only wins as a gap's winner is logged every time" {
  index = index_of([scale(200)], Settings { tolerance: 1 })
  expect described(index.split(repeated(barely_the_scale()), Rules { rivals: :other_recordings }))
    == List.filled_by(play_count, k => "{9 * k}-{9 * k + 8}: 0 at {-1000 * k} x8")
}

test "a jingle is logged every time, even if a broken play that's as strong overlaps it" {
  // The first passage's last part stands alone, and no part of the second does.
  (heard, broken) = (steps(0, 1) + steps(10, 17), steps(30, 34) + steps(40, 44))
  query = repeated(heard + shifted(broken, -305))
  rules = Rules { rivals: :other_recordings, longest_break: 50 }
  expect index_of([scale(200)]).split(query, rules).map(segment => outcome(segment.verdict))
    == List.filled_by(play_count, k => "0 at {-1000 * k} x8")
}

test "thousands of equal excerpts of one recording are logged, if the earliest wins first too" {
  var recording = List<Landmark>(), query = List<Landmark>()
  for k in 0..play_count {
    recording += scale(20)
      .map(each => Landmark { time: each.time + 2000 * k, label: each.label + 20 * k })
    query += barely_the_scale()
      .map(each => Landmark { time: each.time + 1000 * k, label: each.label + 20 * k })
  }

  index = index_of([recording], Settings { tolerance: 1 })
  expect described(index.split(query, Rules { rivals: :other_recordings }))
    == List.filled_by(play_count, k => "{9 * k}-{9 * k + 8}: 0 at {1000 * k} x8")
}

data Jingle { recording: List<Landmark>, play: List<Landmark>, settings: Settings, rules: Rules }

// Each of these loses its stretch in a different way, and so is only found as a gap's winner.
fn jingles() -> List<Jingle> {
  needs_the_next = Jingle {
    recording: scale(200),
    play: barely_the_scale(),
    settings: Settings { tolerance: 1 },
    rules: Rules { rivals: :other_recordings },
  }

  needs_the_one_before = Jingle {
    ..needs_the_next,
    play: barely_the_scale()
      .map(each => Landmark { time: 160 - each.time, label: 16 - each.label }),
  }

  is_cut_too_short = Jingle {
    recording: marks([(0, 1), (3, 2), (4, 3), (7, 4)]),
    play: marks([(0, 2), (1, 1), (1, 3), (4, 2), (4, 4)]),
    settings: Settings {},
    rules: Rules { min_support: 1, min_margin: 3, rivals: :other_recordings },
  }

  [needs_the_next, needs_the_one_before, is_cut_too_short]
}

test "thousands of plays amid unknown material are each logged as they would be alone" {
  Jingle { recording, play, settings, rules: plain } = jingles()[each(0..3)]
  rules = each(plain, Rules { ..plain, percentage: 200 }, Rules { ..plain, longest_break: 50 })
  index = index_of([recording], settings)

  var rng = random.new(0), query = List<Landmark>(), expected = List<Text>()
  for number in 0..play_count / 2 {
    unknown =
      List.filled_by(rng.below(1 << rng.below(5)), at => Landmark { time: 500 + 3 * at, label: -1 })
    heard = shifted(play + unknown, 1000 * number)
    expected.append(index.split(heard, rules).map(segment => outcome(segment.verdict)))
    query.append(heard)
  }

  expect index.split(query, rules).map(segment => outcome(segment.verdict)) == expected
}
