// With a percentage, a faint play isn't lost to the chance matches that crowd it.

import landmarks { Index, Landmark, Rules }
import random
import ./plain { order_of }
import ./signals { described, index_of, other_scale, outcome, scale, shifted, steps }

fn rise() -> List<Landmark> { steps(0, 7, base: 600, ticks: 6) }

// It has the rise backwards too, so the rise never stands out.
fn library() -> Index {
  index_of([scale(200), other_scale(200), rise(), steps(0, 7, base: 607, slope: -1, ticks: 6)])
}

fn faint_play(song: [Landmark]) -> List<Landmark> {
  (song[..16].list() + [1, 51, 101].flat_map(delay => shifted(rise(), delay))).sorted_by(order_of)
}

fn both_plays() -> List<Landmark> {
  faint_play(scale(200)) + shifted(faint_play(other_scale(200)), 200)
}

test "two faint plays are logged back to back, as each is alone" {
  alone = library().split(faint_play(scale(200)), Rules { percentage: 200 })
  expect described(alone) == ["0-39: 0 at 0 x16"]

  together = library().split(both_plays(), Rules { percentage: 200 })
  expect described(together) == ["0-39: 0 at 0 x16", "40-79: 1 at -200 x16"]
  expect (alone + together).all(segment => segment.chance_level == 8)
}

test "faint plays are cut at their breaks like any others" {
  segments = library().split(both_plays(), Rules { percentage: 200, longest_break: 10 })
  expect described(segments) == ["0-39: 0 at 0 x16", "40-79: 1 at -200 x16"]
  expect segments.all(segment => segment.chance_level == 8)
  expect library().split(both_plays(), Rules { percentage: 200, longest_break: 9 }).is_empty()
}

test "without a percentage, the short matches are taken for the plays" {
  expect described(library().split(both_plays())) == [
    "1-12: 2 at -1 x8",
    "14-25: 2 at -51 x8",
    "27-38: 2 at -101 x8",
    "41-52: 2 at -201 x8",
    "54-65: 2 at -251 x8",
    "67-78: 2 at -301 x8",
  ]
}

test "each faint play that's located alone is logged, however strong chance is" (seed: Int) {
  var rng = random.new(seed)
  rules = Rules { min_support: 4 + rng.below(6), percentage: 200 }

  // The decoy stands for chance. It's repeated all through each song, and is twice as dense.
  decoy = steps(0, rules.min_support + rng.below(40) - 1, base: -100, ticks: 5)
  backwards = decoy.map(each => Landmark { ..each, time: -each.time })
  songs = List.filled_by(1 + rng.below(8), number => {
    steps(0, decoy.size * (2 + rng.below(2)) - 1, base: 1000 * number)
  })

  index = index_of(songs + [decoy, backwards])
  var broadcast = List<Landmark>(), expected = List<Text>(), start = 0
  for number, song in songs {
    repeats = 2 * song.size / decoy.size
    noise = List.filled_by(repeats, at => shifted(decoy, 1 + 5 * decoy.size * at))
    play = shifted(song + noise.flat_map(each => each), start)
    expected.push("{number} at {-start} x{song.size}")
    expect outcome(index.locate(play, rules)) == expected[number]
    broadcast.append(play)
    start += 10 * song.size
  }

  expect index.split(broadcast, rules).map(segment => outcome(segment.verdict)) == expected
}
