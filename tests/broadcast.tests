// What the percentage is for: long queries that are mostly not in the library.

import landmarks { Index, Landmark, Rules, Segment, Settings }
import random
import ./signals { index_of, shifted }

const song_count = 40
const song_frames = 2400
const play_frames = 400

// Its labels bunch low, as in music, so that unrelated songs have many pairs in common.
fn song(seed: Int) -> List<Landmark> {
  var rng = random.new(seed)
  List.filled_by(song_frames, _ => Landmark {
    time: rng.below(song_frames),
    label: rng.below(1 + rng.below(1 + rng.below(512))),
  })
}

fn library() -> Index {
  index_of(List.filled_by(song_count, song), Settings { tolerance: 1 })
}

// The start of a song, with a third of its landmarks lost and the rest up to a frame off.
fn play(number: Int) -> List<Landmark> {
  var rng = random.new(-1 - number)
  song(number)
    .filter(peak => peak.time < play_frames and rng.below(3) > 0)
    .map(peak => Landmark { ..peak, time: peak.time + rng.below(3) - 1 })
}

fn winners(segments: [Segment]) -> List<Text> {
  segments.map(segment => segment.verdict.winner()?.recording else "ambiguous")
}

test "at 200 percent, unknown songs that have the minimum support are not found" {
  index = library()
  for number in song_count..song_count + 3 {
    expect index.locate(song(number)) is not :not_found
    expect index.locate(song(number), Rules { percentage: 200 }) is :not_found
  }
}

test "at 200 percent, a broadcast keeps its true plays and loses its false segments" {
  index = library()
  broadcast = [0, 1, 2].flat_map(number => {
    hour = play(number) + shifted(song(song_count + number), play_frames)
    shifted(hour, number * (play_frames + song_frames))
  })

  expect index.split(broadcast).size > 3
  expect winners(index.split(broadcast, Rules { percentage: 200 })) == ["0", "1", "2"]
}
