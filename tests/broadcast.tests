// What the percentage and the longest break are for: long queries with much unknown material.

import landmarks { Index, Landmark, Rules, Segment, Settings }
import random
import ./signals { index_of, shifted }

const song_count = 40
const song_frames = 2400
const play_frames = 400

// Its labels bunch low, as in music, so that unrelated songs have many pairs in common.
fn song(seed: Int) -> List<Landmark> {
  var rng = random.new(seed)
  List.filled_by(song_frames, _ => Landmark {
    time: rng.below(song_frames),
    label: rng.below(1 + rng.below(1 + rng.below(512))),
  })
}

fn library() -> Index {
  index_of(List.filled_by(song_count, song), Settings { tolerance: 1 })
}

// The start of a song, with a third of its landmarks lost and the rest up to a frame off.
fn play(number: Int) -> List<Landmark> {
  var rng = random.new(-1 - number)
  song(number)
    .filter(peak => peak.time < play_frames and rng.below(3) > 0)
    .map(peak => Landmark { ..peak, time: peak.time + rng.below(3) - 1 })
}

fn winners(segments: [Segment]) -> List<Text> {
  segments.map(segment => segment.verdict.winner()?.recording else "ambiguous")
}

test "at 200 percent, unknown songs that have the minimum support are not found" {
  index = library()
  for number in song_count..song_count + 3 {
    expect index.locate(song(number)) is not :not_found
    expect index.locate(song(number), Rules { percentage: 200 }) is :not_found
  }
}

test "at 200 percent, a broadcast keeps its true plays and loses its false segments" {
  set_time_limit(120s)
  index = library()
  broadcast = [0, 1, 2].flat_map(number => {
    hour = play(number) + shifted(song(song_count + number), play_frames)
    shifted(hour, number * (play_frames + song_frames))
  })

  expect index.split(broadcast).size > 3
  expect winners(index.split(broadcast, Rules { percentage: 200 })) == ["0", "1", "2"]
}

// A frame is a 40th of a second. These labels are evenly spread.
fn sound(seed: Int, frames: Int) -> List<Landmark> {
  var rng = random.new(seed)
  List.filled_by(frames / 2, _ => Landmark { time: rng.below(frames), label: rng.below(512) })
}

fn seconds_on_air(segments: [Segment], broadcast: [Landmark]) -> List<Int> {
  segments.map(
    segment => (broadcast[segment.last].time - broadcast[segment.first].time).ceil_div(40)
  )
}

test "with a longest break of a second, a presenter's talk isn't counted as the song's airtime" {
  songs = List.filled_by(20, number => sound(number, 70 * 40))
  index = index_of(songs)
  for number, played in songs {
    talk = shifted(sound(-1 - number, 30 * 40), 20 * 40)
    broadcast = played.filter(peak => not 20 * 40 <= peak.time < 50 * 40) + talk
    expect seconds_on_air(index.split(broadcast), broadcast) == [70]

    plays = index.split(broadcast, Rules { longest_break: 40 })
    expect winners(plays) == ["{number}", "{number}"]
    expect seconds_on_air(plays, broadcast) == [20, 20]
  }
}

test "talk isn't airtime even if a twentieth of the song can still be heard under it" {
  songs = List.filled_by(20, number => sound(number, 70 * 40))
  index = index_of(songs)
  for number, played in songs {
    var rng = random.new(number)
    talk = shifted(sound(-1 - number, 30 * 40), 20 * 40)

    // What's heard within a second of a play would rightly be taken as more of it.
    faint = played.filter(peak => 21 * 40 <= peak.time < 49 * 40 and rng.below(20) == 0)
    broadcast = played.filter(peak => not 20 * 40 <= peak.time < 50 * 40) + talk + faint
    plays = index.split(broadcast, Rules { longest_break: 40 })
    expect winners(plays) == ["{number}", "{number}"]
    expect seconds_on_air(plays, broadcast) == [20, 20]
  }
}
