// Made-up recordings and queries for the other tests.

import landmarks { Index, Landmark, Match, Segment, Settings, Time, Verdict }
import random

pub fn marks(times_and_labels: [(Time, Int)]) -> List<Landmark> {
  times_and_labels.map(((time, label)) => Landmark { time, label })
}

// A recording with one landmark every 10 ticks from time 0, and a random one of 500 labels on each.
pub fn tune(seed: Int, size: Size) -> List<Landmark> {
  var rng = random.new(seed)
  List.filled_by(size, step => Landmark { time: step * 10, label: rng.below(500) })
}

// The landmarks (ticks * i, base + slope * i), for i from first to last.
pub fn steps(
  first: Int,
  last: Int,
  base: Int = 0,
  slope: Int = 1,
  ticks: Int = 10,
) -> List<Landmark> {
  List.filled_by(last + 1 - first, at => Landmark {
    time: ticks * (first + at),
    label: base + slope * (first + at),
  })
}

// This many landmarks, 10 ticks apart, whose labels rise from 0.
pub fn scale(size: Size) -> List<Landmark> { steps(0, size - 1) }

// The same, with labels that rise from 300.
pub fn other_scale(size: Size) -> List<Landmark> { steps(0, size - 1, base: 300) }

// Six landmarks whose labels fall, so that they match six of the scale's when it's played
// backwards.
pub fn fall(from: Int) -> List<Landmark> { steps(0, 5, base: from, slope: -1) }

// With a tolerance of 1, eight of these match the scale. The eighth is only paired with the ninth,
// which is too late to count.
pub fn barely_the_scale() -> List<Landmark> {
  marks([(-1, 0), (11, 1), (19, 2), (31, 3), (39, 4), (51, 5), (59, 6), (151, 15), (163, 16)])
}

pub fn shifted(query: [Landmark], shift: Int) -> List<Landmark> {
  query.map(landmark => Landmark { ..landmark, time: landmark.time + shift })
}

// Names the recordings "0", "1" and so on.
pub fn index_of(recordings: [List<Landmark>], settings: Settings = Settings {}) -> Index {
  var index = Index(settings)
  for number, recording in recordings { index.add("{number}", recording) }
  index
}

pub fn summary(found: Match) -> Text { "{found.recording} at {found.offset} x{found.support()}" }

pub fn outcome(verdict: Verdict) -> Text {
  match verdict {
    :found(winner) => summary(winner)
    :ambiguous(best, rival) => "{summary(best)} or {summary(rival)}"
    :not_found => "not found"
  }
}

pub fn described(segments: [Segment]) -> List<Text> {
  segments.map(segment => "{segment.first}-{segment.last}: {outcome(segment.verdict)}")
}
