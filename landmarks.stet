// Finds which recording a short, noisy excerpt came from, and where, from the landmarks of both.

pub module

import ./core/pair_table { PairTable }
import ./core/timeline

pub type Time = timeline.Time
pub type Landmark = timeline.Landmark

// How many later landmarks each landmark is paired with.
pub type FanOut = Size where it >= 1

pub data Settings {
  // For recordings. More pairs survive more missing landmarks, and take more memory.
  fan_out: FanOut = 4,
}

// A library of recordings that can be searched.
pub type Index { pub readonly settings: Settings, names: Set<Text>, table: PairTable }

pub data NameTaken { name: Text }

NameTaken is Shown {
  fn text(self) -> Text { "the index already has a recording named {@name}" }
}

pub fn Index.new(settings: Settings = Settings {}) -> Index {
  Index { settings, names: Set(), table: PairTable() }
}

// Adds a recording, whose landmarks may be in any order.
pub fn Index.add(edit self, name: Str, landmarks: [Landmark]) fails NameTaken {
  claim fails == (old self).has(name)
  claim if succeeds { @has(name) } else { identical(self, old self) }

  if @has(name) { fail NameTaken { name } }
  @table.add_recording(timeline.timeline(landmarks, 0), @settings.fan_out)
  @names.add(name)
}

pub fn Index.has(self, name: Str) -> Bool { @names.has(name) }
