// Small generated libraries, each with a query, settings and rules.

import landmarks { Landmark, Percentage, Rules, Settings }
import random
import ./signals { shifted }

pub data World {
  recordings: List<List<Landmark>>,
  query: List<Landmark>,
  settings: Settings,
  rules: Rules,
}

// With so few times and labels, there are many chords, repeats, coincidences and ties.
pub fn crowded_world(seed: Int) -> World {
  var rng = random.new(seed)
  labels = 1 + rng.below(6)
  recordings = List.filled_by(rng.below(4), _ => scatter(edit rng, 25, labels))
  var query = scatter(edit rng, 8, labels)
  for recording in recordings {
    start = rng.below(recording.size + 1)
    query.append(shifted(recording[start..].first_items(rng.below(12)), rng.below(60)))
  }

  rng.shuffle(edit query)
  settings = Settings {
    tolerance: rng.below(3),
    fan_out: 1 + rng.below(4),
    query_fan_out: 1 + rng.below(6),
  }

  rules = Rules {
    min_support: 1 + rng.below(6),
    min_margin: 1 + rng.below(4),
    rivals: if rng.chance(0.5) { :other_places } else { :other_recordings },
  }

  World { recordings, query, settings, rules }
}

fn scatter(edit rng: random.Rng, most: Int, labels: Int) -> List<Landmark> {
  list = List.filled_by(rng.below(most), _ => Landmark {
    time: rng.below(60) - 20,
    label: rng.below(labels),
  })

  list.sorted_by(landmark => landmark.time)
}

// The query has many pieces of a few recordings. Their sizes are on both sides of a minimum support
// that may be well above the default, and a piece often carries on where an earlier one left off.
fn spliced_world(seed: Int) -> World {
  var rng = random.new(seed)
  rules = Rules {
    min_support: 2 + rng.below(15),
    min_margin: 1 + rng.below(12),
    rivals: if rng.chance(0.5) { :other_places } else { :other_recordings },
  }

  labels = 10 + rng.below(100)
  recordings = List.filled_by(1 + rng.below(2), _ => {
    List.filled_by(40, step => Landmark { time: step * 10, label: rng.below(labels) })
  })

  var query = List<Landmark>(), reached = 0
  for _ in 0..rng.below(8) {
    recording = recordings[rng.below(recordings.size)]
    from = if rng.chance(0.5) { reached % 40 } else { rng.below(25) }
    piece = recording[from..].first_items(1 + rng.below(rules.min_support + 6))
    query.append(shifted(piece.filter(_ => rng.chance(0.9)), 10 * (reached - from)))
    reached += piece.size
  }

  rng.shuffle(edit query)
  settings = Settings { tolerance: rng.below(2), fan_out: 2, query_fan_out: 2 }
  World { recordings, query, settings, rules }
}

// Every match is weak and the thresholds are low, so a verdict often hangs on a single pair.
fn marginal_world(edit rng: random.Rng) -> World {
  labels = 2 + rng.below(5)
  recordings = List.filled_by(1 + rng.below(2), _ => scatter(edit rng, 20, labels))
  var query = scatter(edit rng, 30, labels)
  rng.shuffle(edit query)
  settings = Settings {
    tolerance: rng.below(3),
    fan_out: 1 + rng.below(3),
    query_fan_out: 1 + rng.below(6),
  }

  rules = Rules {
    min_support: 1 + rng.below(4),
    min_margin: 1 + rng.below(5),
    rivals: if rng.chance(0.5) { :other_places } else { :other_recordings },
  }

  World { recordings, query, settings, rules }
}

// Supports are small here, so these percentages often fall exactly on a match's.
pub const percentages: List<Percentage> = [101, 120, 125, 150, 200, 300]

// Returns the world as it is, and then with a percentage.
pub fn without_and_with_a_percentage(world: World, seed: Int) -> List<World> {
  percentage = percentages[seed.floor_mod(percentages.size)]
  [world, World { ..world, rules: Rules { ..world.rules, percentage } }]
}

// Marginal worlds are cheap, and few of them put split to the test, so there are many of those.
pub fn worlds(seed: Int) -> List<World> {
  var rng = random.new(seed)
  drawn =
    List.filled_by(20, _ => marginal_world(edit rng)) + [crowded_world(seed), spliced_world(seed)]
  drawn.flat_map(world => without_and_with_a_percentage(world, rng.below(100)))
}

// The limits are near the usual time between landmarks, so some winners have breaks and some don't.
pub fn worlds_with_breaks(seed: Int) -> List<World> {
  var rng = random.new(seed)
  worlds(seed).map(world => World {
    ..world,
    rules: Rules { ..world.rules, longest_break: 1 + rng.below(25) },
  })
}
