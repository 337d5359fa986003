// Compares the package with the plain version, on generated worlds.

import landmarks { Landmark, Match, Percentage, Settings }
import ./plain {
  plain_chance_level, plain_matches, plain_segments, plain_stands_out, plain_verdict, plain_votes,
}
import ./signals { index_of }
import ./worlds { World, crowded_world, percentages, worlds, worlds_with_breaks }

test "the matches are those of the plain version" (seed: Int) {
  World { recordings, query, settings, .. } = crowded_world(seed)
  index = index_of(recordings, settings)
  expected = plain_matches(recordings, query, settings)
  for min_support in [0, 2, 3, 5, 10] {
    expect index.matches(query, min_support)
      == expected.filter(found => found.landmarks.size >= min_support)
  }

  var seen = Map<Text, Int>(), top_two = List<Match>()
  for found in expected {
    seen.increment(found.recording)
    if seen.get(found.recording) is some(1..=2) { top_two.push(found) }
  }

  expect index.matches(query, 0, per_recording: 2) == top_two
}

test "each recording's best match is as strong as any offset in it" (seed: Int) {
  World { recordings, query, settings, .. } = crowded_world(seed)
  best = index_of(recordings, settings).matches(query, 0, per_recording: 1)
  for number, recording in recordings {
    votes = plain_votes(recording, query, settings)
    offsets = votes.map(vote => vote.1)
    var most = 0
    for offset in (offsets.min() else 0)..=(offsets.max() else 0) {
      near = votes.filter(vote => (vote.1 - offset).abs() <= settings.tolerance)
      most = max(most, Set.of(near.map(vote => vote.0)).size)
    }

    expect (best.first_where(found => found.recording == "{number}")?.support() else 0) == most
  }
}

test "the chance level is that of the plain version" (seed: Int) {
  for world in worlds(seed) {
    World { recordings, query, settings, .. } = world
    expect index_of(recordings, settings).chance_level(query)
      == plain_chance_level(recordings, query, settings)
  }
}

test "the matches that stand out are those of the plain version" (seed: Int, drawn: Percentage) {
  World { recordings, query, settings, .. } = crowded_world(seed)
  index = index_of(recordings, settings)
  level = plain_chance_level(recordings, query, settings)
  limits: List<(Size, Size?)> = [(0, none), (5, none), (0, 2)]
  for percentage in percentages + [drawn] {
    for (min_support, per_recording) in limits {
      expect index.matches(query, min_support, per_recording, percentage)
        == index.matches(query, min_support, per_recording)
          .filter(found => plain_stands_out(found, level, percentage))
    }
  }
}

test "the verdict is that of the plain version" (seed: Int) {
  for world in worlds(seed) {
    World { recordings, query, settings, rules } = world
    level = plain_chance_level(recordings, query, settings)
    expected = plain_verdict(plain_matches(recordings, query, settings), level, rules)
    expect index_of(recordings, settings).locate(query, rules) == expected
  }
}

test "the segments are those of the plain version" (seed: Int) {
  for world in worlds(seed) {
    index = index_of(world.recordings, world.settings)
    expect index.split(world.query, world.rules) == plain_segments(world)
  }
}

test "with a longest break, the segments are those of the plain version" (seed: Int) {
  for world in worlds_with_breaks(seed) {
    index = index_of(world.recordings, world.settings)
    expect index.split(world.query, world.rules) == plain_segments(world)
  }
}

test "the two versions also agree on any times and labels" (
  recording: List<Landmark>,
  noise: List<Landmark>,
  settings: Settings,
) {
  query = recording.last_items(6).list() + noise.first_items(6).list()
  expect index_of([recording], settings).matches(query, 0)
    == plain_matches([recording], query, settings)

  backwards = query.map(each => Landmark { ..each, time: -each.time })
  expect index_of([recording], settings).chance_level(backwards)
    == plain_chance_level([recording], backwards, settings)
}

test "a match only counts landmarks that its recording has at that place" (seed: Int) {
  World { recordings, query, settings, .. } = crowded_world(seed)
  for found in index_of(recordings, settings).matches(query, 0) {
    recording = recordings[found.recording.to_int() else panic("it's named by its number")]
    counted = found.landmarks.map(position => query[position])
    expect Set.of(counted).size == found.support()
    for landmark in counted {
      expect recording.any(
        original => original.label == landmark.label
          and (original.time - (landmark.time + found.offset)).abs() <= settings.tolerance
      )
    }
  }
}
