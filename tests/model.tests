// Compares the package with a slow, plain version that has no index and shares none of its code.

import landmarks { Landmark, Match, Percentage, Rules, Segment, Settings, Verdict }
import random
import ./signals { index_of, shifted }

pub fn order_of(landmark: Landmark) -> (Int, Int) { (landmark.time, landmark.label) }

fn distinct_in_order(list: [Landmark]) -> List<Landmark> { Set.of(list).keys().sorted_by(order_of) }

fn continues_any(landmark: Landmark, list: [Landmark], tolerance: Int) -> Bool {
  list.any(
    other => other.label == landmark.label and 0 < landmark.time - other.time <= 2 * tolerance
  )
}

pub fn plain_note_starts(list: [Landmark], tolerance: Int) -> List<Landmark> {
  distinct_in_order(list.filter(each => not continues_any(each, list, tolerance)))
}

fn plain_pairs(list: [Landmark], fan_out: Int, tolerance: Int) -> List<(Landmark, Landmark)> {
  ordered = plain_note_starts(list, tolerance)
  ordered.flat_map(first => {
    later = ordered.filter(other => other.time > first.time)
    later.first_items(fan_out).map(second => (first, second))
  })
}

// Returns each landmark of the query with each offset that it votes for.
fn plain_votes(
  recording: [Landmark],
  query: [Landmark],
  settings: Settings,
) -> List<(Landmark, Int)> {
  var votes = Set<(Landmark, Int)>()
  stored = plain_pairs(recording, settings.fan_out, settings.tolerance)
  for (a, b) in plain_pairs(query, settings.query_fan_out, settings.tolerance) {
    for (x, y) in stored {
      error = ((y.time - x.time) - (b.time - a.time)).abs()
      if a.label == x.label and b.label == y.label and error <= 2 * settings.tolerance {
        votes.add((a, x.time - a.time))
        votes.add((b, y.time - b.time))
      }
    }
  }

  votes.keys()
}

// Each offset that was voted for, and for each run of votes, the nearest to their median that's
// within the tolerance of them all.
fn plain_offsets(voted: [Int], tolerance: Int) -> Set<Int> {
  var offsets = Set.of(voted)
  for lowest in voted {
    run = voted.filter(other => lowest <= other <= lowest + 2 * tolerance).sorted()
    offsets.add(min(max(run[run.size / 2], run[run.size - 1] - tolerance), lowest + tolerance))
  }

  offsets
}

fn plain_matches(
  recordings: [List<Landmark>],
  query: [Landmark],
  settings: Settings,
) -> List<Match> {
  var found = List<Match>()
  for number, recording in recordings {
    votes = plain_votes(recording, query, settings)
    var candidates = List<(Match, Int)>()
    for offset in plain_offsets(votes.map(vote => vote.1), settings.tolerance) {
      near = votes.filter(vote => (vote.1 - offset).abs() <= settings.tolerance)
      voters = distinct_in_order(near.map(vote => vote.0))
      positions: List<Size> =
        voters.map(voter => query.find(voter) else panic("it's from the query"))
      skew = (near.count(vote => vote.1 < offset) - near.count(vote => vote.1 > offset)).abs()
      candidates.push((Match { recording: "{number}", offset, landmarks: positions }, skew))
    }

    candidates.sort_by(((candidate, skew)) => (-candidate.landmarks.size, skew, candidate.offset))
    for (candidate, _) in candidates {
      is_same_place = found.any(
        other => other.recording == candidate.recording
          and (other.offset - candidate.offset).abs() <= 2 * settings.tolerance
      )
      if not is_same_place { found.push(candidate) }
    }
  }

  found.sorted_by(each => (-each.landmarks.size, each.recording[..], each.offset))
}

fn plain_chance_level(recordings: [List<Landmark>], query: [Landmark], settings: Settings) -> Size {
  backwards = query
    .filter(each => not continues_any(each, query, settings.tolerance))
    .map(each => Landmark { ..each, time: -each.time })

  plain_matches(recordings, backwards, settings).map(found => found.landmarks.size).max() else 0
}

// The package multiplies, so this divides.
fn plain_stands_out(found: Match, chance_level: Int, percentage: Int) -> Bool {
  chance_level == 0 or 100 * found.landmarks.size / chance_level >= percentage
}

fn plain_verdict(found: [Match], chance_level: Int, rules: Rules) -> Verdict {
  best = found.first() else return :not_found
  if rules.percentage is some(percentage) and not plain_stands_out(best, chance_level, percentage) {
    return :not_found
  }

  rivals =
    found[1..].filter(other => rules.rivals is :other_places or other.recording != best.recording)
  lead = best.landmarks.size - (rivals.map(rival => rival.landmarks.size).max() else 0)
  if best.landmarks.size < rules.min_support { return :not_found }
  if lead >= rules.min_margin { return :found(best) }
  if rivals.first() is some(rival) { :ambiguous(best, rival) } else { :not_found }
}

// The best way to divide a query's first few landmarks.
data Division { score: Int, stretches: List<(Landmark, Landmark)> }

// Tries each run of each match's landmarks as the last stretch. Of equally good ones, it keeps the
// stronger match's, and then the longer.
fn plain_stretches(
  found: [Match],
  query: [Landmark],
  min_support: Int,
) -> List<(Landmark, Landmark)> {
  ordered = distinct_in_order(query)
  var divisions: List<Division> = [Division { score: 0, stretches: [] }]
  for rank, last in ordered {
    var best = divisions[rank]
    for candidate in found {
      voters = candidate.landmarks.map(position => query[position])
      end = voters.find(last) else continue
      for start, first in voters {
        held = end + 1 - start
        if held < min_support { break }
        earlier = divisions[ordered.find(first) else panic("it's from the query")]
        score = earlier.score + 2 * held - (min_support - 1)
        if score > best.score {
          best = Division { score, stretches: earlier.stretches + [(first, last)] }
        }
      }
    }

    divisions.push(best)
  }

  divisions[ordered.size].stretches
}

// Divides a part of the query, and then each gap that this leaves.
fn plain_cuts(world: World, part: [Landmark]) -> List<(Landmark, Landmark)> {
  found = plain_matches(world.recordings, part, world.settings)
  stretches = plain_stretches(found, part, world.rules.min_support)
  if stretches.is_empty() { return [] }

  var cuts = List<(Landmark, Landmark)>(), rest = copy part
  for (first, last) in stretches {
    cuts.append(plain_cuts(world, rest.filter(each => order_of(each) < order_of(first))))
    cuts.push((first, last))
    rest.retain(each => order_of(each) > order_of(last))
  }

  cuts + plain_cuts(world, rest)
}

// These are all that segments, parts and gaps consist of.
pub fn notes_of(world: World) -> List<Landmark> {
  plain_note_starts(world.query, world.settings.tolerance)
}

// Returns the notes before each segment, and then those after the last.
pub fn gaps_of(world: World, segments: [Segment]) -> List<List<Landmark>> {
  var gaps = List<List<Landmark>>(), rest = notes_of(world)
  for segment in segments {
    gaps.push(rest.filter(each => order_of(each) < order_of(world.query[segment.first])))
    rest.retain(each => order_of(each) > order_of(world.query[segment.last]))
  }

  gaps + [rest]
}

// Judges a run of the query's landmarks, which are in time order.
fn plain_segment(world: World, part: [Landmark]) -> Segment {
  positions: List<Size> = part.map(each => world.query.find(each) else panic("it's from the query"))
  found = plain_matches(world.recordings, part, world.settings)
    .map(each => Match { ..each, landmarks: each.landmarks.map(at => positions[at]) })

  level = plain_chance_level(world.recordings, part, world.settings)
  Segment {
    first: positions[0],
    last: positions[part.size - 1],
    verdict: plain_verdict(found, level, world.rules),
    chance_level: world.rules.percentage.map(_ => level),
  }
}

pub fn between(world: World, first: Landmark, last: Landmark) -> List<Landmark> {
  notes_of(world).filter(each => order_of(first) <= order_of(each) <= order_of(last))
}

// The segments that come from cutting a part of the query, before its gaps are judged.
fn plain_cut_segments(world: World, part: [Landmark]) -> List<Segment> {
  plain_cuts(world, part)
    .map(((first, last)) => plain_segment(world, between(world, first, last)))
    .filter(segment => segment.verdict is not :not_found)
}

// Shortens a part that has this winner, for as long as it can keep it.
fn plain_trimmed(world: World, part: [Landmark], winner: Match) -> Segment {
  counted = winner.landmarks.filter_map(position => part.find(world.query[position]))
  (before, after) = (counted[0], part.size - 1 - counted[counted.size - 1])
  var cuts: List<(Int, Int)> = [(before, after)], most = max(before, after)
  while most > 0 {
    cuts += [(min(most, before), 0), (0, min(most, after))]
    most /= 2
  }

  for (head, tail) in cuts.filter(cut => cut != (0, 0)) {
    shorter = part[head..part.size - tail]
    if plain_segment(world, shorter).verdict == :found(winner) {
      return plain_trimmed(world, shorter, winner)
    }
  }

  plain_segment(world, part)
}

// Cuts a segment at each of its winner's breaks, and then each part that's found in the same way.
pub fn plain_parts(world: World, segment: Segment) -> List<Segment> {
  longest = world.rules.longest_break else return [segment]
  :found(winner) = segment.verdict else return [segment]
  counted = winner.landmarks.map(position => world.query[position])
  firsts = counted.filter(each => not counted.any(other => is_soon_after(other, each, longest)))
  lasts = counted.filter(each => not counted.any(other => is_soon_after(each, other, longest)))
  if firsts.size == 1 { return [segment] }

  List
    .filled_by(firsts.size, run => plain_segment(world, between(world, firsts[run], lasts[run])))
    .filter(part => part.verdict is not :not_found)
    .flat_map(part => plain_parts(world, part))
}

fn is_soon_after(earlier: Landmark, later: Landmark, longest: Int) -> Bool {
  order_of(earlier) < order_of(later) and later.time - earlier.time <= longest
}

// Returns the part's winner, with as little around it as will do.
fn plain_winning_segment(world: World, part: [Landmark]) -> Segment? {
  if part.is_empty() { return none }
  plain_trimmed(world, part, try plain_segment(world, part).verdict.winner())
}

// Whether b is among the next fan_out notes after a's time, or isn't after it at all.
fn is_in_reach(world: World, a: Landmark, b: Landmark) -> Bool {
  notes_of(world).count(each => a.time < each.time and order_of(each) <= order_of(b))
    <= world.settings.query_fan_out
}

fn plain_parts_or_whole(world: World, segment: Segment) -> List<Segment> {
  parts = plain_parts(world, segment)
  if parts.is_empty() { [segment] } else { parts }
}

// Takes a gap's winner, and then each match that's as strong and is to one side of all those taken.
fn plain_winners(world: World, gap: [Landmark]) -> List<Segment> {
  var taken = plain_parts_or_whole(world, plain_winning_segment(world, gap) else return [])
  found = plain_matches(world.recordings, gap, world.settings)
  as_strong = World { ..world, rules: Rules { ..world.rules, min_support: found[0].support() } }
  for equal in found.filter(each => each.support() == found[0].support()) {
    (first, last) = (gap[equal.landmarks[0]], gap[equal.landmarks[equal.support() - 1]])
    sides = gaps_within(world, gap, taken)
    for side in [sides[0], sides[taken.size]].filter(each => each.has(first) and each.has(last)) {
      near = side.filter(each => is_in_reach(world, each, first) and is_in_reach(world, last, each))
      segment = plain_winning_segment(as_strong, near) else continue
      taken = in_time_order(world, taken + plain_parts_or_whole(world, segment))
    }
  }

  taken
}

// Returns what cutting leaves of a gap's winners, or else of the winners beside them.
fn plain_plays(world: World, gap: [Landmark]) -> List<Segment> {
  winners = plain_winners(world, gap)
  parts = winners.flat_map(each => plain_parts(world, each))
  if winners.is_empty() or not parts.is_empty() { return parts }
  gaps_within(world, gap, winners).flat_map(side => plain_plays(world, side))
}

fn gaps_within(world: World, part: [Landmark], segments: [Segment]) -> List<List<Landmark>> {
  gaps_of(world, segments).map(gap => gap.filter(each => part.has(each)))
}

// Returns these segments of a part of the query, along with those that their gaps get.
fn plain_with_gaps(world: World, part: [Landmark], segments: [Segment]) -> List<Segment> {
  added = gaps_within(world, part, segments).flat_map(gap => {
    plays = plain_plays(world, gap)
    if plays.is_empty() { plays } else { plain_with_gaps(world, gap, plays) }
  })

  in_time_order(world, added + segments)
}

// Returns the segments before any cutting at breaks, and then those of them that were stretches.
pub fn plain_uncut_segments(given: World) -> (List<Segment>, List<Segment>) {
  unlimited = World { ..given, rules: Rules { ..given.rules, longest_break: none } }
  var world = copy unlimited, segments = List<Segment>(), stretches = List<Segment>()
  while world.rules.min_support <= world.query.size {
    added = gaps_of(world, segments).flat_map(gap => plain_cut_segments(world, gap))
    stretches += added
    segments = plain_with_gaps(world, world.query, in_time_order(world, segments + added))
    if world.rules.percentage is none { break }
    world.rules.min_support *= 2
  }

  (plain_with_gaps(unlimited, world.query, segments), stretches)
}

fn in_time_order(world: World, segments: [Segment]) -> List<Segment> {
  segments.sorted_by(segment => order_of(world.query[segment.first]))
}

fn plain_segments(world: World) -> List<Segment> {
  (uncut, _) = plain_uncut_segments(world)
  plain_with_gaps(world, world.query, uncut.flat_map(segment => plain_parts(world, segment)))
}

// With so few times and labels, there are many chords, repeats, coincidences and ties.
pub data World {
  recordings: List<List<Landmark>>,
  query: List<Landmark>,
  settings: Settings,
  rules: Rules,
}

pub fn crowded_world(seed: Int) -> World {
  var rng = random.new(seed)
  labels = 1 + rng.below(6)
  recordings = List.filled_by(rng.below(4), _ => scatter(edit rng, 25, labels))
  var query = scatter(edit rng, 8, labels)
  for recording in recordings {
    start = rng.below(recording.size + 1)
    query.append(shifted(recording[start..].first_items(rng.below(12)), rng.below(60)))
  }

  rng.shuffle(edit query)
  settings = Settings {
    tolerance: rng.below(3),
    fan_out: 1 + rng.below(4),
    query_fan_out: 1 + rng.below(6),
  }

  rules = Rules {
    min_support: 1 + rng.below(6),
    min_margin: 1 + rng.below(4),
    rivals: if rng.chance(0.5) { :other_places } else { :other_recordings },
  }

  World { recordings, query, settings, rules }
}

fn scatter(edit rng: random.Rng, most: Int, labels: Int) -> List<Landmark> {
  list = List.filled_by(rng.below(most), _ => Landmark {
    time: rng.below(60) - 20,
    label: rng.below(labels),
  })

  list.sorted_by(landmark => landmark.time)
}

// The query has many pieces of a few recordings. Their sizes are on both sides of a minimum support
// that may be well above the default, and a piece often carries on where an earlier one left off.
fn spliced_world(seed: Int) -> World {
  var rng = random.new(seed)
  rules = Rules {
    min_support: 2 + rng.below(15),
    min_margin: 1 + rng.below(12),
    rivals: if rng.chance(0.5) { :other_places } else { :other_recordings },
  }

  labels = 10 + rng.below(100)
  recordings = List.filled_by(1 + rng.below(2), _ => {
    List.filled_by(40, step => Landmark { time: step * 10, label: rng.below(labels) })
  })

  var query = List<Landmark>(), reached = 0
  for _ in 0..rng.below(8) {
    recording = recordings[rng.below(recordings.size)]
    from = if rng.chance(0.5) { reached % 40 } else { rng.below(25) }
    piece = recording[from..].first_items(1 + rng.below(rules.min_support + 6))
    query.append(shifted(piece.filter(_ => rng.chance(0.9)), 10 * (reached - from)))
    reached += piece.size
  }

  rng.shuffle(edit query)
  settings = Settings { tolerance: rng.below(2), fan_out: 2, query_fan_out: 2 }
  World { recordings, query, settings, rules }
}

// Every match is weak and the thresholds are low, so a verdict often hangs on a single pair.
fn marginal_world(edit rng: random.Rng) -> World {
  labels = 2 + rng.below(5)
  recordings = List.filled_by(1 + rng.below(2), _ => scatter(edit rng, 20, labels))
  var query = scatter(edit rng, 30, labels)
  rng.shuffle(edit query)
  settings = Settings {
    tolerance: rng.below(3),
    fan_out: 1 + rng.below(3),
    query_fan_out: 1 + rng.below(6),
  }

  rules = Rules {
    min_support: 1 + rng.below(4),
    min_margin: 1 + rng.below(5),
    rivals: if rng.chance(0.5) { :other_places } else { :other_recordings },
  }

  World { recordings, query, settings, rules }
}

// Supports are small here, so these percentages often fall exactly on a match's.
const percentages: List<Percentage> = [101, 120, 125, 150, 200, 300]

// Returns the world as it is, and then with a percentage.
pub fn without_and_with_a_percentage(world: World, seed: Int) -> List<World> {
  percentage = percentages[seed.floor_mod(percentages.size)]
  [world, World { ..world, rules: Rules { ..world.rules, percentage } }]
}

// Marginal worlds are cheap, and few of them put split to the test, so there are many of those.
pub fn worlds(seed: Int) -> List<World> {
  var rng = random.new(seed)
  drawn =
    List.filled_by(20, _ => marginal_world(edit rng)) + [crowded_world(seed), spliced_world(seed)]
  drawn.flat_map(world => without_and_with_a_percentage(world, rng.below(100)))
}

// The limits are near the usual time between landmarks, so some winners have breaks and some don't.
pub fn worlds_with_breaks(seed: Int) -> List<World> {
  var rng = random.new(seed)
  worlds(seed).map(world => World {
    ..world,
    rules: Rules { ..world.rules, longest_break: 1 + rng.below(25) },
  })
}

test "the matches are those of the plain version" (seed: Int) {
  World { recordings, query, settings, .. } = crowded_world(seed)
  index = index_of(recordings, settings)
  expected = plain_matches(recordings, query, settings)
  for min_support in [0, 2, 3, 5, 10] {
    expect index.matches(query, min_support)
      == expected.filter(found => found.landmarks.size >= min_support)
  }

  var seen = Map<Text, Int>(), top_two = List<Match>()
  for found in expected {
    seen.increment(found.recording)
    if seen.get(found.recording) is some(1..=2) { top_two.push(found) }
  }

  expect index.matches(query, 0, per_recording: 2) == top_two
}

test "each recording's best match is as strong as any offset in it" (seed: Int) {
  World { recordings, query, settings, .. } = crowded_world(seed)
  best = index_of(recordings, settings).matches(query, 0, per_recording: 1)
  for number, recording in recordings {
    votes = plain_votes(recording, query, settings)
    offsets = votes.map(vote => vote.1)
    var most = 0
    for offset in (offsets.min() else 0)..=(offsets.max() else 0) {
      near = votes.filter(vote => (vote.1 - offset).abs() <= settings.tolerance)
      most = max(most, Set.of(near.map(vote => vote.0)).size)
    }

    expect (best.first_where(found => found.recording == "{number}")?.support() else 0) == most
  }
}

test "the chance level is that of the plain version" (seed: Int) {
  for world in worlds(seed) {
    World { recordings, query, settings, .. } = world
    expect index_of(recordings, settings).chance_level(query)
      == plain_chance_level(recordings, query, settings)
  }
}

test "the matches that stand out are those of the plain version" (seed: Int, drawn: Percentage) {
  World { recordings, query, settings, .. } = crowded_world(seed)
  index = index_of(recordings, settings)
  level = plain_chance_level(recordings, query, settings)
  limits: List<(Size, Size?)> = [(0, none), (5, none), (0, 2)]
  for percentage in percentages + [drawn] {
    for (min_support, per_recording) in limits {
      expect index.matches(query, min_support, per_recording, percentage)
        == index.matches(query, min_support, per_recording)
          .filter(found => plain_stands_out(found, level, percentage))
    }
  }
}

test "the verdict is that of the plain version" (seed: Int) {
  for world in worlds(seed) {
    World { recordings, query, settings, rules } = world
    level = plain_chance_level(recordings, query, settings)
    expected = plain_verdict(plain_matches(recordings, query, settings), level, rules)
    expect index_of(recordings, settings).locate(query, rules) == expected
  }
}

test "the segments are those of the plain version" (seed: Int) {
  for world in worlds(seed) {
    index = index_of(world.recordings, world.settings)
    expect index.split(world.query, world.rules) == plain_segments(world)
  }
}

test "with a longest break, the segments are those of the plain version" (seed: Int) {
  for world in worlds_with_breaks(seed) {
    index = index_of(world.recordings, world.settings)
    expect index.split(world.query, world.rules) == plain_segments(world)
  }
}

test "the two versions also agree on any times and labels" (
  recording: List<Landmark>,
  noise: List<Landmark>,
  settings: Settings,
) {
  query = recording.last_items(6).list() + noise.first_items(6).list()
  expect index_of([recording], settings).matches(query, 0)
    == plain_matches([recording], query, settings)

  backwards = query.map(each => Landmark { ..each, time: -each.time })
  expect index_of([recording], settings).chance_level(backwards)
    == plain_chance_level([recording], backwards, settings)
}

test "a match only counts landmarks that its recording has at that place" (seed: Int) {
  World { recordings, query, settings, .. } = crowded_world(seed)
  for found in index_of(recordings, settings).matches(query, 0) {
    recording = recordings[found.recording.to_int() else panic("it's named by its number")]
    counted = found.landmarks.map(position => query[position])
    expect Set.of(counted).size == found.support()
    for landmark in counted {
      expect recording.any(
        original => original.label == landmark.label
          and (original.time - (landmark.time + found.offset)).abs() <= settings.tolerance
      )
    }
  }
}
