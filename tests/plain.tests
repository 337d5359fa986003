// A slow, plain version of the package, which has no index and shares none of its code.

import landmarks { Landmark, Match, Rules, Segment, Settings, Verdict }
import ./worlds { World }

pub fn order_of(landmark: Landmark) -> (Int, Int) { (landmark.time, landmark.label) }

fn distinct_in_order(list: [Landmark]) -> List<Landmark> { Set.of(list).keys().sorted_by(order_of) }

fn continues_any(landmark: Landmark, list: [Landmark], tolerance: Int) -> Bool {
  list.any(
    other => other.label == landmark.label and 0 < landmark.time - other.time <= 2 * tolerance
  )
}

pub fn plain_note_starts(list: [Landmark], tolerance: Int) -> List<Landmark> {
  distinct_in_order(list.filter(each => not continues_any(each, list, tolerance)))
}

fn plain_pairs(list: [Landmark], fan_out: Int, tolerance: Int) -> List<(Landmark, Landmark)> {
  ordered = plain_note_starts(list, tolerance)
  ordered.flat_map(first => {
    later = ordered.filter(other => other.time > first.time)
    later.first_items(fan_out).map(second => (first, second))
  })
}

// Returns each landmark of the query with each offset that it votes for.
pub fn plain_votes(
  recording: [Landmark],
  query: [Landmark],
  settings: Settings,
) -> List<(Landmark, Int)> {
  var votes = Set<(Landmark, Int)>()
  stored = plain_pairs(recording, settings.fan_out, settings.tolerance)
  for (a, b) in plain_pairs(query, settings.query_fan_out, settings.tolerance) {
    for (x, y) in stored {
      error = ((y.time - x.time) - (b.time - a.time)).abs()
      if a.label == x.label and b.label == y.label and error <= 2 * settings.tolerance {
        votes.add((a, x.time - a.time))
        votes.add((b, y.time - b.time))
      }
    }
  }

  votes.keys()
}

// Each offset that was voted for, and for each run of votes, the nearest to their median that's
// within the tolerance of them all.
fn plain_offsets(voted: [Int], tolerance: Int) -> Set<Int> {
  var offsets = Set.of(voted)
  for lowest in voted {
    run = voted.filter(other => lowest <= other <= lowest + 2 * tolerance).sorted()
    offsets.add(min(max(run[run.size / 2], run[run.size - 1] - tolerance), lowest + tolerance))
  }

  offsets
}

pub fn plain_matches(
  recordings: [List<Landmark>],
  query: [Landmark],
  settings: Settings,
) -> List<Match> {
  var found = List<Match>()
  for number, recording in recordings {
    votes = plain_votes(recording, query, settings)
    var candidates = List<(Match, Int)>()
    for offset in plain_offsets(votes.map(vote => vote.1), settings.tolerance) {
      near = votes.filter(vote => (vote.1 - offset).abs() <= settings.tolerance)
      voters = distinct_in_order(near.map(vote => vote.0))
      positions: List<Size> =
        voters.map(voter => query.find(voter) else panic("it's from the query"))
      skew = (near.count(vote => vote.1 < offset) - near.count(vote => vote.1 > offset)).abs()
      candidates.push((Match { recording: "{number}", offset, landmarks: positions }, skew))
    }

    candidates.sort_by(((candidate, skew)) => (-candidate.landmarks.size, skew, candidate.offset))
    for (candidate, _) in candidates {
      is_same_place = found.any(
        other => other.recording == candidate.recording
          and (other.offset - candidate.offset).abs() <= 2 * settings.tolerance
      )
      if not is_same_place { found.push(candidate) }
    }
  }

  found.sorted_by(each => (-each.landmarks.size, each.recording[..], each.offset))
}

pub fn plain_chance_level(
  recordings: [List<Landmark>],
  query: [Landmark],
  settings: Settings,
) -> Size {
  backwards = query
    .filter(each => not continues_any(each, query, settings.tolerance))
    .map(each => Landmark { ..each, time: -each.time })

  plain_matches(recordings, backwards, settings).map(found => found.landmarks.size).max() else 0
}

// The package multiplies, so this divides.
pub fn plain_stands_out(found: Match, chance_level: Int, percentage: Int) -> Bool {
  chance_level == 0 or 100 * found.landmarks.size / chance_level >= percentage
}

pub fn plain_verdict(found: [Match], chance_level: Int, rules: Rules) -> Verdict {
  best = found.first() else return :not_found
  if rules.percentage is some(percentage) and not plain_stands_out(best, chance_level, percentage) {
    return :not_found
  }

  rivals =
    found[1..].filter(other => rules.rivals is :other_places or other.recording != best.recording)
  lead = best.landmarks.size - (rivals.map(rival => rival.landmarks.size).max() else 0)
  if best.landmarks.size < rules.min_support { return :not_found }
  if lead >= rules.min_margin { return :found(best) }
  if rivals.first() is some(rival) { :ambiguous(best, rival) } else { :not_found }
}

// The best way to divide a query's first few landmarks.
data Division { score: Int, stretches: List<(Landmark, Landmark)> }

// Tries each run of each match's landmarks as the last stretch. Of equally good ones, it keeps the
// stronger match's, and then the longer.
fn plain_stretches(
  found: [Match],
  query: [Landmark],
  min_support: Int,
) -> List<(Landmark, Landmark)> {
  ordered = distinct_in_order(query)
  var divisions: List<Division> = [Division { score: 0, stretches: [] }]
  for rank, last in ordered {
    var best = divisions[rank]
    for candidate in found {
      voters = candidate.landmarks.map(position => query[position])
      end = voters.find(last) else continue
      for start, first in voters {
        held = end + 1 - start
        if held < min_support { break }
        earlier = divisions[ordered.find(first) else panic("it's from the query")]
        score = earlier.score + 2 * held - (min_support - 1)
        if score > best.score {
          best = Division { score, stretches: earlier.stretches + [(first, last)] }
        }
      }
    }

    divisions.push(best)
  }

  divisions[ordered.size].stretches
}

// Divides some of the query's notes, and then each gap that this leaves.
fn plain_cuts(world: World, notes: [Landmark]) -> List<(Landmark, Landmark)> {
  found = plain_matches(world.recordings, notes, world.settings)
  stretches = plain_stretches(found, notes, world.rules.min_support)
  if stretches.is_empty() { return [] }

  var cuts = List<(Landmark, Landmark)>(), rest = copy notes
  for (first, last) in stretches {
    cuts.append(plain_cuts(world, rest.filter(each => order_of(each) < order_of(first))))
    cuts.push((first, last))
    rest.retain(each => order_of(each) > order_of(last))
  }

  cuts + plain_cuts(world, rest)
}

// These are all that segments, parts and gaps consist of.
pub fn notes_of(world: World) -> List<Landmark> {
  plain_note_starts(world.query, world.settings.tolerance)
}

// Returns the notes before each segment, and then those after the last.
pub fn gaps_of(world: World, segments: [Segment]) -> List<List<Landmark>> {
  var gaps = List<List<Landmark>>(), rest = notes_of(world)
  for segment in segments {
    gaps.push(rest.filter(each => order_of(each) < order_of(world.query[segment.first])))
    rest.retain(each => order_of(each) > order_of(world.query[segment.last]))
  }

  gaps + [rest]
}

// Judges a run of the query's landmarks, which are in time order.
fn plain_segment(world: World, notes: [Landmark]) -> Segment {
  positions: List<Size> =
    notes.map(each => world.query.find(each) else panic("it's from the query"))
  found = plain_matches(world.recordings, notes, world.settings)
    .map(each => Match { ..each, landmarks: each.landmarks.map(at => positions[at]) })

  level = plain_chance_level(world.recordings, notes, world.settings)
  Segment {
    first: positions[0],
    last: positions[notes.size - 1],
    verdict: plain_verdict(found, level, world.rules),
    chance_level: world.rules.percentage.map(_ => level),
  }
}

pub fn between(world: World, first: Landmark, last: Landmark) -> List<Landmark> {
  notes_of(world).filter(each => order_of(first) <= order_of(each) <= order_of(last))
}

// The segments that come from dividing some of the query's notes, before its gaps are judged.
fn plain_cut_segments(world: World, notes: [Landmark]) -> List<Segment> {
  plain_cuts(world, notes)
    .map(((first, last)) => plain_segment(world, between(world, first, last)))
    .filter(segment => segment.verdict is not :not_found)
}

// Trims notes that have this winner, for as long as they can keep it.
fn plain_trimmed(world: World, notes: [Landmark], winner: Match) -> Segment {
  counted = winner.landmarks.filter_map(position => notes.find(world.query[position]))
  (before, after) = (counted[0], notes.size - 1 - counted[counted.size - 1])
  var cuts: List<(Int, Int)> = [(before, after)], most = max(before, after)
  while most > 0 {
    cuts += [(min(most, before), 0), (0, min(most, after))]
    most /= 2
  }

  for (head, tail) in cuts.filter(cut => cut != (0, 0)) {
    shorter = notes[head..notes.size - tail]
    if plain_segment(world, shorter).verdict == :found(winner) {
      return plain_trimmed(world, shorter, winner)
    }
  }

  plain_segment(world, notes)
}

// Cuts a segment at each of its winner's breaks, and then each part that's found in the same way.
pub fn plain_parts(world: World, segment: Segment) -> List<Segment> {
  longest = world.rules.longest_break else return [segment]
  :found(winner) = segment.verdict else return [segment]
  counted = winner.landmarks.map(position => world.query[position])
  firsts = counted.filter(each => not counted.any(other => is_soon_after(other, each, longest)))
  lasts = counted.filter(each => not counted.any(other => is_soon_after(each, other, longest)))
  if firsts.size == 1 { return [segment] }

  List
    .filled_by(firsts.size, run => plain_segment(world, between(world, firsts[run], lasts[run])))
    .filter(part => part.verdict is not :not_found)
    .flat_map(part => plain_parts(world, part))
}

fn is_soon_after(earlier: Landmark, later: Landmark, longest: Int) -> Bool {
  order_of(earlier) < order_of(later) and later.time - earlier.time <= longest
}

// Returns the notes' winner, with as little around it as will do.
fn plain_winning_segment(world: World, notes: [Landmark]) -> Segment? {
  if notes.is_empty() { return none }
  plain_trimmed(world, notes, try plain_segment(world, notes).verdict.winner())
}

// Whether b is among the next fan_out notes after a's time, or isn't after it at all.
fn is_in_reach(world: World, a: Landmark, b: Landmark) -> Bool {
  notes_of(world).count(each => a.time < each.time and order_of(each) <= order_of(b))
    <= world.settings.query_fan_out
}

fn plain_parts_or_whole(world: World, segment: Segment) -> List<Segment> {
  parts = plain_parts(world, segment)
  if parts.is_empty() { [segment] } else { parts }
}

// Takes a gap's winner, and then each match that's as strong and is to one side of all those taken.
fn plain_winners(world: World, gap: [Landmark]) -> List<Segment> {
  var taken = plain_parts_or_whole(world, plain_winning_segment(world, gap) else return [])
  found = plain_matches(world.recordings, gap, world.settings)
  as_strong = World { ..world, rules: Rules { ..world.rules, min_support: found[0].support() } }
  for equal in found.filter(each => each.support() == found[0].support()) {
    (first, last) = (gap[equal.landmarks[0]], gap[equal.landmarks[equal.support() - 1]])
    sides = gaps_within(world, gap, taken)
    for side in [sides[0], sides[taken.size]].filter(each => each.has(first) and each.has(last)) {
      near = side.filter(each => is_in_reach(world, each, first) and is_in_reach(world, last, each))
      segment = plain_winning_segment(as_strong, near) else continue
      taken = in_time_order(world, taken + plain_parts_or_whole(world, segment))
    }
  }

  taken
}

// Returns what cutting leaves of a gap's winners, or else of the winners beside them.
fn plain_plays(world: World, gap: [Landmark]) -> List<Segment> {
  winners = plain_winners(world, gap)
  parts = winners.flat_map(each => plain_parts(world, each))
  if winners.is_empty() or not parts.is_empty() { return parts }
  gaps_within(world, gap, winners).flat_map(side => plain_plays(world, side))
}

fn gaps_within(world: World, notes: [Landmark], segments: [Segment]) -> List<List<Landmark>> {
  gaps_of(world, segments).map(gap => gap.filter(each => notes.has(each)))
}

// Returns these segments of some of the query's notes, along with those that their gaps get.
fn plain_with_gaps(world: World, notes: [Landmark], segments: [Segment]) -> List<Segment> {
  added = gaps_within(world, notes, segments).flat_map(gap => {
    plays = plain_plays(world, gap)
    if plays.is_empty() { plays } else { plain_with_gaps(world, gap, plays) }
  })

  in_time_order(world, added + segments)
}

// The segments before any cutting at breaks. Those that aren't from stretches are gaps' winners.
pub data Uncut { segments: List<Segment>, from_stretches: List<Segment> }

pub fn plain_uncut(given: World) -> Uncut {
  unlimited = World { ..given, rules: Rules { ..given.rules, longest_break: none } }
  var world = copy unlimited, segments = List<Segment>(), from_stretches = List<Segment>()
  while world.rules.min_support <= world.query.size {
    added = gaps_of(world, segments).flat_map(gap => plain_cut_segments(world, gap))
    from_stretches += added
    segments = plain_with_gaps(world, world.query, in_time_order(world, segments + added))
    if world.rules.percentage is none { break }
    world.rules.min_support *= 2
  }

  Uncut { segments: plain_with_gaps(unlimited, world.query, segments), from_stretches }
}

fn in_time_order(world: World, segments: [Segment]) -> List<Segment> {
  segments.sorted_by(segment => order_of(world.query[segment.first]))
}

pub fn plain_segments(world: World) -> List<Segment> {
  uncut = plain_uncut(world).segments
  plain_with_gaps(world, world.query, uncut.flat_map(segment => plain_parts(world, segment)))
}
