// What split leaves out has no winner, unless cutting at its breaks leaves nothing of it.

import landmarks { Index, Landmark, Rules, Segment }
import ./plain { between, gaps_of, plain_parts, plain_uncut }
import ./signals { index_of }
import ./worlds { World, worlds, worlds_with_breaks }

// Whether `locate` names a winner for the gap, and cutting leaves some or all of it.
fn holds_a_play(index: Index, world: World, gap: [Landmark]) -> Bool {
  verdict = index.locate(gap, world.rules)
  if verdict is not :found(_) { return false }
  whole = Segment { first: 0, last: gap.size - 1, verdict }
  not plain_parts(World { ..world, query: gap }, whole).is_empty()
}

test "locate names no winner for any gap, unless cutting leaves nothing of it" (seed: Int) {
  for world in worlds(seed) + worlds_with_breaks(seed) {
    World { recordings, query, settings, rules } = world
    index = index_of(recordings, settings)
    for gap in gaps_of(world, index.split(query, rules)) {
      expect not holds_a_play(index, world, gap)
    }
  }
}

test "no segment's winner drops out for more than the longest break" (seed: Int) {
  for world in worlds_with_breaks(seed) {
    World { recordings, query, settings, rules } = world
    longest = rules.longest_break else panic("these worlds have one")
    segments = index_of(recordings, settings).split(query, rules)
    for winner in segments.filter_map(segment => segment.verdict.winner()) {
      times = winner.landmarks.map(position => query[position].time)
      for at in 1..times.size { expect times[at] - times[at - 1] <= longest }
    }
  }
}

// Gives a winner by its landmarks themselves, and not their positions.
fn winner_of(index: Index, query: [Landmark], rules: Rules) -> (Text, Int, List<Landmark>)? {
  winner = try index.locate(query, rules).winner()
  (winner.recording, winner.offset, winner.landmarks.map(position => query[position]))
}

test "judging the gaps only adds segments, which reach no further than they need to" (seed: Int) {
  for world in worlds(seed) {
    World { recordings, query, settings, rules } = world
    index = index_of(recordings, settings)
    (segments, stretches) = (index.split(query, rules), plain_uncut(world).from_stretches)
    expect stretches.all(segment => segments.has(segment))

    for added in segments.filter(segment => not stretches.has(segment)) {
      notes = between(world, query[added.first], query[added.last])
      winner = winner_of(index, notes, rules) else panic("only a winner is added")
      expect winner_of(index, notes[1..], rules) != winner
      expect winner_of(index, notes[..notes.size - 1], rules) != winner
    }
  }
}

test "cutting at breaks gives every part, and no more unless a gap would have a winner" (
  seed: Int,
) {
  for world in worlds_with_breaks(seed) {
    World { recordings, query, settings, rules } = world
    index = index_of(recordings, settings)
    uncut = index.split(query, Rules { ..rules, longest_break: none })
    (segments, parts) =
      (index.split(query, rules), uncut.flat_map(each => plain_parts(world, each)))
    expect parts.all(part => segments.has(part))

    gaps = gaps_of(world, parts)
    if gaps.all(gap => index.locate(gap, rules) is not :found(_)) { expect segments == parts }
    if gaps.any(gap => holds_a_play(index, world, gap)) { expect segments != parts }
  }
}
