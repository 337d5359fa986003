// Shifting all of a query's times changes only the reported offsets, by exactly that amount.

part of landmarks

spec fn is_shifted(query: [Landmark], later: [Landmark], shift: Int) -> Bool {
  later.size == query.size and every at in 0..query.size {
    later[at].time == query[at].time + shift and later[at].label == query[at].label
  }
}

spec fn match_moved(before: Match, after: Match, shift: Int) -> Bool {
  after.offset == before.offset - shift
    and after.recording == before.recording
    and after.landmarks == before.landmarks
}

spec fn matches_moved(before: [Match], after: [Match], shift: Int) -> Bool {
  after.size == before.size
    and every at in 0..before.size { match_moved(before[at], after[at], shift) }
}

spec fn verdict_moved(before: Verdict, after: Verdict, shift: Int) -> Bool {
  match before {
    :found(winner) => after is :found(moved) and match_moved(winner, moved, shift)
    :ambiguous(best, rival) => after is :ambiguous(moved_best, moved_rival)
      and match_moved(best, moved_best, shift)
      and match_moved(rival, moved_rival, shift)
    :not_found => after is :not_found
  }
}

spec fn segments_moved(before: [Segment], after: [Segment], shift: Int) -> Bool {
  after.size == before.size and every at in 0..before.size {
    after[at].first == before[at].first
      and after[at].last == before[at].last
      and after[at].chance_level == before[at].chance_level
      and verdict_moved(before[at].verdict, after[at].verdict, shift)
  }
}

pub proof fn chance_ignores_a_shift(
  index: Index,
  query: [Landmark],
  later: [Landmark],
  shift: Int,
) {
  require is_shifted(query, later, shift)
  claim if index.chance_level(query) returns before {
    if index.chance_level(later) returns after { before == after }
  }

  timeline_ignores_a_shift(query, later, shift)
  events_ignore_a_shift(query, later, timeline.in_order(query), shift)
}

pub proof fn matches_follow_a_shift(
  index: Index,
  query: [Landmark],
  later: [Landmark],
  shift: Int,
  min_support: Size,
  per_recording: Size?,
  percentage: Percentage?,
) {
  require is_shifted(query, later, shift)
  claim if index.matches(query, min_support, per_recording, percentage) returns before {
    if index.matches(later, min_support, per_recording, percentage) returns after {
      matches_moved(before, after, shift)
    }
  }

  timeline_ignores_a_shift(query, later, shift)
  events_ignore_a_shift(query, later, timeline.in_order(query), shift)
  search_follows_a_shift(
    index,
    query,
    later,
    timeline.in_order(query),
    shift,
    min_support,
    per_recording,
  )

  if percentage is some(needed) and index.chance_level(query) returns level {
    if index.matches(query, min_support, per_recording) returns before {
      if index.matches(later, min_support, per_recording) returns after {
        a_percentage_lists_what_stands_out(index, query, min_support, per_recording, needed)
        a_percentage_lists_what_stands_out(index, later, min_support, per_recording, needed)
        standing_out_follows_a_shift(before, after, shift, level, needed)
      }
    }
  }
}

proof fn standing_out_follows_a_shift(
  before: [Match],
  after: [Match],
  shift: Int,
  level: Int,
  percentage: Int,
) {
  require matches_moved(before, after, shift)
  decreases before.size
  claim matches_moved(
    standing_out(before, level, percentage),
    standing_out(after, level, percentage),
    shift,
  )

  if before.size > 0 {
    last = before.size - 1
    standing_out_follows_a_shift(before[..last], after[..last], shift, level, percentage)
  }
}

pub proof fn locate_follows_a_shift(
  index: Index,
  query: [Landmark],
  later: [Landmark],
  shift: Int,
  rules: Rules,
) {
  require is_shifted(query, later, shift)
  claim if index.locate(query, rules) returns before {
    if index.locate(later, rules) returns after { verdict_moved(before, after, shift) }
  }

  timeline_ignores_a_shift(query, later, shift)
  verdict_follows_a_shift(index, query, later, timeline.in_order(query), shift, rules)
}

pub proof fn split_follows_a_shift(
  index: Index,
  query: [Landmark],
  later: [Landmark],
  shift: Int,
  rules: Rules,
) {
  require is_shifted(query, later, shift)
  claim if index.split(query, rules) returns before {
    if index.split(later, rules) returns after { segments_moved(before, after, shift) }
  }

  timeline_ignores_a_shift(query, later, shift)
  events_ignore_a_shift(query, later, timeline.in_order(query), shift)
  if note_starts_of(query, index.settings.tolerance) returns positions {
    segments_follow_a_shift(index, query, later, positions, shift, rules)
  }
}

proof fn segments_follow_a_shift(
  index: Index,
  query: [Landmark],
  later: [Landmark],
  positions: [Size],
  shift: Int,
  rules: Rules,
) {
  require is_shifted(query, later, shift), timeline.are_in_order(positions, query)
  claim if index.segments_of(query, positions, rules) returns before {
    if index.segments_of(later, positions, rules) returns after {
      segments_moved(before, after, shift)
    }
  }

  events_ignore_a_shift(query, later, positions, shift)
}

proof fn verdict_follows_a_shift(
  index: Index,
  query: [Landmark],
  later: [Landmark],
  positions: [Size],
  shift: Int,
  rules: Rules,
) {
  require is_shifted(query, later, shift), timeline.are_in_order(positions, query)
  claim if index.verdict_on(query, positions, rules) returns before {
    if index.verdict_on(later, positions, rules) returns after {
      verdict_moved(before, after, shift)
    }
  }

  events_ignore_a_shift(query, later, positions, shift)
}

proof fn search_follows_a_shift(
  index: Index,
  query: [Landmark],
  later: [Landmark],
  positions: [Size],
  shift: Int,
  min_support: Size,
  per_recording: Size?,
) {
  require is_shifted(query, later, shift), timeline.are_in_order(positions, query)
  claim if index.matches_among(query, positions, min_support, per_recording) returns before {
    if index.matches_among(later, positions, min_support, per_recording) returns after {
      matches_moved(before, after, shift)
    }
  }
}

proof fn timeline_ignores_a_shift(query: [Landmark], later: [Landmark], shift: Int) {
  require is_shifted(query, later, shift)
  claim timeline.in_order(later) == timeline.in_order(query)

  order = timeline.in_order(query)
  timeline.there_is_one_order(order, timeline.in_order(later), later)
}

proof fn events_ignore_a_shift(
  query: [Landmark],
  later: [Landmark],
  positions: [Size],
  shift: Int,
) {
  require is_shifted(query, later, shift), timeline.are_in_order(positions, query)
  claim positions.is_empty() or start_of(later, positions) == start_of(query, positions) + shift
  claim events_of(later, positions) == events_of(query, positions)
}
