// Nothing that's found depends on the order in which landmarks are listed, or on how often.

part of landmarks

spec fn has_same_landmarks(list: [Landmark], other: [Landmark]) -> Bool {
  (every landmark in list { other.has(landmark) })
    and every landmark in other { list.has(landmark) }
}

// The two queries' answers are compared by the landmarks that they point to, and not by position.
spec fn same_landmark(query: [Landmark], at: Int, other: [Landmark], other_at: Int) -> Bool {
  0 <= at < query.size and 0 <= other_at < other.size and query[at] == other[other_at]
}

spec fn same_landmarks(query: [Landmark], a: [Size], other: [Landmark], b: [Size]) -> Bool {
  a.size == b.size and every at in 0..a.size { same_landmark(query, a[at], other, b[at]) }
}

spec fn same_match(query: [Landmark], a: Match, other: [Landmark], b: Match) -> Bool {
  a.recording == b.recording
    and a.offset == b.offset
    and same_landmarks(query, a.landmarks, other, b.landmarks)
}

spec fn same_matches(query: [Landmark], a: [Match], other: [Landmark], b: [Match]) -> Bool {
  a.size == b.size and every at in 0..a.size { same_match(query, a[at], other, b[at]) }
}

spec fn same_verdict(query: [Landmark], a: Verdict, other: [Landmark], b: Verdict) -> Bool {
  match a {
    :found(winner) => b is :found(other_winner) and same_match(query, winner, other, other_winner)
    :ambiguous(best, rival) => b is :ambiguous(other_best, other_rival)
      and same_match(query, best, other, other_best)
      and same_match(query, rival, other, other_rival)
    :not_found => b is :not_found
  }
}

spec fn same_segments(query: [Landmark], a: [Segment], other: [Landmark], b: [Segment]) -> Bool {
  a.size == b.size and every at in 0..a.size {
    same_landmark(query, a[at].first, other, b[at].first)
      and same_landmark(query, a[at].last, other, b[at].last)
      and a[at].chance_level == b[at].chance_level
      and same_verdict(query, a[at].verdict, other, b[at].verdict)
  }
}

fn Index.with_added(self, name: Str, landmarks: [Landmark]) -> Index fails NameTaken {
  var longer = copy self
  longer.add(name, landmarks)
  longer
}

// Since the two indexes are identical, so is every answer that they give.
pub proof fn add_ignores_the_order(
  index: Index,
  name: Str,
  landmarks: [Landmark],
  other: [Landmark],
) {
  require has_same_landmarks(landmarks, other)
  claim if index.with_added(name, landmarks) returns a {
    if index.with_added(name, other) returns b { identical(a, b) }
  }

  (positions, others) = (timeline.in_order(landmarks), timeline.in_order(other))
  orders_line_up(landmarks, positions, other, others)
}

pub proof fn chance_ignores_the_order(index: Index, query: [Landmark], other: [Landmark]) {
  require has_same_landmarks(query, other)
  claim if index.chance_level(query) returns a {
    if index.chance_level(other) returns b { a == b }
  }

  orders_line_up(query, timeline.in_order(query), other, timeline.in_order(other))
  events_ignore_positions(query, timeline.in_order(query), other, timeline.in_order(other))
}

pub proof fn matches_ignore_the_order(
  index: Index,
  query: [Landmark],
  other: [Landmark],
  min_support: Size,
  per_recording: Size?,
  percentage: Percentage?,
) {
  require has_same_landmarks(query, other)
  claim if index.matches(query, min_support, per_recording, percentage) returns a {
    if index.matches(other, min_support, per_recording, percentage) returns b {
      same_matches(query, a, other, b)
    }
  }

  orders_line_up(query, timeline.in_order(query), other, timeline.in_order(other))
  events_ignore_positions(query, timeline.in_order(query), other, timeline.in_order(other))
  search_ignores_positions(
    index,
    query,
    timeline.in_order(query),
    other,
    timeline.in_order(other),
    min_support,
    per_recording,
  )

  if percentage is some(needed) and index.chance_level(query) returns level {
    if index.matches(query, min_support, per_recording) returns a {
      if index.matches(other, min_support, per_recording) returns b {
        a_percentage_lists_what_stands_out(index, query, min_support, per_recording, needed)
        a_percentage_lists_what_stands_out(index, other, min_support, per_recording, needed)
        standing_out_ignores_positions(query, a, other, b, level, needed)
      }
    }
  }
}

proof fn standing_out_ignores_positions(
  query: [Landmark],
  a: [Match],
  other: [Landmark],
  b: [Match],
  level: Int,
  percentage: Int,
) {
  require same_matches(query, a, other, b)
  decreases a.size
  claim same_matches(
    query,
    standing_out(a, level, percentage),
    other,
    standing_out(b, level, percentage),
  )

  if a.size > 0 {
    last = a.size - 1
    standing_out_ignores_positions(query, a[..last], other, b[..last], level, percentage)
  }
}

pub proof fn locate_ignores_the_order(
  index: Index,
  query: [Landmark],
  other: [Landmark],
  rules: Rules,
) {
  require has_same_landmarks(query, other)
  claim if index.locate(query, rules) returns a {
    if index.locate(other, rules) returns b { same_verdict(query, a, other, b) }
  }

  orders_line_up(query, timeline.in_order(query), other, timeline.in_order(other))
  verdict_ignores_positions(
    index,
    query,
    timeline.in_order(query),
    other,
    timeline.in_order(other),
    rules,
  )
}

pub proof fn split_ignores_the_order(
  index: Index,
  query: [Landmark],
  other: [Landmark],
  rules: Rules,
) {
  require has_same_landmarks(query, other)
  claim if index.split(query, rules) returns a {
    if index.split(other, rules) returns b { same_segments(query, a, other, b) }
  }

  split_goes_by_the_notes(index, query, other, rules)
}

// Whether the two lists of positions pick the same landmarks, in time order.
spec fn lines_up(query: [Landmark], positions: [Size], other: [Landmark], others: [Size]) -> Bool {
  timeline.are_in_order(positions, query)
    and timeline.are_in_order(others, other)
    and same_landmarks(query, positions, other, others)
}

proof fn orders_line_up(query: [Landmark], positions: [Size], other: [Landmark], others: [Size]) {
  require has_same_landmarks(query, other)
  require timeline.is_order_of(positions, query), timeline.is_order_of(others, other)
  claim lines_up(query, positions, other, others)

  a = positions.map(at => query[at])
  b = others.map(at => other[at])
  same_members_sorted(a, b, (x, y) => x.is_before(y))
}

proof fn events_ignore_positions(
  query: [Landmark],
  positions: [Size],
  other: [Landmark],
  others: [Size],
) {
  require lines_up(query, positions, other, others)
  claim start_of(query, positions) == start_of(other, others)
  claim events_of(query, positions) == events_of(other, others)
}

proof fn search_ignores_positions(
  index: Index,
  query: [Landmark],
  positions: [Size],
  other: [Landmark],
  others: [Size],
  min_support: Size,
  per_recording: Size?,
) {
  require lines_up(query, positions, other, others)
  claim if index.matches_among(query, positions, min_support, per_recording) returns a {
    if index.matches_among(other, others, min_support, per_recording) returns b {
      same_matches(query, a, other, b)
    }
  }
}

proof fn verdict_ignores_positions(
  index: Index,
  query: [Landmark],
  positions: [Size],
  other: [Landmark],
  others: [Size],
  rules: Rules,
) {
  require lines_up(query, positions, other, others)
  claim if index.verdict_on(query, positions, rules) returns a {
    if index.verdict_on(other, others, rules) returns b { same_verdict(query, a, other, b) }
  }

  events_ignore_positions(query, positions, other, others)
}

proof fn segments_ignore_positions(
  index: Index,
  query: [Landmark],
  positions: [Size],
  other: [Landmark],
  others: [Size],
  rules: Rules,
) {
  require lines_up(query, positions, other, others)
  claim if index.segments_of(query, positions, rules) returns a {
    if index.segments_of(other, others, rules) returns b { same_segments(query, a, other, b) }
  }

  events_ignore_positions(query, positions, other, others)
}
