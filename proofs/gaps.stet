// What `split` leaves out has no winner.

part of landmarks

// Whether `alone` lists the query's landmarks in this gap, and no others. Gap 0 comes before the
// first segment, and gap `segments.size` after the last.
spec fn is_gap(alone: [Landmark], query: [Landmark], segments: [Segment], gap: Int) -> Bool {
  (every landmark in alone {
    query.has(landmark) and lies_in_gap(landmark, query, segments, gap)
  })
    and every landmark in query {
      alone.has(landmark) or not lies_in_gap(landmark, query, segments, gap)
    }
}

spec fn lies_in_gap(landmark: Landmark, query: [Landmark], segments: [Segment], gap: Int) -> Bool {
  0 <= gap <= segments.size
    and (gap == 0 or (query.get(segments[gap - 1].last) is some(last) and last.is_before(landmark)))
    and (gap == segments.size
      or (query.get(segments[gap].first) is some(first) and landmark.is_before(first)))
}

pub proof fn no_gap_has_a_winner(index: Index, query: [Landmark], alone: [Landmark], rules: Rules) {
  claim if index.split(query, rules) returns segments {
    if index.locate(alone, rules) returns located {
      every gap in 0..=segments.size {
        if is_gap(alone, query, segments, gap) { located is not :found(_) }
      }
    }
  }
}
