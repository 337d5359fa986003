// Terms for the notes of a query, and for those that a segment, a part or a gap consists of.

part of landmarks

// Whether the landmark is one of the query's, and continues none of the others.
spec fn starts_a_note(landmark: Landmark, query: [Landmark], tolerance: Int) -> Bool {
  query.has(landmark) and every earlier in query { not landmark.continues(earlier, tolerance) }
}

spec fn are_note_starts(positions: [Size], query: [Landmark], tolerance: Int) -> Bool {
  every position in positions {
    position < query.size and starts_a_note(query[position], query, tolerance)
  }
}

// Whether the positions are those of the first landmarks of all the query's notes, in time order.
spec fn is_order_of_notes(positions: [Size], query: [Landmark], tolerance: Int) -> Bool {
  timeline.are_in_order(positions, query)
    and are_note_starts(positions, query, tolerance)
    and every landmark in query {
      not starts_a_note(landmark, query, tolerance) or any at in positions { query[at] == landmark }
    }
}

// Whether `alone` lists the first landmarks of the query's notes that are wanted, and no others.
spec fn Index.lists_notes(
  self,
  alone: [Landmark],
  query: [Landmark],
  is_wanted: fn(Landmark) -> Bool,
) -> Bool {
  (every landmark in alone {
    starts_a_note(landmark, query, @settings.tolerance) and is_wanted(landmark)
  })
    and every landmark in query {
      alone.has(landmark)
        or not (starts_a_note(landmark, query, @settings.tolerance) and is_wanted(landmark))
    }
}

spec fn Index.lists_notes_between(
  self,
  alone: [Landmark],
  query: [Landmark],
  first: Landmark,
  last: Landmark,
) -> Bool {
  @lists_notes(alone, query, landmark => lies_between(landmark, first, last))
}

spec fn lies_between(landmark: Landmark, first: Landmark, last: Landmark) -> Bool {
  not landmark.is_before(first) and not last.is_before(landmark)
}

spec fn Index.lists_notes_in_gap(
  self,
  alone: [Landmark],
  query: [Landmark],
  segments: [Segment],
  gap: Int,
) -> Bool {
  @lists_notes(alone, query, landmark => lies_in_gap(landmark, query, segments, gap))
}

// Gap 0 comes before the first segment, and gap `segments.size` after the last.
spec fn lies_in_gap(landmark: Landmark, query: [Landmark], segments: [Segment], gap: Int) -> Bool {
  0 <= gap <= segments.size
    and (gap == 0 or (query.get(segments[gap - 1].last) is some(last) and last.is_before(landmark)))
    and (gap == segments.size
      or (query.get(segments[gap].first) is some(first) and landmark.is_before(first)))
}
