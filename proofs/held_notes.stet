// A landmark that continues a note of the query is ignored in dividing it.

part of landmarks

pub proof fn split_ignores_the_rest_of_each_note(
  index: Index,
  query: [Landmark],
  starts: [Landmark],
  rules: Rules,
) {
  require index.lists_notes(starts, query, _ => true)
  claim if index.split(query, rules) returns a {
    if index.split(starts, rules) returns b { same_segments(query, a, starts, b) }
  }

  split_goes_by_the_notes(index, query, starts, rules)
}

spec fn has_same_notes(query: [Landmark], other: [Landmark], tolerance: Int) -> Bool {
  every landmark: Landmark {
    starts_a_note(landmark, query, tolerance) == starts_a_note(landmark, other, tolerance)
  }
}

proof fn split_goes_by_the_notes(index: Index, query: [Landmark], other: [Landmark], rules: Rules) {
  require has_same_notes(query, other, index.settings.tolerance)
  claim if index.split(query, rules) returns a {
    if index.split(other, rules) returns b { same_segments(query, a, other, b) }
  }

  tolerance = index.settings.tolerance
  if note_starts_of(query, tolerance) returns positions {
    if note_starts_of(other, tolerance) returns others {
      notes_line_up(query, positions, other, others, tolerance)
      segments_ignore_positions(index, query, positions, other, others, rules)
    }
  }
}

proof fn notes_line_up(
  query: [Landmark],
  positions: [Size],
  other: [Landmark],
  others: [Size],
  tolerance: Int,
) {
  require has_same_notes(query, other, tolerance)
  require is_order_of_notes(positions, query, tolerance),
    is_order_of_notes(others, other, tolerance)
  claim lines_up(query, positions, other, others)

  a = positions.map(at => query[at])
  b = others.map(at => other[at])

  same_members_sorted(a, b, (x, y) => x.is_before(y))
}
