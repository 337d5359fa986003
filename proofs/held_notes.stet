// A landmark that continues a note of the query plays no part in dividing it.

part of landmarks

// Whether `starts` lists the first landmarks of the query's notes, and no others.
spec fn lists_note_starts(starts: [Landmark], query: [Landmark], tolerance: Int) -> Bool {
  (every start in starts { starts_a_note(start, query, tolerance) }) and every landmark in query {
    starts.has(landmark) or not starts_a_note(landmark, query, tolerance)
  }
}

pub proof fn split_ignores_the_rest_of_each_note(
  index: Index,
  query: [Landmark],
  starts: [Landmark],
  rules: Rules,
) {
  require lists_note_starts(starts, query, index.settings.tolerance)
  claim if index.split(query, rules) returns a {
    if index.split(starts, rules) returns b { same_segments(query, a, starts, b) }
  }
}
