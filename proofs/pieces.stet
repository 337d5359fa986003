// Lemmas about a query's pieces, which the stages of dividing use.

part of landmarks

// A stretch's events are the same, whether they're cut from the whole query's or made afresh.
proof fn a_stretch_is_rebased(query: [Landmark], positions: [Size], cut: Stretch) {
  require timeline.are_in_order(positions, query), cut.end <= positions.size
  claim timeline.rebased(events_of(query, positions)[cut.start..cut.end])
    == events_of(query, positions[cut.start..cut.end])
}

proof fn looser_rules_keep_them(
  index: Index,
  pieces: [Piece],
  events: [Event],
  stricter: Rules,
  rules: Rules,
) {
  require is_as_strict(stricter, rules)
  claim every piece in pieces {
    if index.is_kept(piece, events, stricter) { index.is_kept(piece, events, rules) }
  }
}
