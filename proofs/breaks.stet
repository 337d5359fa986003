// A longest break only cuts the segments whose winners have one.

part of landmarks

pub proof fn locate_ignores_the_longest_break(index: Index, query: [Landmark], rules: Rules) {
  claim if index.locate(query, Rules { ..rules, longest_break: none }) returns before {
    if index.locate(query, rules) returns after { after == before }
  }

  evidence_ignores_the_longest_break(index, events_of(query, timeline.in_order(query)), rules)
}

proof fn evidence_ignores_the_longest_break(index: Index, events: [Event], rules: Rules) {
  require timeline.is_query_timeline(events)
  claim if index.evidence_of(events, Rules { ..rules, longest_break: none }) returns evidence {
    index.is_evidence_of(evidence, events, rules)
  }
}

proof fn pieces_ignore_the_longest_break(
  index: Index,
  pieces: [Piece],
  events: [Event],
  rules: Rules,
) {
  require every piece in pieces {
    index.is_kept(piece, events, Rules { ..rules, longest_break: none })
  }

  claim every piece in pieces { index.is_kept(piece, events, rules) } by {
    evidence_ignores_the_longest_break(
      index,
      timeline.rebased(events[piece.stretch.start..piece.stretch.end]),
      rules,
    )
  }
}
