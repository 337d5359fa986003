// A longest break only cuts the segments whose winners have one.

part of landmarks

pub proof fn locate_ignores_the_longest_break(index: Index, query: [Landmark], rules: Rules) {
  claim if index.locate(query, Rules { ..rules, longest_break: none }) returns before {
    if index.locate(query, rules) returns after { after == before }
  }

  evidence_ignores_the_longest_break(index, events_of(query, timeline.in_order(query)), rules)
}

// The query's times of the landmarks that the winner counts. Without a winner, there are none.
spec fn winners_times(decided: Verdict, query: [Landmark]) -> [Int] {
  :found(winner) = decided else return []
  winner.landmarks.map(position => query.get(position)?.time else 0)
}

spec fn Piece.winners_times(self, events: [Event], rules: Rules) -> [Int] {
  place = @evidence.contenders.first() else return []
  if outcome_of(@evidence.contenders, rules) is not :found { return [] }
  place.ranks.map(rank => events.get(@stretch.start + rank)?.time else 0)
}

spec fn has_break(decided: Verdict, query: [Landmark], rules: Rules) -> Bool {
  rules.longest_break is some(longest) and splice.has_break(winners_times(decided, query), longest)
}

spec fn Piece.has_break(self, events: [Event], rules: Rules) -> Bool {
  rules.longest_break is some(longest) and splice.has_break(@winners_times(events, rules), longest)
}

// This covers an ambiguous segment too.
pub proof fn a_segment_without_a_break_is_not_cut(index: Index, query: [Landmark], rules: Rules) {
  claim if index.split(query, Rules { ..rules, longest_break: none }) returns before {
    if index.split(query, rules) returns after {
      every segment in before {
        has_break(segment.verdict, query, rules) or after.has(segment)
      }
    }
  }

  (order, unlimited) = (timeline.in_order(query), Rules { ..rules, longest_break: none })
  if index.segments_of(query, order, unlimited) returns before {
    if index.segments_of(query, order, rules) returns after {
      events = events_of(query, order)
      (uncut, pieces) = (index.pieces_of(events, unlimited), index.pieces_of(events, rules))
      a_piece_without_a_break_is_not_cut(index, events, rules)
      prove every at, segment in before {
        has_break(segment.verdict, query, rules) or after.has(segment)
      } by {
        a_segment_has_its_pieces_breaks(index, segment, uncut[at], query, order, rules)
        if pieces.find(uncut[at]) is some(kept) {
          a_piece_has_one_segment(index, segment, after[kept], uncut[at], query, order, rules)
        }
      }
    }
  }
}

proof fn a_piece_without_a_break_is_not_cut(index: Index, events: [Event], rules: Rules) {
  require timeline.is_query_timeline(events)
  claim if index.pieces_of(events, Rules { ..rules, longest_break: none }) returns uncut {
    if index.pieces_of(events, rules) returns pieces {
      every piece in uncut { piece.has_break(events, rules) or pieces.has(piece) }
    }
  }
}

proof fn a_piece_has_one_segment(
  index: Index,
  a: Segment,
  b: Segment,
  piece: Piece,
  query: [Landmark],
  order: [Size],
  rules: Rules,
) {
  require index.reports_piece(a, piece, query, order, rules)
  require index.reports_piece(b, piece, query, order, rules)
  claim a == b
}

spec fn have_same_breaks(a: [Int], b: [Int], rules: Rules) -> Bool {
  a.size == b.size
    and if rules.longest_break is some(longest) {
      every at in 1..a.size {
        splice.is_break(a, at, longest) == splice.is_break(b, at, longest)
      }
    }
}

proof fn a_segment_has_its_pieces_breaks(
  index: Index,
  segment: Segment,
  piece: Piece,
  query: [Landmark],
  order: [Size],
  rules: Rules,
) {
  require timeline.are_in_order(order, query),
    index.reports_piece(segment, piece, query, order, rules)
  claim have_same_breaks(
    winners_times(segment.verdict, query),
    piece.winners_times(events_of(query, order), rules),
    rules,
  )
}

proof fn evidence_ignores_the_longest_break(index: Index, events: [Event], rules: Rules) {
  require timeline.is_query_timeline(events)
  claim if index.evidence_of(events, Rules { ..rules, longest_break: none }) returns evidence {
    index.is_evidence_of(evidence, events, rules)
  }
}

proof fn pieces_ignore_the_longest_break(
  index: Index,
  pieces: [Piece],
  events: [Event],
  rules: Rules,
) {
  require every piece in pieces {
    index.is_kept(piece, events, Rules { ..rules, longest_break: none })
  }

  claim every piece in pieces { index.is_kept(piece, events, rules) } by {
    evidence_ignores_the_longest_break(
      index,
      timeline.rebased(events[piece.stretch.start..piece.stretch.end]),
      rules,
    )
  }
}
