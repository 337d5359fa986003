// A longest break cuts the segments whose winners have one, and no others.

part of landmarks

pub proof fn locate_ignores_the_longest_break(index: Index, query: [Landmark], rules: Rules) {
  claim if index.locate(query, Rules { ..rules, longest_break: none }) returns before {
    if index.locate(query, rules) returns after { after == before }
  }
}

// This covers an ambiguous segment too.
pub proof fn a_segment_without_a_break_is_not_cut(index: Index, query: [Landmark], rules: Rules) {
  claim if index.split(query, Rules { ..rules, longest_break: none }) returns before {
    if index.split(query, rules) returns after {
      every segment in before {
        has_break(segment.verdict, query, rules) or after.has(segment)
      }
    }
  }

  unlimited = Rules { ..rules, longest_break: none }
  if note_starts_of(query, index.settings.tolerance) returns order
      and index.segments_of(query, order, unlimited) returns before {
    if index.segments_of(query, order, rules) returns after {
      events = events_of(query, order)
      (uncut, pieces) = (index.pieces_of(events, unlimited), index.pieces_of(events, rules))
      a_piece_without_a_break_is_not_cut(index, events, rules)
      prove every at, segment in before {
        has_break(segment.verdict, query, rules) or after.has(segment)
      } by {
        a_segment_has_its_pieces_breaks(index, segment, uncut[at], query, order, rules)
        if pieces.find(uncut[at]) is some(kept) {
          a_piece_has_one_segment(index, segment, after[kept], uncut[at], query, order, rules)
        }
      }
    }
  }
}

proof fn a_run_is_shorter(piece: Piece, events: [Event], rules: Rules) {
  require piece.is_among(events.size), piece.has_break(events, rules)
  claim every run: Stretch {
    if piece.has_run(run, events, rules) { piece.stretch.holds(run) and run != piece.stretch }
  }
}

proof fn cutting_goes_by_the_winner(
  index: Index,
  a: Piece,
  b: Piece,
  events: [Event],
  rules: Rules,
) {
  require a.is_among(events.size), b.is_among(events.size)
  require a.winner(events, rules) is some(winner) and b.winner(events, rules) == winner
  claim if index.survives_cutting(a, events, rules) { index.survives_cutting(b, events, rules) }

  prove a.winners_times(events, rules) == b.winners_times(events, rules)
  prove every run: Stretch {
    if a.has_run(run, events, rules) { b.has_run(run, events, rules) }
  }
}

proof fn a_piece_without_a_break_is_not_cut(index: Index, events: [Event], rules: Rules) {
  require timeline.is_query_timeline(events)
  claim if index.pieces_of(events, Rules { ..rules, longest_break: none }) returns uncut {
    if index.pieces_of(events, rules) returns pieces {
      every piece in uncut { piece.has_break(events, rules) or pieces.has(piece) }
    }
  }
}

proof fn a_piece_has_one_segment(
  index: Index,
  a: Segment,
  b: Segment,
  piece: Piece,
  query: [Landmark],
  order: [Size],
  rules: Rules,
) {
  require index.reports_piece(a, piece, query, order, rules)
  require index.reports_piece(b, piece, query, order, rules)
  claim a == b
}

spec fn have_same_breaks(a: [Int], b: [Int], rules: Rules) -> Bool {
  a.size == b.size
    and if rules.longest_break is some(longest) {
      every at in 1..a.size {
        splice.is_break(a, at, longest) == splice.is_break(b, at, longest)
      }
    }
}

proof fn a_segment_has_its_pieces_breaks(
  index: Index,
  segment: Segment,
  piece: Piece,
  query: [Landmark],
  order: [Size],
  rules: Rules,
) {
  require timeline.are_in_order(order, query),
    index.reports_piece(segment, piece, query, order, rules)
  claim have_same_breaks(
    winners_times(segment.verdict, query),
    piece.winners_times(events_of(query, order), rules),
    rules,
  )
}
