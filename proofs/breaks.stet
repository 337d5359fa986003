// A longest break cuts the segments whose winners have one, and no others.

part of landmarks

pub proof fn locate_ignores_the_longest_break(index: Index, query: [Landmark], rules: Rules) {
  claim if index.locate(query, Rules { ..rules, longest_break: none }) returns before {
    if index.locate(query, rules) returns after { after == before }
  }
}

// The query's times of the landmarks that the winner counts. Without a winner, there are none.
spec fn winners_times(decided: Verdict, query: [Landmark]) -> [Int] {
  :found(winner) = decided else return []
  winner.landmarks.map(position => query.get(position)?.time else 0)
}

spec fn Piece.winners_times(self, events: [Event], rules: Rules) -> [Int] {
  place = @evidence.contenders.first() else return []
  if outcome_of(@evidence.contenders, rules) is not :found { return [] }
  place.ranks.map(rank => events.get(@stretch.start + rank)?.time else 0)
}

spec fn has_break(decided: Verdict, query: [Landmark], rules: Rules) -> Bool {
  rules.longest_break is some(longest) and splice.has_break(winners_times(decided, query), longest)
}

spec fn Piece.has_break(self, events: [Event], rules: Rules) -> Bool {
  rules.longest_break is some(longest) and splice.has_break(@winners_times(events, rules), longest)
}

// This covers an ambiguous segment too.
pub proof fn a_segment_without_a_break_is_not_cut(index: Index, query: [Landmark], rules: Rules) {
  claim if index.split(query, Rules { ..rules, longest_break: none }) returns before {
    if index.split(query, rules) returns after {
      every segment in before {
        has_break(segment.verdict, query, rules) or after.has(segment)
      }
    }
  }

  (order, unlimited) = (timeline.in_order(query), Rules { ..rules, longest_break: none })
  if index.segments_of(query, order, unlimited) returns before {
    if index.segments_of(query, order, rules) returns after {
      events = events_of(query, order)
      (uncut, pieces) = (index.pieces_of(events, unlimited), index.pieces_of(events, rules))
      a_piece_without_a_break_is_not_cut(index, events, rules)
      prove every at, segment in before {
        has_break(segment.verdict, query, rules) or after.has(segment)
      } by {
        a_segment_has_its_pieces_breaks(index, segment, uncut[at], query, order, rules)
        if pieces.find(uncut[at]) is some(kept) {
          a_piece_has_one_segment(index, segment, after[kept], uncut[at], query, order, rules)
        }
      }
    }
  }
}

// Whether `alone` lists the query's landmarks from the winner's first to its last of these, and
// those are the ends of one of its runs.
spec fn is_a_runs_part(
  alone: [Landmark],
  query: [Landmark],
  decided: Verdict,
  first: Int,
  last: Int,
  rules: Rules,
) -> Bool {
  decided is :found(winner)
    and rules.longest_break is some(longest)
    and splice.is_run(winners_times(decided, query), first, last, longest)
    and query.get(winner.landmarks[first]) is some(earliest)
    and query.get(winner.landmarks[last]) is some(latest)
    and is_part(alone, query, earliest, latest)
}

// A break is never counted in a play that has a part which could have been a segment without one.
pub proof fn a_break_only_stays_if_no_part_stands_alone(
  index: Index,
  query: [Landmark],
  alone: [Landmark],
  first: Int,
  last: Int,
  rules: Rules,
) {
  claim if index.split(query, rules) returns segments {
    if index.locate(alone, rules) returns located {
      every segment in segments {
        if has_break(segment.verdict, query, rules)
            and is_a_runs_part(alone, query, segment.verdict, first, last, rules) {
          located is :not_found or has_break(located, alone, rules)
        }
      }
    }
  }

  if index.locate(alone, rules) returns located {
    order = timeline.in_order(query)
    if index.segments_of(query, order, rules) returns segments {
      events = events_of(query, order)
      pieces = index.pieces_of(events, rules)
      prove every at, segment in segments {
        if has_break(segment.verdict, query, rules)
            and is_a_runs_part(alone, query, segment.verdict, first, last, rules) {
          located is :not_found or has_break(located, alone, rules)
        }
      } by {
        piece = pieces[at]
        prove index.reports_piece(segment, piece, query, order, rules)
        a_segment_has_its_pieces_breaks(index, segment, piece, query, order, rules)
        (start, ranks) = (piece.stretch.start, piece.evidence.contenders[0].ranks)
        run = Stretch { start: start + ranks[first], end: start + ranks[last] + 1 }
        prove piece.has_break(events, rules)
        prove piece.has_run(run, events, rules)
        a_run_does_not_stand_alone(index, query, order, piece, run, alone, rules)
      }
    }
  }
}

// Whether the stretch goes from the first to the last event of one of the winner's runs.
spec fn Piece.has_run(self, run: Stretch, events: [Event], rules: Rules) -> Bool {
  place = @evidence.contenders.first() else return false
  rules.longest_break is some(longest) and any last in 0..place.ranks.size {
    any first in 0..=last {
      splice.is_run(@winners_times(events, rules), first, last, longest)
        and run.start == @stretch.start + place.ranks[first]
        and run.end == @stretch.start + place.ranks[last] + 1
    }
  }
}

// Whether the piece has a break, and one of its parts is kept and has none.
spec fn Index.can_be_cut(self, piece: Piece, events: [Event], rules: Rules) -> Bool {
  piece.has_break(events, rules) and any part: Piece {
    piece.has_run(part.stretch, events, rules)
      and @is_kept(part, events, rules)
      and not part.has_break(events, rules)
  }
}

proof fn a_run_does_not_stand_alone(
  index: Index,
  query: [Landmark],
  order: [Size],
  piece: Piece,
  run: Stretch,
  alone: [Landmark],
  rules: Rules,
) {
  require timeline.is_order_of(order, query), run.end <= order.size

  spec events = events_of(query, order)

  require piece.has_break(events, rules), piece.has_run(run, events, rules)
  require not index.can_be_cut(piece, events, rules)
  require is_part(alone, query, query[order[run.start]], query[order[run.end - 1]])

  claim if index.locate(alone, rules) returns located {
    located is :not_found or has_break(located, alone, rules)
  }

  if index.locate(alone, rules) returns located and located is not :not_found {
    others = timeline.in_order(alone)
    a_stretch_lines_up(query, order, run, alone, others)
    events_ignore_positions(query, order[run.start..run.end], alone, others)
    a_stretch_is_rebased(query, order, run)
    part = Piece { stretch: run, evidence: index.evidence_of(events_of(alone, others), rules) }
    prove index.reports_verdict(
      located,
      part.evidence.contenders,
      others,
      start_of(alone, others),
      rules,
    )
    prove index.is_kept(part, events, rules)
    prove part.has_break(events, rules)
    prove have_same_breaks(winners_times(located, alone), part.winners_times(events, rules), rules)
  }
}

proof fn a_piece_without_a_break_is_not_cut(index: Index, events: [Event], rules: Rules) {
  require timeline.is_query_timeline(events)
  claim if index.pieces_of(events, Rules { ..rules, longest_break: none }) returns uncut {
    if index.pieces_of(events, rules) returns pieces {
      every piece in uncut { piece.has_break(events, rules) or pieces.has(piece) }
    }
  }
}

proof fn a_piece_has_one_segment(
  index: Index,
  a: Segment,
  b: Segment,
  piece: Piece,
  query: [Landmark],
  order: [Size],
  rules: Rules,
) {
  require index.reports_piece(a, piece, query, order, rules)
  require index.reports_piece(b, piece, query, order, rules)
  claim a == b
}

spec fn have_same_breaks(a: [Int], b: [Int], rules: Rules) -> Bool {
  a.size == b.size
    and if rules.longest_break is some(longest) {
      every at in 1..a.size {
        splice.is_break(a, at, longest) == splice.is_break(b, at, longest)
      }
    }
}

proof fn a_segment_has_its_pieces_breaks(
  index: Index,
  segment: Segment,
  piece: Piece,
  query: [Landmark],
  order: [Size],
  rules: Rules,
) {
  require timeline.are_in_order(order, query),
    index.reports_piece(segment, piece, query, order, rules)
  claim have_same_breaks(
    winners_times(segment.verdict, query),
    piece.winners_times(events_of(query, order), rules),
    rules,
  )
}

proof fn pieces_ignore_the_longest_break(
  index: Index,
  pieces: [Piece],
  events: [Event],
  rules: Rules,
) {
  require every piece in pieces {
    index.is_kept(piece, events, Rules { ..rules, longest_break: none })
  }

  claim every piece in pieces { index.is_kept(piece, events, rules) }
}
