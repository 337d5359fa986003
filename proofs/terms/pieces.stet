// Terms for a query's pieces, their breaks and gaps, and the segments that report them.

part of landmarks

// Whether the pieces lie in start..end, in order, and don't overlap.
spec fn lie_in_order(pieces: [Piece], start: Int, end: Int) -> Bool {
  (every piece in pieces { start <= piece.stretch.start and piece.stretch.end <= end })
    and are_in_time_order(pieces)
}

spec fn are_in_time_order(pieces: [Piece]) -> Bool {
  every i in 0..pieces.size {
    every j in 0..i { pieces[j].stretch.end <= pieces[i].stretch.start }
  }
}

spec fn Piece.is_apart_from(self, other: Piece) -> Bool {
  @stretch.end <= other.stretch.start or other.stretch.end <= @stretch.start
}

// Whether the pieces don't overlap, whatever their order.
spec fn are_disjoint(pieces: [Piece]) -> Bool {
  every i in 0..pieces.size {
    every j in 0..i { pieces[j].is_apart_from(pieces[i]) }
  }
}

spec fn Piece.is_among(self, event_count: Int) -> Bool {
  @stretch.end <= event_count
    and every place in @evidence.contenders { place.is_among(@stretch.end - @stretch.start) }
}

// Whether the piece has its own events' evidence.
spec fn Index.is_judged(self, piece: Piece, events: [Event], rules: Rules) -> Bool {
  timeline.is_query_timeline(events)
    and piece.stretch.end <= events.size
    and @is_evidence_of(
      piece.evidence,
      timeline.rebased(events[piece.stretch.start..piece.stretch.end]),
      rules,
    )
}

// Whether that evidence also makes it found or ambiguous.
spec fn Index.is_kept(self, piece: Piece, events: [Event], rules: Rules) -> Bool {
  @is_judged(piece, events, rules)
    and outcome_of(piece.evidence.contenders, rules) is not :not_found
}

// Whether the rules judge a query alike, except that the first may ask for more support.
spec fn is_as_strict(stricter: Rules, rules: Rules) -> Bool {
  stricter.min_support >= rules.min_support
    and rules
      == Rules { ..stricter, min_support: rules.min_support, longest_break: rules.longest_break }
}

spec fn Piece.winners_times(self, events: [Event], rules: Rules) -> [Int] {
  place = @evidence.contenders.first() else return []
  if outcome_of(@evidence.contenders, rules) is not :found { return [] }
  place.ranks.map(rank => events.get(@stretch.start + rank)?.time else 0)
}

spec fn Piece.has_break(self, events: [Event], rules: Rules) -> Bool {
  rules.longest_break is some(longest) and splice.has_break(@winners_times(events, rules), longest)
}

// Whether the stretch goes from the first to the last event of one of the winner's runs.
spec fn Piece.has_run(self, run: Stretch, events: [Event], rules: Rules) -> Bool {
  place = @evidence.contenders.first() else return false
  rules.longest_break is some(longest) and any last in 0..place.ranks.size {
    any first in 0..=last {
      splice.is_run(@winners_times(events, rules), first, last, longest)
        and run.start == @stretch.start + place.ranks[first]
        and run.end == @stretch.start + place.ranks[last] + 1
    }
  }
}

// Whether the piece has no break, or else has a part that's kept and survives in its turn.
spec fn Index.survives_cutting(self, piece: Piece, events: [Event], rules: Rules) -> Bool {
  decreases piece.stretch.end - piece.stretch.start

  not piece.has_break(events, rules) or any part: Piece {
    piece.stretch.holds(part.stretch)
      and part.stretch != piece.stretch
      and piece.has_run(part.stretch, events, rules)
      and @is_kept(part, events, rules)
      and @survives_cutting(part, events, rules)
  }
}

spec fn start_of_gap(pieces: [Piece], gap: Int) -> Int {
  if 0 < gap <= pieces.size { pieces[gap - 1].stretch.end } else { 0 }
}

spec fn end_of_gap(pieces: [Piece], gap: Int, event_count: Int) -> Int {
  if 0 <= gap < pieces.size { pieces[gap].stretch.start } else { event_count }
}

// Whether the piece is fit to be a segment.
spec fn Index.is_play(self, piece: Piece, events: [Event], rules: Rules) -> Bool {
  @is_kept(piece, events, rules) and not piece.has_break(events, rules)
}

// Whether the events in start..end have no winner, or one of which cutting leaves nothing.
spec fn Index.holds_no_play(self, events: [Event], start: Int, end: Int, rules: Rules) -> Bool {
  if not (timeline.is_query_timeline(events) and 0 <= start < end <= events.size) {
    return start == end
  }

  every whole: Piece {
    if whole.stretch.start == start
        and whole.stretch.end == end
        and @is_kept(whole, events, rules) {
      outcome_of(whole.evidence.contenders, rules) is not :found
        or not @survives_cutting(whole, events, rules)
    }
  }
}

spec fn Index.leave_out_no_play(self, pieces: [Piece], events: [Event], rules: Rules) -> Bool {
  every gap in 0..=pieces.size {
    @holds_no_play(events, start_of_gap(pieces, gap), end_of_gap(pieces, gap, events.size), rules)
  }
}

spec fn Findings.are_in_order(self) -> Bool {
  lie_in_order(@plays, @span.start, @span.end) and lie_in_order(@left_out, @span.start, @span.end)
}

spec fn Index.reports_piece(
  self,
  segment: Segment,
  piece: Piece,
  query: [Landmark],
  positions: [Size],
  rules: Rules,
) -> Bool {
  cut = piece.stretch
  cut.end <= positions.size
    and segment.first == positions[cut.start]
    and segment.last == positions[cut.end - 1]
    and segment.first < query.size
    and segment.chance_level == piece.evidence.chance_level
    and @reports_verdict(
      segment.verdict,
      piece.evidence.contenders,
      positions[cut.start..cut.end],
      query[segment.first].time,
      rules,
    )
}
