// Terms for the claims about a query's pieces, and the segments that report them.

part of landmarks

// A stretch's events are the same, whether they're cut from the whole query's or made afresh.
proof fn a_stretch_is_rebased(query: [Landmark], positions: [Size], cut: Stretch) {
  require timeline.are_in_order(positions, query), cut.end <= positions.size
  claim timeline.rebased(events_of(query, positions)[cut.start..cut.end])
    == events_of(query, positions[cut.start..cut.end])
}

// Whether the pieces lie in start..end, in order, and don't overlap.
spec fn lie_in_order(pieces: [Piece], start: Int, end: Int) -> Bool {
  (every piece in pieces { start <= piece.stretch.start and piece.stretch.end <= end })
    and every i in 0..pieces.size {
      every j in 0..i { pieces[j].stretch.end <= pieces[i].stretch.start }
    }
}

spec fn start_of_gap(pieces: [Piece], gap: Int) -> Int {
  if 0 < gap <= pieces.size { pieces[gap - 1].stretch.end } else { 0 }
}

spec fn end_of_gap(pieces: [Piece], gap: Int, event_count: Int) -> Int {
  if 0 <= gap < pieces.size { pieces[gap].stretch.start } else { event_count }
}

spec fn Piece.is_among(self, event_count: Int) -> Bool {
  @stretch.end <= event_count
    and every place in @evidence.contenders { place.is_among(@stretch.end - @stretch.start) }
}

// Whether the piece has its own events' evidence, and that makes it found or ambiguous.
spec fn Index.is_kept(self, piece: Piece, events: [Event], rules: Rules) -> Bool {
  timeline.is_query_timeline(events)
    and piece.stretch.end <= events.size
    and @is_evidence_of(
      piece.evidence,
      timeline.rebased(events[piece.stretch.start..piece.stretch.end]),
      rules,
    )
    and outcome_of(piece.evidence.contenders, rules) is not :not_found
}

// Whether the rules judge a query alike, except that the first may ask for more support.
spec fn is_as_strict(stricter: Rules, rules: Rules) -> Bool {
  stricter.min_support >= rules.min_support
    and rules
      == Rules { ..stricter, min_support: rules.min_support, longest_break: rules.longest_break }
}

proof fn looser_rules_keep_them(
  index: Index,
  pieces: [Piece],
  events: [Event],
  stricter: Rules,
  rules: Rules,
) {
  require is_as_strict(stricter, rules)
  claim every piece in pieces {
    if index.is_kept(piece, events, stricter) { index.is_kept(piece, events, rules) }
  }
}

// Whether the events in start..end have no winner, or one of which cutting leaves nothing.
spec fn Index.holds_no_play(self, events: [Event], start: Int, end: Int, rules: Rules) -> Bool {
  if not (timeline.is_query_timeline(events) and 0 <= start < end <= events.size) {
    return start == end
  }

  every whole: Piece {
    if whole.stretch.start == start
        and whole.stretch.end == end
        and @is_kept(whole, events, rules) {
      outcome_of(whole.evidence.contenders, rules) is not :found
        or not @survives_cutting(whole, events, rules)
    }
  }
}

spec fn Index.leave_out_no_play(self, pieces: [Piece], events: [Event], rules: Rules) -> Bool {
  every gap in 0..=pieces.size {
    @holds_no_play(events, start_of_gap(pieces, gap), end_of_gap(pieces, gap, events.size), rules)
  }
}

// Whether the verdict is the one that these places decide, put in the caller's terms.
spec fn Index.reports_verdict(
  self,
  decided: Verdict,
  places: [Place],
  positions: [Size],
  origin: Int,
  rules: Rules,
) -> Bool {
  match decided {
    :found(winner) => outcome_of(places, rules) is :found
      and places.size >= 1
      and @reports_place(winner, places[0], positions, origin)
    :ambiguous(best, rival) => outcome_of(places, rules) is :ambiguous
      and places.size >= 2
      and @reports_place(best, places[0], positions, origin)
      and @reports_place(rival, places[1], positions, origin)
    :not_found => outcome_of(places, rules) is :not_found
  }
}

spec fn Index.reports_piece(
  self,
  segment: Segment,
  piece: Piece,
  query: [Landmark],
  positions: [Size],
  rules: Rules,
) -> Bool {
  cut = piece.stretch
  cut.end <= positions.size
    and segment.first == positions[cut.start]
    and segment.last == positions[cut.end - 1]
    and segment.first < query.size
    and segment.chance_level == piece.evidence.chance_level
    and @reports_verdict(
      segment.verdict,
      piece.evidence.contenders,
      positions[cut.start..cut.end],
      query[segment.first].time,
      rules,
    )
}

// Whether the places are all rivals of each other, and are listed strongest first.
spec fn Index.can_be_judged(self, places: [Place], event_count: Int, rules: Rules) -> Bool {
  (every place in places {
    place.recording < @names.size and place.is_among(event_count)
  })
    and voting.is_strongest_first(places)
    and voting.are_distinct(places)
    and (rules.rivals is :other_places or places.all_distinct(place => place.recording))
}

// Whether this is what decides the events' verdict.
spec fn Index.is_evidence_of(self, evidence: Evidence, events: [Event], rules: Rules) -> Bool {
  timeline.is_query_timeline(events)
    and @evidence_of(events, rules) returns _
    and evidence == @evidence_of(events, rules)
}
