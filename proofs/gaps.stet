// What `split` leaves out has no winner.

part of landmarks

// Whether `alone` lists the query's landmarks in this gap, and no others. Gap 0 comes before the
// first segment, and gap `segments.size` after the last.
spec fn is_gap(alone: [Landmark], query: [Landmark], segments: [Segment], gap: Int) -> Bool {
  (every landmark in alone {
    query.has(landmark) and lies_in_gap(landmark, query, segments, gap)
  })
    and every landmark in query {
      alone.has(landmark) or not lies_in_gap(landmark, query, segments, gap)
    }
}

spec fn lies_in_gap(landmark: Landmark, query: [Landmark], segments: [Segment], gap: Int) -> Bool {
  0 <= gap <= segments.size
    and (gap == 0 or (query.get(segments[gap - 1].last) is some(last) and last.is_before(landmark)))
    and (gap == segments.size
      or (query.get(segments[gap].first) is some(first) and landmark.is_before(first)))
}

pub proof fn no_gap_has_a_winner(index: Index, query: [Landmark], alone: [Landmark], rules: Rules) {
  claim if index.split(query, rules) returns segments {
    if index.locate(alone, rules) returns located {
      every gap in 0..=segments.size {
        if is_gap(alone, query, segments, gap) { located is not :found(_) }
      }
    }
  }

  if index.locate(alone, rules) returns located {
    order = timeline.in_order(query)
    if index.segments_of(query, order, rules) returns segments {
      pieces = index.pieces_of(events_of(query, order), rules)
      prove lie_in_order(pieces, 0, order.size)
      prove every gap in 0..=segments.size {
        if is_gap(alone, query, segments, gap) { located is not :found(_) }
      } by {
        if is_gap(alone, query, segments, gap) {
          (start, end) = (start_of_gap(pieces, gap), end_of_gap(pieces, gap, order.size))
          prove index.has_no_winner(events_of(query, order), start, end, rules)
          a_gap_is_a_part(query, order, segments, gap, start, end, alone)
          if start < end {
            a_stretch_has_no_winner(index, query, order, Stretch { start, end }, alone, rules)
          }
        }
      }
    }
  }
}

proof fn a_gap_is_a_part(
  query: [Landmark],
  order: [Size],
  segments: [Segment],
  gap: Int,
  start: Int,
  end: Int,
  alone: [Landmark],
) {
  require timeline.is_order_of(order, query), 0 <= start <= end <= order.size
  require 0 <= gap <= segments.size, is_gap(alone, query, segments, gap)
  require if gap == 0 {
    start == 0
  } else {
    start > 0 and segments[gap - 1].last == order[start - 1]
  }

  require if gap == segments.size {
    end == order.size
  } else {
    end < order.size and segments[gap].first == order[end]
  }

  claim if start == end {
    alone.size == 0
  } else {
    is_part(alone, query, query[order[start]], query[order[end - 1]])
  }

  prove every rank, at in order {
    lies_in_gap(query[at], query, segments, gap) == (start <= rank < end)
  }
}

proof fn a_stretch_has_no_winner(
  index: Index,
  query: [Landmark],
  order: [Size],
  cut: Stretch,
  alone: [Landmark],
  rules: Rules,
) {
  require timeline.is_order_of(order, query), cut.end <= order.size
  require is_part(alone, query, query[order[cut.start]], query[order[cut.end - 1]])
  require index.has_no_winner(events_of(query, order), cut.start, cut.end, rules)
  claim if index.locate(alone, rules) returns located { located is not :found(_) }

  others = timeline.in_order(alone)
  a_stretch_lines_up(query, order, cut, alone, others)
  events_ignore_positions(query, order[cut.start..cut.end], alone, others)
  a_stretch_is_rebased(query, order, cut)
}

// A stretch's events are the same, whether they're cut from the whole query's or made afresh.
proof fn a_stretch_is_rebased(query: [Landmark], positions: [Size], cut: Stretch) {
  require timeline.are_in_order(positions, query), cut.end <= positions.size
  claim timeline.rebased(events_of(query, positions)[cut.start..cut.end])
    == events_of(query, positions[cut.start..cut.end])
}

// Whether the pieces lie in start..end, in order, and don't overlap.
spec fn lie_in_order(pieces: [Piece], start: Int, end: Int) -> Bool {
  (every piece in pieces { start <= piece.stretch.start and piece.stretch.end <= end })
    and every i in 0..pieces.size {
      every j in 0..i { pieces[j].stretch.end <= pieces[i].stretch.start }
    }
}

spec fn start_of_gap(pieces: [Piece], gap: Int) -> Int {
  if 0 < gap <= pieces.size { pieces[gap - 1].stretch.end } else { 0 }
}

spec fn end_of_gap(pieces: [Piece], gap: Int, event_count: Int) -> Int {
  if 0 <= gap < pieces.size { pieces[gap].stretch.start } else { event_count }
}

spec fn Piece.is_among(self, event_count: Int) -> Bool {
  @stretch.end <= event_count
    and every place in @contenders { place.is_among(@stretch.end - @stretch.start) }
}

// Whether the piece has its own events' contenders, and they make it found or ambiguous.
spec fn Index.is_kept(self, piece: Piece, events: [Event], rules: Rules) -> Bool {
  timeline.is_query_timeline(events)
    and piece.stretch.end <= events.size
    and @are_contenders_of(
      piece.contenders,
      timeline.rebased(events[piece.stretch.start..piece.stretch.end]),
      rules,
    )
    and outcome_of(piece.contenders, rules) is not :not_found
}

spec fn Index.has_no_winner(self, events: [Event], start: Int, end: Int, rules: Rules) -> Bool {
  if not (timeline.is_query_timeline(events) and 0 <= start < end <= events.size) {
    return start == end
  }

  if @places_of(
    timeline.rebased(events[start..end]),
    0,
    contenders_per_recording(rules),
  ) returns places {
    outcome_of(places, rules) is not :found
  }
}
