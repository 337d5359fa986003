// What `split` leaves out has no winner.

part of landmarks

// Whether `alone` lists the query's landmarks in this gap, and no others. Gap 0 comes before the
// first segment, and gap `segments.size` after the last.
spec fn is_gap(alone: [Landmark], query: [Landmark], segments: [Segment], gap: Int) -> Bool {
  (every landmark in alone {
    query.has(landmark) and lies_in_gap(landmark, query, segments, gap)
  })
    and every landmark in query {
      alone.has(landmark) or not lies_in_gap(landmark, query, segments, gap)
    }
}

spec fn lies_in_gap(landmark: Landmark, query: [Landmark], segments: [Segment], gap: Int) -> Bool {
  0 <= gap <= segments.size
    and (gap == 0 or (query.get(segments[gap - 1].last) is some(last) and last.is_before(landmark)))
    and (gap == segments.size
      or (query.get(segments[gap].first) is some(first) and landmark.is_before(first)))
}

pub proof fn no_gap_has_a_winner(index: Index, query: [Landmark], alone: [Landmark], rules: Rules) {
  claim if index.split(query, rules) returns segments {
    if index.locate(alone, rules) returns located {
      every gap in 0..=segments.size {
        if is_gap(alone, query, segments, gap) { located is not :found(_) }
      }
    }
  }

  if index.locate(alone, rules) returns located {
    order = timeline.in_order(query)
    if index.segments_of(query, order, rules) returns segments {
      pieces = index.pieces_of(events_of(query, order), rules)
      prove every gap in 0..=segments.size {
        if is_gap(alone, query, segments, gap) { located is not :found(_) }
      } by {
        if is_gap(alone, query, segments, gap) {
          (start, end) = (start_of_gap(pieces, gap), end_of_gap(pieces, gap, order.size))
          prove index.has_no_winner(events_of(query, order), start, end, rules)
          a_gap_is_a_part(query, order, segments, gap, start, end, alone)
          if start < end {
            a_stretch_has_no_winner(index, query, order, Stretch { start, end }, alone, rules)
          }
        }
      }
    }
  }
}

proof fn a_gap_is_a_part(
  query: [Landmark],
  order: [Size],
  segments: [Segment],
  gap: Int,
  start: Int,
  end: Int,
  alone: [Landmark],
) {
  require timeline.is_order_of(order, query), 0 <= start <= end <= order.size
  require 0 <= gap <= segments.size, is_gap(alone, query, segments, gap)
  require if gap == 0 {
    start == 0
  } else {
    start > 0 and segments[gap - 1].last == order[start - 1]
  }

  require if gap == segments.size {
    end == order.size
  } else {
    end < order.size and segments[gap].first == order[end]
  }

  claim if start == end {
    alone.size == 0
  } else {
    is_part(alone, query, query[order[start]], query[order[end - 1]])
  }

  // The order is strict, so lying between two segments is having a rank between theirs.
  prove every rank, at in order {
    lies_in_gap(query[at], query, segments, gap) == (start <= rank < end)
  }
}

proof fn a_stretch_has_no_winner(
  index: Index,
  query: [Landmark],
  order: [Size],
  cut: Stretch,
  alone: [Landmark],
  rules: Rules,
) {
  require timeline.is_order_of(order, query), cut.end <= order.size
  require is_part(alone, query, query[order[cut.start]], query[order[cut.end - 1]])
  require index.has_no_winner(events_of(query, order), cut.start, cut.end, rules)
  claim if index.locate(alone, rules) returns located { located is not :found(_) }

  others = timeline.in_order(alone)
  a_stretch_lines_up(query, order, cut, alone, others)
  events_ignore_positions(query, order[cut.start..cut.end], alone, others)
  a_stretch_is_rebased(query, order, cut)
}
