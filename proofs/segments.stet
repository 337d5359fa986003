// A segment is judged just as its landmarks would be if they were a query of their own.

part of landmarks

// Whether the segment has the verdict that `locate` gives `alone`, if that lists its landmarks.
spec fn Index.is_judged_as(
  self,
  segment: Segment,
  query: [Landmark],
  alone: [Landmark],
  located: Verdict,
) -> Bool {
  segment.first < query.size
    and segment.last < query.size
    and (not @lists_notes_between(alone, query, query[segment.first], query[segment.last])
      or same_verdict(query, segment.verdict, alone, located))
}

pub proof fn a_segment_is_located_alone(
  index: Index,
  query: [Landmark],
  alone: [Landmark],
  rules: Rules,
) {
  claim if index.split(query, rules) returns segments {
    if index.locate(alone, rules) returns located {
      every segment in segments { index.is_judged_as(segment, query, alone, located) }
    }
  }

  if index.locate(alone, rules) returns located {
    if note_starts_of(query, index.settings.tolerance) returns order
        and index.segments_of(query, order, rules) returns segments {
      pieces = index.pieces_of(events_of(query, order), rules)
      prove every at, segment in segments {
        index.is_judged_as(segment, query, alone, located)
      } by {
        a_stretch_is_located_alone(index, query, order, pieces[at], segment, alone, rules)
      }
    }
  }
}

// With `split`'s own claim, this says that a segment stands out from its own landmarks' chance.
pub proof fn a_segment_gives_its_own_chance_level(
  index: Index,
  query: [Landmark],
  alone: [Landmark],
  rules: Rules,
) {
  require rules.percentage is not none
  claim if index.split(query, rules) returns segments {
    if index.chance_level(alone) returns level {
      every segment in segments {
        if index.lists_notes_between(alone, query, query[segment.first], query[segment.last]) {
          segment.chance_level == level
        }
      }
    }
  }

  if index.chance_level(alone) returns level {
    if note_starts_of(query, index.settings.tolerance) returns order
        and index.segments_of(query, order, rules) returns segments {
      pieces = index.pieces_of(events_of(query, order), rules)
      prove every at, segment in segments {
        if index.lists_notes_between(alone, query, query[segment.first], query[segment.last]) {
          segment.chance_level == level
        }
      } by {
        (cut, others) = (pieces[at].stretch, timeline.in_order(alone))
        a_stretch_lines_up(index, query, order, cut, alone, others)
        events_ignore_positions(query, order[cut.start..cut.end], alone, others)
        a_stretch_is_rebased(query, order, cut)
        prove index.is_kept(pieces[at], events_of(query, order), rules)
      }
    }
  }
}

// A segment's winner has the minimum support, and the margin over every rival that its own
// landmarks support.
pub proof fn a_segments_winner_has_the_margin(
  index: Index,
  query: [Landmark],
  alone: [Landmark],
  rules: Rules,
) {
  claim if index.split(query, rules) returns segments {
    if index.locate(alone, rules) returns _ {
      if index.matches(alone, 0) returns all {
        every segment in segments {
          if segment.verdict is :found(winner)
              and index.lists_notes_between(
                alone,
                query,
                query[segment.first],
                query[segment.last],
              ) {
            verdict.deserves_to_win(winner, all, rules)
          }
        }
      }
    }
  }

  a_segment_is_located_alone(index, query, alone, rules)
}

proof fn a_stretch_is_located_alone(
  index: Index,
  query: [Landmark],
  order: [Size],
  piece: Piece,
  segment: Segment,
  alone: [Landmark],
  rules: Rules,
) {
  require is_order_of_notes(order, query, index.settings.tolerance),
    index.is_kept(piece, events_of(query, order), rules)
  require index.reports_piece(segment, piece, query, order, rules)
  claim if index.locate(alone, rules) returns located {
    index.is_judged_as(segment, query, alone, located)
  }

  cut = piece.stretch
  if index.lists_notes_between(alone, query, query[order[cut.start]], query[order[cut.end - 1]]) {
    if index.locate(alone, rules) returns located {
      others = timeline.in_order(alone)
      a_stretch_lines_up(index, query, order, cut, alone, others)
      events_ignore_positions(query, order[cut.start..cut.end], alone, others)
      a_stretch_is_rebased(query, order, cut)
      prove index.reports_verdict(
        located,
        piece.evidence.contenders,
        others,
        start_of(alone, others),
        rules,
      )
    }
  }
}

proof fn a_stretch_lines_up(
  index: Index,
  query: [Landmark],
  order: [Size],
  cut: Stretch,
  alone: [Landmark],
  others: [Size],
) {
  require is_order_of_notes(order, query, index.settings.tolerance),
    timeline.is_order_of(others, alone),
    cut.end <= order.size
  require index.lists_notes_between(
    alone,
    query,
    query[order[cut.start]],
    query[order[cut.end - 1]],
  )
  claim lines_up(query, order[cut.start..cut.end], alone, others)

  a = order[cut.start..cut.end].map(at => query[at])
  b = others.map(at => alone[at])
  prove every rank, at in order {
    if lies_between(query[at], a[0], a[a.size - 1]) {
      cut.start <= rank < cut.end and a[rank - cut.start] == query[at]
    }
  }

  prove every landmark in alone { a.has(landmark) and b.has(landmark) }
  same_members_sorted(a, b, (x, y) => x.is_before(y))
}
