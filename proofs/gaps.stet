// What `split` leaves out has no winner, unless that has a break and cutting leaves nothing of it.

part of landmarks

// The landmarks from one that a winner counts to another. Those two are numbered among the
// winner's.
data Part { landmarks: List<Landmark>, first: Size, last: Size }

// Whether the part is just what lies from the start to the end of one of the winner's runs.
spec fn Index.is_a_runs_part(
  self,
  part: Part,
  whole: [Landmark],
  decided: Verdict,
  rules: Rules,
) -> Bool {
  decided is :found(winner)
    and rules.longest_break is some(longest)
    and splice.is_run(winners_times(decided, whole), part.first, part.last, longest)
    and whole.get(winner.landmarks[part.first]) is some(earliest)
    and whole.get(winner.landmarks[part.last]) is some(latest)
    and @lists_notes_between(part.landmarks, whole, earliest, latest)
}

// Whether the parts show that cutting leaves something of `whole`. Each is cut from the one before,
// `locate` refuses none of them, and the last has no break. If there are none, `whole` has no
// break.
spec fn Index.survives_through(self, whole: [Landmark], parts: [Part], rules: Rules) -> Bool {
  decreases parts.size

  if not (@locate(whole, rules) returns _) { return false }
  located = @locate(whole, rules)
  located is not :not_found
    and has_break(located, whole, rules) == (parts.size > 0)
    and (parts.size == 0
      or (@is_a_runs_part(parts[0], whole, located, rules)
        and @survives_through(parts[0].landmarks, parts[1..], rules)))
}

// With no parts, this says that a gap's winner has a break, so there's none without a longest
// break.
pub proof fn no_gap_has_a_winner_that_survives(
  index: Index,
  query: [Landmark],
  alone: [Landmark],
  parts: [Part],
  rules: Rules,
) {
  claim if index.split(query, rules) returns segments {
    if index.locate(alone, rules) returns :found(_) {
      every gap in 0..=segments.size {
        if index.lists_notes_in_gap(alone, query, segments, gap) {
          not index.survives_through(alone, parts, rules)
        }
      }
    }
  }

  if index.locate(alone, rules) returns :found(_) and index.survives_through(alone, parts, rules) {
    if note_starts_of(query, index.settings.tolerance) returns order
        and index.segments_of(query, order, rules) returns segments {
      pieces = index.pieces_of(events_of(query, order), rules)
      prove every gap in 0..=segments.size {
        not index.lists_notes_in_gap(alone, query, segments, gap)
      } by {
        if index.lists_notes_in_gap(alone, query, segments, gap) {
          (start, end) = (start_of_gap(pieces, gap), end_of_gap(pieces, gap, order.size))
          prove index.holds_no_play(events_of(query, order), start, end, rules)
          a_gap_is_a_stretch_or_empty(index, query, order, segments, gap, start, end, alone)
          if start < end {
            piece = Piece {
              stretch: Stretch { start, end },
              evidence: index.evidence_of(events_of(alone, timeline.in_order(alone)), rules),
            }

            a_piece_survives_as_its_landmarks_do(index, query, order, piece, alone, parts, rules)
          }
        }
      }
    }
  }
}

proof fn a_gap_is_a_stretch_or_empty(
  index: Index,
  query: [Landmark],
  order: [Size],
  segments: [Segment],
  gap: Int,
  start: Int,
  end: Int,
  alone: [Landmark],
) {
  require is_order_of_notes(order, query, index.settings.tolerance), 0 <= start <= end <= order.size
  require 0 <= gap <= segments.size, index.lists_notes_in_gap(alone, query, segments, gap)
  require if gap == 0 {
    start == 0
  } else {
    start > 0 and segments[gap - 1].last == order[start - 1]
  }

  require if gap == segments.size {
    end == order.size
  } else {
    end < order.size and segments[gap].first == order[end]
  }

  claim if start == end {
    alone.size == 0
  } else {
    index.lists_notes_between(alone, query, query[order[start]], query[order[end - 1]])
  }

  // The order is strict, so lying between two segments is having a rank between theirs.
  prove every rank, at in order {
    lies_in_gap(query[at], query, segments, gap) == (start <= rank < end)
  }
}

// Whether `alone` lists the piece's landmarks, and the piece has their evidence.
spec fn Index.is_piece_for(
  self,
  piece: Piece,
  alone: [Landmark],
  query: [Landmark],
  order: [Size],
  rules: Rules,
) -> Bool {
  is_order_of_notes(order, query, @settings.tolerance)
    and piece.stretch.end <= order.size
    and @lists_notes_between(
      alone,
      query,
      query[order[piece.stretch.start]],
      query[order[piece.stretch.end - 1]],
    )
    and @is_evidence_of(piece.evidence, events_of(alone, timeline.in_order(alone)), rules)
}

proof fn a_piece_is_located_alone(
  index: Index,
  query: [Landmark],
  order: [Size],
  piece: Piece,
  alone: [Landmark],
  rules: Rules,
) {
  require index.is_piece_for(piece, alone, query, order, rules)

  spec others = timeline.in_order(alone)
  claim lines_up(query, order[piece.stretch.start..piece.stretch.end], alone, others)
  claim if index.locate(alone, rules) returns located {
    index.reports_verdict(
      located,
      piece.evidence.contenders,
      others,
      start_of(alone, others),
      rules,
    ) and (located is :not_found or index.is_kept(piece, events_of(query, order), rules))
  }

  cut = piece.stretch
  a_stretch_lines_up(index, query, order, cut, alone, others)
  events_ignore_positions(query, order[cut.start..cut.end], alone, others)
  a_stretch_is_rebased(query, order, cut)
}

proof fn a_piece_has_its_landmarks_breaks(
  index: Index,
  query: [Landmark],
  order: [Size],
  piece: Piece,
  alone: [Landmark],
  others: [Size],
  located: Verdict,
  rules: Rules,
) {
  require timeline.are_in_order(order, query), piece.stretch.end <= order.size
  require lines_up(query, order[piece.stretch.start..piece.stretch.end], alone, others)
  require index.reports_verdict(
    located,
    piece.evidence.contenders,
    others,
    start_of(alone, others),
    rules,
  )
  claim have_same_breaks(
    winners_times(located, alone),
    piece.winners_times(events_of(query, order), rules),
    rules,
  )
}

proof fn a_piece_survives_as_its_landmarks_do(
  index: Index,
  query: [Landmark],
  order: [Size],
  piece: Piece,
  alone: [Landmark],
  parts: [Part],
  rules: Rules,
) {
  require index.is_piece_for(piece, alone, query, order, rules)
  require index.survives_through(alone, parts, rules)
  decreases parts.size
  claim index.is_kept(piece, events_of(query, order), rules)
  claim index.survives_cutting(piece, events_of(query, order), rules)

  if index.locate(alone, rules) returns located {
    events = events_of(query, order)
    a_piece_is_located_alone(index, query, order, piece, alone, rules)
    a_piece_has_its_landmarks_breaks(
      index,
      query,
      order,
      piece,
      alone,
      timeline.in_order(alone),
      located,
      rules,
    )
    prove piece.has_break(events, rules) == (parts.size > 0)
    if parts.first() is some(part) {
      (start, ranks) = (piece.stretch.start, piece.evidence.contenders[0].ranks)
      run = Stretch { start: start + ranks[part.first], end: start + ranks[part.last] + 1 }
      prove piece.has_run(run, events, rules)
      a_run_is_shorter(piece, events, rules)
      a_part_lists_the_querys_notes(index, query, order, piece.stretch, alone, run, part.landmarks)
      prove index.survives_through(part.landmarks, parts[1..], rules)
      prove index.locate(part.landmarks, rules) returns _
      inner = Piece {
        stretch: run,
        evidence: index.evidence_of(
          events_of(part.landmarks, timeline.in_order(part.landmarks)),
          rules,
        ),
      }

      a_piece_survives_as_its_landmarks_do(
        index,
        query,
        order,
        inner,
        part.landmarks,
        parts[1..],
        rules,
      )
    }
  }
}

proof fn a_part_lists_the_querys_notes(
  index: Index,
  query: [Landmark],
  order: [Size],
  cut: Stretch,
  alone: [Landmark],
  run: Stretch,
  part: [Landmark],
) {
  require timeline.are_in_order(order, query), cut.holds(run), cut.end <= order.size
  require index.lists_notes_between(
    alone,
    query,
    query[order[cut.start]],
    query[order[cut.end - 1]],
  )
  require index.lists_notes_between(part, alone, query[order[run.start]], query[order[run.end - 1]])
  claim index.lists_notes_between(part, query, query[order[run.start]], query[order[run.end - 1]])
}
