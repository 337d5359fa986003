// Reports a query's pieces as segments. The positions are those of its notes, in time order.

part of landmarks

fn Index.segments_of(self, query: [Landmark], positions: [Size], rules: Rules) -> List<Segment> {
  proved require timeline.are_in_order(positions, query)
  spec pieces = @pieces_of(events_of(query, positions), rules)
  claim @pieces_of(events_of(query, positions), rules) returns _
  claim result.size == pieces.size
  claim every at, piece in pieces { @reports_piece(result[at], piece, query, positions, rules) }

  claim every segment in result { segment.verdict is not :not_found }
  claim every segment in result { beats_its_chance(segment, rules) }
  claim every at, segment in result { not has_break(segment.verdict, query, rules) } by {
    a_segment_has_its_pieces_breaks(self, segment, pieces[at], query, positions, rules)
  }

  claim every segment in result {
    @all_count_fairly(segment.verdict, query) and holds_its_winner(segment, query)
  }

  claim every i in 0..result.size {
    every j in 0..i { query[result[j].last].is_before(query[result[i].first]) }
  }

  @pieces_of(events_of(query, positions), rules).map(piece => {
    proof a_stretch_is_rebased(query, positions, piece.stretch)
    @segment_of(query, positions[piece.stretch.start..piece.stretch.end], piece.evidence, rules)
  })
}

// The evidence has already been found, so this doesn't search again.
fn Index.segment_of(
  self,
  query: [Landmark],
  positions: [Size],
  evidence: Evidence,
  rules: Rules,
) -> Segment {
  require not positions.is_empty()
  proved require timeline.are_in_order(positions, query),
    @can_be_judged(evidence.contenders, positions.size, rules)
  claim @reports_verdict(
    result.verdict,
    evidence.contenders,
    positions,
    start_of(query, positions),
    rules,
  )

  claim holds_its_winner(result, query) and result.chance_level == evidence.chance_level
  claim if @is_evidence_of(evidence, events_of(query, positions), rules) {
    @all_count_fairly(result.verdict, query)
      and (result.verdict is :not_found or beats_its_chance(result, rules))
  }

  Segment {
    first: positions[0],
    last: positions[positions.size - 1],
    verdict: @verdict_by(evidence.contenders, positions, start_of(query, positions), rules),
    chance_level: evidence.chance_level,
  }
}
