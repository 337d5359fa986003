// What the stages of dividing pass to each other.

part of landmarks

// A stretch, with what decides its verdict as a query of its own.
type Piece { stretch: Stretch, evidence: Evidence }

fn Index.piece_at(self, events: [Event], stretch: Stretch, rules: Rules) -> Piece {
  proved require timeline.is_query_timeline(events), stretch.end <= events.size
  claim result.stretch == stretch and result.is_among(events.size)
  claim @is_judged(result, events, rules)

  alone = timeline.rebased(events[stretch.start..stretch.end])
  Piece { stretch, evidence: @evidence_of(alone, rules) }
}

// Judges each stretch by itself.
fn Index.pieces_at(self, events: [Event], stretches: [Stretch], rules: Rules) -> List<Piece> {
  proved require timeline.is_query_timeline(events), splice.are_in_order(stretches, 0, events.size)
  claim result.size == stretches.size
  claim every at, piece in result {
    piece.stretch == stretches[at] and @is_judged(piece, events, rules)
  }

  stretches.map(stretch => @piece_at(events, stretch, rules))
}

// Leaves out the pieces that are not found, and keeps those that are found or ambiguous.
fn kept_of(take pieces: List<Piece>, rules: Rules) -> List<Piece> {
  claim every piece: Piece {
    result.has(piece)
      == ((old pieces).has(piece)
        and outcome_of(piece.evidence.contenders, rules) is not :not_found)
  }

  claim if are_in_time_order(old pieces) { are_in_time_order(result) }

  pieces.retain(piece => outcome_of(piece.evidence.contenders, rules) is not :not_found)
  pieces
}

fn in_time_order(take pieces: List<Piece>) -> List<Piece> {
  proved require are_disjoint(pieces)
  claim is_permutation(result, old pieces)
  claim are_in_time_order(result)

  pieces.sort_by_int(piece => piece.stretch.start)
  pieces
}

// A piece's winner, by the whole query's ranks and clock, so that two pieces' can be compared.
type Winner { recording: Size, offset: i128, ranks: List<Size> }

fn Piece.winner(self, events: [Event], rules: Rules) -> Winner? {
  proved require @is_among(events.size)
  claim (result is none) == (outcome_of(@evidence.contenders, rules) is not :found)
  claim if result is some(winner) {
    winner.ranks.size > 0
      and @stretch.start <= winner.ranks[0] <= winner.ranks[winner.ranks.size - 1] < @stretch.end
  }

  if outcome_of(@evidence.contenders, rules) is not :found { return none }
  place = @evidence.contenders[0]
  Winner {
    recording: place.recording,
    offset: i128(place.offset) - events[@stretch.start].time,
    ranks: place.ranks.map(rank => @stretch.start + rank),
  }
}
