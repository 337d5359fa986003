// Judges the gaps between pieces, and adds a piece for each winner.

part of landmarks

// Adds pieces in the gaps between these, until no gap has a winner that survives cutting.
fn Index.with_gaps_judged(self, pieces: [Piece], events: [Event], rules: Rules) -> List<Piece> {
  proved require timeline.is_query_timeline(events), lie_in_order(pieces, 0, events.size)
  claim lie_in_order(result, 0, events.size)
  claim every piece in pieces { result.has(piece) }
  claim every piece in result { pieces.has(piece) or not piece.has_break(events, rules) }
  claim every piece in result { pieces.has(piece) or @is_kept(piece, events, rules) }
  claim @leave_out_no_play(result, events, rules)

  var done = List<Piece>(), walk = GapWalk(whole_of(events), pieces)
  loop {
    decreases (walk.end - walk.reached, walk.gap().end)
    invariant walk.end == events.size and walk.reached == start_of_gap(done, done.size)
    invariant lie_in_order(done, 0, walk.reached)
    invariant every piece in pieces { done.has(piece) or walk.ahead.has(piece) }
    invariant every piece in done { pieces.has(piece) or not piece.has_break(events, rules) }
    invariant every piece in walk.ahead { pieces.has(piece) or not piece.has_break(events, rules) }
    invariant every piece in done { pieces.has(piece) or @is_kept(piece, events, rules) }
    invariant every piece in walk.ahead { pieces.has(piece) or @is_kept(piece, events, rules) }
    invariant every gap, piece in done {
      @holds_no_play(events, start_of_gap(done, gap), piece.stretch.start, rules)
    }

    plays = @plays_in(events, walk.gap(), rules)
    if plays.is_empty() { done.push(walk.advance() else return done) } else { walk.insert(plays) }
  }
}

// Returns what cutting leaves of a gap's winners. If that's nothing, it tries what's on either side
// of each in the same way, so that a weaker play there isn't left out along with them.
fn Index.plays_in(self, events: [Event], gap: Gap, rules: Rules) -> List<Piece> {
  proved require timeline.is_query_timeline(events), gap.end <= events.size
  claim lie_in_order(result, gap.start, gap.end)
  claim every piece in result { @is_play(piece, events, rules) }
  claim if result.is_empty() { @holds_no_play(events, gap.start, gap.end, rules) }

  // The walk's pieces are the winners that are left out.
  var plays = List<Piece>(), walk = GapWalk(gap)
  loop {
    decreases (walk.end - walk.reached, walk.gap().end)
    invariant gap.start <= walk.reached and walk.end == gap.end
    invariant lie_in_order(plays, gap.start, walk.reached)
    invariant (walk.reached == gap.start and walk.ahead.is_empty())
      or @holds_no_play(events, gap.start, gap.end, rules)

    if @findings_in(events, walk.gap(), rules) is some(findings) {
      if findings.plays.is_empty() {
        walk.insert(findings.left_out)
        continue
      }

      plays.append(findings.plays)
    }

    if walk.advance() is none { return plays }
  }
}

// What comes of cutting one or more of a gap's winners at their breaks.
type Findings {
  // The pieces that cutting leaves.
  plays: List<Piece>,
  // The winners of which it leaves nothing.
  left_out: List<Piece>,
  // From the earliest piece in either list to the latest.
  span: Stretch,
}
  claim @plays.size > 0 or @left_out.size > 0
  claim are_disjoint(@plays) and every piece in @plays { @span.holds(piece.stretch) }
  claim are_disjoint(@left_out) and every piece in @left_out { @span.holds(piece.stretch) }

// Returns none if the gap has no winner.
fn Index.findings_in(self, events: [Event], gap: Gap, rules: Rules) -> Findings? {
  proved require timeline.is_query_timeline(events), gap.end <= events.size
  claim if result is some(findings) {
    gap.holds(findings.span)
      and findings.are_in_order()
      and every piece in findings.plays { @is_play(piece, events, rules) }
  }

  claim @holds_no_play(events, gap.start, gap.end, rules)
    or (result is some(findings) and findings.plays.size > 0)

  winner = try @winning_piece(events, gap, rules)
  findings = @cut_winner(winner, events, rules)

  // Where other places are rivals, none is as strong as the winner.
  if rules.rivals is :other_places { return findings }
  @with_equal_plays(findings, winner.evidence.contenders[0].ranks.size, events, gap, rules)
}

fn Index.cut_winner(self, winner: Piece, events: [Event], rules: Rules) -> Findings {
  proved require timeline.is_query_timeline(events), winner.is_among(events.size)
  claim winner.stretch.holds(result.span) and result.are_in_order()
  claim if @is_kept(winner, events, rules) {
    every piece in result.plays { @is_play(piece, events, rules) }
  }

  claim if @survives_cutting(winner, events, rules) { result.plays.size > 0 }

  plays = @cut_at_breaks([winner], events, rules)
  if plays.is_empty() {
    return Findings { plays, left_out: [winner], span: winner.stretch }
  }

  span = Stretch { start: plays[0].stretch.start, end: plays[plays.size - 1].stretch.end }
  Findings { plays, left_out: [], span }
}

// If the gap has a winner, returns a piece of it that has the very same one. That only reaches past
// the winner's own events at an end where losing one more would change the winner.
fn Index.winning_piece(self, events: [Event], gap: Gap, rules: Rules) -> Piece? {
  proved require timeline.is_query_timeline(events), gap.end <= events.size
  claim if result is some(piece) { gap.holds(piece.stretch) and @is_kept(piece, events, rules) }
  claim @holds_no_play(events, gap.start, gap.end, rules)
    or (result is some(piece) and @survives_cutting(piece, events, rules))

  if gap.start == gap.end { return none }
  var piece = @piece_at(events, Stretch { start: gap.start, end: gap.end }, rules)
  winner = try piece.winner(events, rules)
  core = Stretch { start: winner.ranks[0], end: winner.ranks[winner.ranks.size - 1] + 1 }

  spec whole = piece
  var untried = piece.stretch.trims(core).reversed()
  while untried.pop() is some(stretch) {
    decreases (piece.stretch.end - piece.stretch.start, untried.size)
    invariant gap.holds(piece.stretch) and @is_kept(piece, events, rules)
    invariant piece.winner(events, rules) == winner
    invariant every trim in untried {
      piece.stretch.holds(trim) and trim.holds(core) and trim != piece.stretch
    }

    shorter = @piece_at(events, stretch, rules)
    if shorter.winner(events, rules) == winner {
      piece = shorter
      untried = stretch.trims(core).reversed()
    }
  }

  proof cutting_goes_by_the_winner(self, whole, piece, events, rules)
  piece
}
