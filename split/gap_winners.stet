// Judges the gaps between pieces, and adds a piece for each winner.

part of landmarks

// Adds pieces in the gaps between these, until no gap has a winner that survives cutting.
fn Index.with_gaps_judged(self, pieces: [Piece], events: [Event], rules: Rules) -> List<Piece> {
  proved require timeline.is_query_timeline(events), lie_in_order(pieces, 0, events.size)
  claim lie_in_order(result, 0, events.size)
  claim every piece in pieces { result.has(piece) }
  claim every piece in result { pieces.has(piece) or not piece.has_break(events, rules) }
  claim every piece in result { pieces.has(piece) or @is_kept(piece, events, rules) }
  claim @leave_out_no_play(result, events, rules)

  var done = List<Piece>(), walk = GapWalk(whole_of(events), pieces)
  loop {
    decreases (walk.end - walk.reached, walk.gap().end)
    invariant walk.end == events.size and walk.reached == start_of_gap(done, done.size)
    invariant lie_in_order(done, 0, walk.reached)
    invariant every piece in pieces { done.has(piece) or walk.ahead.has(piece) }
    invariant every piece in done { pieces.has(piece) or not piece.has_break(events, rules) }
    invariant every piece in walk.ahead { pieces.has(piece) or not piece.has_break(events, rules) }
    invariant every piece in done { pieces.has(piece) or @is_kept(piece, events, rules) }
    invariant every piece in walk.ahead { pieces.has(piece) or @is_kept(piece, events, rules) }
    invariant every gap, piece in done {
      @holds_no_play(events, start_of_gap(done, gap), piece.stretch.start, rules)
    }

    plays = @plays_in(events, walk.gap(), rules)
    if plays.is_empty() { done.push(walk.advance() else return done) } else { walk.insert(plays) }
  }
}

// Returns what cutting leaves of a gap's winners. If that's nothing, it tries what's on either side
// of each in the same way, so that a weaker play there isn't left out along with them.
fn Index.plays_in(self, events: [Event], gap: Gap, rules: Rules) -> List<Piece> {
  proved require timeline.is_query_timeline(events), gap.end <= events.size
  claim lie_in_order(result, gap.start, gap.end)
  claim every piece in result {
    @is_kept(piece, events, rules) and not piece.has_break(events, rules)
  }

  claim if result.is_empty() { @holds_no_play(events, gap.start, gap.end, rules) }

  var found = List<Piece>(), walk = GapWalk(gap)
  loop {
    decreases (walk.end - walk.reached, walk.gap().end)
    invariant gap.start <= walk.reached and walk.end == gap.end
    invariant lie_in_order(found, gap.start, walk.reached)
    invariant every piece in found {
      @is_kept(piece, events, rules) and not piece.has_break(events, rules)
    }

    invariant walk.gap() == gap or @holds_no_play(events, gap.start, gap.end, rules)

    winners = @winning_pieces(events, walk.gap().start, walk.gap().end, rules)
    plays = winners.filter(piece => piece.parts(events, rules) is none)
    prove every piece in winners { piece.has_break(events, rules) or plays.has(piece) }
    if plays.is_empty() and not winners.is_empty() {
      walk.insert(winners)
    } else {
      found.append(plays)
      if walk.advance() is none { return found }
    }
  }
}

// Returns the parts of a gap's winner, and those of its recording's other plays that are as strong.
// Searching the whole gap again for each would take minutes on a jingle. They're taken in the order
// that they would win in, or one that's left out could keep getting in the next winner's way.
fn Index.winning_pieces(
  self,
  events: [Event],
  start: Size,
  end: Size,
  rules: Rules,
) -> List<Piece> {
  proved require timeline.is_query_timeline(events), start <= end <= events.size
  claim lie_in_order(result, start, end)
  claim every piece in result { @is_kept(piece, events, rules) }
  claim if (every piece in result { piece.has_break(events, rules) }) {
    @holds_no_play(events, start, end, rules)
  }

  first = @winning_piece(events, start, end, rules) else return []
  var earlier = List<Piece>(), later = @parts_or_whole(first, events, rules)

  // Where other places are rivals, none is as strong as the winner.
  if rules.rivals is :other_places { return later }

  as_strong = Rules { ..rules, min_support: first.evidence.contenders[0].ranks.size }
  for place in @places_of(events[start..end], as_strong.min_support, none) {
    invariant later.size > 0 and lie_in_order(later, start, end)
    invariant lie_in_order(earlier.reversed(), start, later[0].stretch.start)
    invariant every piece in earlier { @is_kept(piece, events, rules) }
    invariant every piece in later { @is_kept(piece, events, rules) }
    invariant not later[0].has_break(events, rules) or @holds_no_play(events, start, end, rules)

    core = Stretch {
      start: start + place.ranks[0],
      end: start + place.ranks[place.ranks.size - 1] + 1,
    }

    taken_from = earlier.last()?.stretch.start else later[0].stretch.start
    taken_to = later[later.size - 1].stretch.end
    if @piece_around(events, core, start, taken_from, as_strong) is some(piece) {
      proof looser_rules_keep_them(self, [piece], events, as_strong, rules)
      earlier.append(@parts_or_whole(piece, events, rules).reversed())
    } else if @piece_around(events, core, taken_to, end, as_strong) is some(piece) {
      proof looser_rules_keep_them(self, [piece], events, as_strong, rules)
      later.append(@parts_or_whole(piece, events, rules))
    }
  }

  earlier.reversed() + later
}

// If cutting leaves nothing of the piece, it stays whole, to mark what has been tried.
fn Index.parts_or_whole(self, piece: Piece, events: [Event], rules: Rules) -> List<Piece> {
  proved require timeline.is_query_timeline(events), piece.is_among(events.size)
  claim result.size > 0 and lie_in_order(result, piece.stretch.start, piece.stretch.end)
  claim every part in result { part == piece or @is_kept(part, events, rules) }
  claim if result[0].has_break(events, rules) { not @survives_cutting(piece, events, rules) }

  parts = @cut_at_breaks([piece], events, rules)
  if parts.is_empty() { [piece] } else { parts }
}

// If the core is in start..end, looks for a winner among the events there that its pairs can reach.
fn Index.piece_around(
  self,
  events: [Event],
  core: Stretch,
  start: Size,
  end: Size,
  rules: Rules,
) -> Piece? {
  proved require timeline.is_query_timeline(events), end <= events.size
  claim if result is some(piece) {
    start <= piece.stretch.start and piece.stretch.end <= end and @is_kept(piece, events, rules)
  }

  if core.start < start or end < core.end { return none }
  reach = core.reach(events, @settings.query_fan_out)
  @winning_piece(events, max(reach.start, start), min(reach.end, end), rules)
}

// If the events in start..end have a winner, returns a piece of them that has the very same one. It
// only reaches past the winner's own events at an end where losing one more would change that.
fn Index.winning_piece(self, events: [Event], start: Size, end: Size, rules: Rules) -> Piece? {
  proved require timeline.is_query_timeline(events), start <= end <= events.size
  claim if result is some(piece) {
    start <= piece.stretch.start and piece.stretch.end <= end and @is_kept(piece, events, rules)
  }

  claim @holds_no_play(events, start, end, rules)
    or (result is some(piece) and @survives_cutting(piece, events, rules))

  if start == end { return none }
  var piece = @piece_at(events, Stretch { start, end }, rules)
  winner = try piece.winner(events, rules)
  core = Stretch { start: winner.ranks[0], end: winner.ranks[winner.ranks.size - 1] + 1 }

  spec whole = piece
  var untried = piece.stretch.trims(core).reversed()
  while untried.pop() is some(stretch) {
    decreases (piece.stretch.end - piece.stretch.start, untried.size)
    invariant start <= piece.stretch.start
      and piece.stretch.end <= end
      and @is_kept(piece, events, rules)
    invariant piece.winner(events, rules) == winner
    invariant every trim in untried {
      piece.stretch.holds(trim) and trim.holds(core) and trim != piece.stretch
    }

    shorter = @piece_at(events, stretch, rules)
    if shorter.winner(events, rules) == winner {
      piece = shorter
      untried = stretch.trims(core).reversed()
    }
  }

  proof cutting_goes_by_the_winner(self, whole, piece, events, rules)
  piece
}
