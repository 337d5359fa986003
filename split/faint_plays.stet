// Finds the faint plays that chance matches have crowded out.

part of landmarks

// Many short chance matches can take a faint play's stretch, and then be left out. So this divides
// the gaps again with twice the minimum support, then with four times, and so on.
fn Index.with_faint_plays(self, pieces: [Piece], events: [Event], rules: Rules) -> List<Piece> {
  proved require timeline.is_query_timeline(events), lie_in_order(pieces, 0, events.size)
  claim lie_in_order(result, 0, events.size)
  claim every piece in result { pieces.has(piece) or @is_kept(piece, events, rules) }
  claim result == pieces or @leave_out_no_play(result, events, rules)

  var found = copy pieces, stricter = rules
  while stricter.min_support <= events.size / 2 {
    decreases events.size - stricter.min_support
    invariant is_as_strict(stricter, rules)
    invariant lie_in_order(found, 0, events.size)
    invariant every piece in found { pieces.has(piece) or @is_kept(piece, events, rules) }
    invariant found == pieces or @leave_out_no_play(found, events, rules)

    stricter.min_support *= 2
    chosen = @divide_gaps(found, events, stricter)

    // If no gap has a stretch, a higher minimum support wouldn't give one either.
    if chosen.is_empty() { break }
    faint = kept_of(chosen, stricter)
    proof looser_rules_keep_them(self, faint, events, stricter, rules)
    if not faint.is_empty() {
      found = @with_gaps_judged(in_time_order(found + faint), events, rules)
    }
  }

  found
}

// Divides each gap between the pieces, and returns just the new ones.
fn Index.divide_gaps(self, pieces: [Piece], events: [Event], rules: Rules) -> List<Piece> {
  proved require timeline.is_query_timeline(events), lie_in_order(pieces, 0, events.size)
  claim lie_in_order(result, 0, events.size)
  claim every piece in result {
    @is_judged(piece, events, rules) and every given in pieces { piece.is_apart_from(given) }
  }

  var chosen = List<Piece>(), walk = GapWalk(whole_of(events), pieces)
  loop {
    decreases walk.ahead.size
    invariant walk.end == events.size and lie_in_order(chosen, 0, walk.reached)
    invariant every given in pieces { given.stretch.end <= walk.reached or walk.ahead.has(given) }
    invariant every piece in chosen {
      @is_judged(piece, events, rules) and every given in pieces { piece.is_apart_from(given) }
    }

    chosen.append(@divide(events, walk.gap(), rules))
    if walk.advance() is none { return chosen }
  }
}
