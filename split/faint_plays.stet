// Finds the faint plays that chance matches have crowded out.

part of landmarks

// Many short chance matches can take a faint play's stretch, and then be left out. So this divides
// the gaps again with twice the minimum support, then with four times, and so on.
fn Index.with_faint_plays(self, pieces: [Piece], events: [Event], rules: Rules) -> List<Piece> {
  proved require timeline.is_query_timeline(events), lie_in_order(pieces, 0, events.size)
  claim lie_in_order(result, 0, events.size)
  claim every piece in result { pieces.has(piece) or @is_kept(piece, events, rules) }
  claim result == pieces or @leave_out_no_play(result, events, rules)

  var found = copy pieces, stricter = rules
  while stricter.min_support <= events.size / 2 {
    decreases events.size - stricter.min_support
    invariant is_as_strict(stricter, rules)
    invariant lie_in_order(found, 0, events.size)
    invariant every piece in found { pieces.has(piece) or @is_kept(piece, events, rules) }
    invariant found == pieces or @leave_out_no_play(found, events, rules)

    stricter.min_support *= 2
    more = @with_gaps_divided(found, events, stricter) else break
    proof looser_rules_keep_them(self, more, events, stricter, rules)
    if more.size > found.size { found = @with_gaps_judged(more, events, rules) }
  }

  found
}

// Divides each gap between the pieces, and adds the stretches that are found. Returns none if no
// gap has a stretch at all, since a higher minimum support wouldn't give one either.
fn Index.with_gaps_divided(self, pieces: [Piece], events: [Event], rules: Rules) -> List<Piece>? {
  proved require timeline.is_query_timeline(events), lie_in_order(pieces, 0, events.size)
  claim if result is some(more) {
    lie_in_order(more, 0, events.size)
      and every piece in more { pieces.has(piece) or @is_kept(piece, events, rules) }
  }

  var done = List<Piece>(), walk = GapWalk(whole_of(events), pieces), has_stretch = false
  loop {
    chosen = @divide(events, walk.gap(), rules)
    if not chosen.is_empty() { has_stretch = true }
    done.append(kept_of(chosen, rules))
    done.push(walk.advance() else break)
  }

  if has_stretch { done } else { none }
}
