// Chooses the stretches that explain the most of a query.

part of landmarks

// Returns a piece for each stretch that's chosen, even one that's not found by itself.
//
// A place hides weaker ones at nearby offsets, even those elsewhere in the query, as when a source
// comes back with its clock a little late. So each gap that opens is searched again by itself.
fn Index.divide(self, events: [Event], whole: Gap, rules: Rules) -> List<Piece> {
  proved require timeline.is_query_timeline(events), whole.end <= events.size
  claim lie_in_order(result, whole.start, whole.end)
  claim every piece in result { @is_judged(piece, events, rules) }

  var done = List<Piece>(), walk = GapWalk(whole)
  loop {
    decreases (walk.end - walk.reached, walk.gap().end)
    invariant whole.start <= walk.reached and walk.end == whole.end
    invariant lie_in_order(done, whole.start, walk.reached)
    invariant every piece in walk.ahead { @is_judged(piece, events, rules) }

    stretches = @best_stretches(events, walk.gap(), rules)
    if stretches.is_empty() {
      done.push(walk.advance() else return done)
    } else {
      walk.insert(@pieces_at(events, stretches, rules))
    }
  }
}

fn Index.best_stretches(self, events: [Event], gap: Gap, rules: Rules) -> List<Stretch> {
  proved require timeline.is_in_time_order(events), gap.end <= events.size
  claim splice.are_in_order(result, gap.start, gap.end)

  places = @places_of(events[gap.start..gap.end], rules.min_support, none)
  splice.divide(places, gap.end - gap.start, rules.min_support)
    .map(stretch => Stretch { start: gap.start + stretch.start, end: gap.start + stretch.end })
}
