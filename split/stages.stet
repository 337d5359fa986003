// The stages of dividing a query. Each has a file of its own beside this one.

part of landmarks

// Divides the events in up to four stages:
// 1. stretches.stet chooses stretches. Each is judged alone, and left out if it's then not found,
//    since its pairs reached outside it, or it's short of the margin or no better than chance.
// 2. gap_winners.stet adds a piece for each gap that has a winner.
// 3. With a percentage, faint_plays.stet divides the gaps again, to find the faint plays.
// 4. With a longest break, breaks.stet cuts the pieces, and the gaps are judged once more. The
//    earlier stages ignore breaks, so that a piece without one is the same either way.
fn Index.pieces_of(self, events: [Event], rules: Rules) -> List<Piece> {
  proved require timeline.is_query_timeline(events)
  claim lie_in_order(result, 0, events.size)
  claim every piece in result { @is_kept(piece, events, rules) }
  claim every piece in result { not piece.has_break(events, rules) }
  claim @leave_out_no_play(result, events, rules)

  unlimited = Rules { ..rules, longest_break: none }
  chosen = kept_of(@divide(events, whole_of(events), unlimited), unlimited)
  var uncut = @with_gaps_judged(chosen, events, unlimited)
  if rules.percentage is not none { uncut = @with_faint_plays(uncut, events, unlimited) }
  if rules.longest_break is none { return uncut }

  proof looser_rules_keep_them(self, uncut, events, unlimited, rules)
  @with_gaps_judged(@cut_at_breaks(uncut, events, rules), events, rules)
}
