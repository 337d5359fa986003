// Finds all the equally strong plays of a gap's winning recording in one pass. Searching the whole
// gap again for each would take minutes on a jingle that's played thousands of times.

part of landmarks

// Adds the plays that have as much support as the gap's winner. They're taken in the order that
// they would win in, or one that's left out could keep getting in the next winner's way.
fn Index.with_equal_plays(
  self,
  take findings: Findings,
  support: Threshold,
  events: [Event],
  gap: Gap,
  rules: Rules,
) -> Findings {
  proved require timeline.is_query_timeline(events), gap.end <= events.size
  proved require support >= rules.min_support, gap.holds(findings.span)
  claim gap.holds(result.span) and result.are_in_order()
  claim result.plays.size >= (old findings).plays.size
  claim every piece in result.plays {
    (old findings).plays.has(piece) or @is_play(piece, events, rules)
  }

  as_strong = Rules { ..rules, min_support: support }
  for place in @places_of(events[gap.start..gap.end], support, none) {
    invariant gap.holds(findings.span) and findings.plays.size >= (old findings).plays.size
    invariant every piece in findings.plays {
      (old findings).plays.has(piece) or @is_play(piece, events, rules)
    }

    core = Stretch {
      start: gap.start + place.ranks[0],
      end: gap.start + place.ranks[place.ranks.size - 1] + 1,
    }

    // A play that's inside the span, or overlaps it, waits for a gap of its own.
    side = gap.sides_of(findings.span).first_where(each => each.holds(core)) else continue
    reach = core.reach(events, @settings.query_fan_out)
    near = Gap { start: max(reach.start, side.start), end: min(reach.end, side.end) }
    winner = @winning_piece(events, near, as_strong) else continue
    proof looser_rules_keep_them(self, [winner], events, as_strong, rules)
    findings.add(@cut_winner(winner, events, rules))
  }

  Findings {
    plays: in_time_order(findings.plays),
    left_out: in_time_order(findings.left_out),
    span: findings.span,
  }
}

// Returns what's left of the gap before the stretch, and after it.
fn Gap.sides_of(self, stretch: Stretch) -> [Gap; 2] {
  proved require @holds(stretch)

  [Gap { start: @start, end: stretch.start }, Gap { start: stretch.end, end: @end }]
}

// The new pieces go at the ends of the lists, even if they're earlier.
fn Findings.add(edit self, take more: Findings) {
  proved require more.span.end <= @span.start or @span.end <= more.span.start

  @span = Stretch { start: min(@span.start, more.span.start), end: max(@span.end, more.span.end) }
  @plays.append(take more.plays)
  @left_out.append(take more.left_out)
}
