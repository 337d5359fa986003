// Cuts a piece into parts wherever its winner has a break.

part of landmarks

// Replaces each piece whose winner has a break with its parts, until none has one.
fn Index.cut_at_breaks(self, pieces: [Piece], events: [Event], rules: Rules) -> List<Piece> {
  proved require timeline.is_query_timeline(events), lie_in_order(pieces, 0, events.size)
  proved require every piece in pieces { piece.is_among(events.size) }
  claim lie_in_order(result, end_of_gap(pieces, 0, events.size), start_of_gap(pieces, pieces.size))
  claim every piece in pieces { piece.has_break(events, rules) or result.has(piece) }
  claim every piece in result { not piece.has_break(events, rules) }
  claim if result.is_empty() {
    every piece in pieces { not @survives_cutting(piece, events, rules) }
  }

  claim every piece in result { pieces.has(piece) or @is_kept(piece, events, rules) }

  // The earliest piece that's waiting is the last in its list.
  var done = List<Piece>(), waiting = pieces.reversed()
  spec start = end_of_gap(pieces, 0, events.size)
  spec end = start_of_gap(pieces, pieces.size)
  while waiting.pop() is some(piece) {
    decreases (
      events.size - (waiting.last()?.stretch.start else events.size),
      waiting.last()?.stretch.end else 0,
    )
    invariant every given in pieces {
      given.has_break(events, rules) or done.has(given) or waiting.has(given)
    }

    invariant every other in done { not other.has_break(events, rules) }
    invariant if done.is_empty()
        and (every other in waiting { not @survives_cutting(other, events, rules) }) {
      every given in pieces { not @survives_cutting(given, events, rules) }
    }

    invariant lie_in_order(done, start, end)
    invariant lie_in_order(waiting.reversed(), max(start, start_of_gap(done, done.size)), end)
    invariant every other in done { pieces.has(other) or @is_kept(other, events, rules) }
    invariant every other in waiting { pieces.has(other) or @is_kept(other, events, rules) }

    if piece.parts(events, rules) is some(parts) {
      kept = kept_of(@pieces_at(events, parts, rules), rules)
      prove every part in kept {
        piece.stretch.holds(part.stretch) and part.stretch != piece.stretch
      }

      waiting.append(kept.reversed())
    } else {
      done.push(piece)
    }
  }

  done
}

// Returns a stretch for each of the winner's runs, if there's a winner and it has a break.
fn Piece.parts(self, events: [Event], rules: Rules) -> List<Stretch>? {
  proved require @is_among(events.size)
  claim (result is not none) == @has_break(events, rules)
  claim if result is some(parts) {
    splice.are_in_order(parts, @stretch.start, @stretch.end)
      and every part in parts { part != @stretch }
  }

  claim if result is some(parts) {
    every run: Stretch {
      if @has_run(run, events, rules) { parts.has(run) }
    }
  }

  longest_break = try rules.longest_break
  winner = try @winner(events, rules)
  prove splice.times_at(winner.ranks, events) == @winners_times(events, rules)
  runs = splice.runs(winner.ranks, events, longest_break)
  if runs.size > 1 { runs } else { none }
}
