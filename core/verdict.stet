// What a search returns, and the rule for naming a winner.

// A place that a query may have come from.
pub data Match {
  recording: Text,
  // Where the query's time 0 falls in the recording: recording time = query time + offset.
  offset: Int,
  // The positions in the query of the landmarks that support this match, in time order.
  landmarks: List<Size>,
}

// The number of the query's landmarks that count toward this match.
pub fn Match.support(self) -> Size { @landmarks.size }

// A number of landmarks. It's never 0, so a tie can't have a winner.
pub type Threshold = Size where it >= 1

// What can be a match's rival. With other_recordings, a passage that its own recording repeats can
// still win, at its strongest offset, or the earliest of equals.
pub type Rivals = other_places | other_recordings

pub data Rules {
  // A winner has at least this many landmarks.
  min_support: Threshold = 8,
  // It also has at least this many more than its rival, even one that's short of min_support.
  min_margin: Threshold = 4,
  rivals: Rivals = :other_places,
}

// An ambiguous verdict holds the best match, which has enough support, and then its close rival.
pub type Verdict = found(Match) | ambiguous(Match, Match) | not_found

pub fn Verdict.winner(self) -> Match? {
  if self is :found(winner) { winner } else { none }
}

// Decides among matches that are all rivals of each other, and are listed strongest first.
pub fn judge(matches: [Match], rules: Rules) -> Verdict {
  proved require is_strongest_first(matches)
  claim is_fair(result, matches, rules)

  best = matches.first() else return :not_found
  if best.support() < rules.min_support { return :not_found }

  // A missing rival counts as one with no support.
  rival = matches.get(1) else {
    return if best.support() >= rules.min_margin { :found(best) } else { :not_found }
  }

  if best.support() - rival.support() >= rules.min_margin {
    :found(best)
  } else {
    :ambiguous(best, rival)
  }
}

// A part of a spliced query. Its verdict is found or ambiguous, and is decided by this part alone.
pub data Segment {
  // The positions in the query of the part's earliest and latest landmarks.
  first: Size,
  last: Size,
  verdict: Verdict,
}

pub spec fn is_strongest_first(matches: [Match]) -> Bool {
  every i in 0..matches.size {
    every j in 0..i { matches[j].landmarks.size >= matches[i].landmarks.size }
  }
}

// Whether one of the matches has the minimum support, and the margin over all of the others.
pub spec fn deserves_to_win(matches: [Match], at: Int, rules: Rules) -> Bool {
  0 <= at < matches.size
    and matches[at].landmarks.size >= max(rules.min_support, rules.min_margin)
    and every other in 0..matches.size {
      other == at or matches[at].landmarks.size >= matches[other].landmarks.size + rules.min_margin
    }
}

// A winner is named exactly when a match deserves it, and is that match.
pub spec fn is_fair(verdict: Verdict, matches: [Match], rules: Rules) -> Bool {
  if verdict is :found(winner) {
    deserves_to_win(matches, 0, rules) and winner == matches[0]
  } else {
    every at in 0..matches.size { not deserves_to_win(matches, at, rules) }
  }
}
