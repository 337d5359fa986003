// What a search returns, and the rule for naming a winner.

// A place that a query may have come from.
pub data Match {
  recording: Text,
  // Where the query's time 0 falls in the recording: recording time = query time + offset.
  offset: Int,
  // The positions in the query of the landmarks that support this match, in time order.
  landmarks: List<Size>,
}

// The number of the query's landmarks that count toward this match.
pub fn Match.support(self) -> Size { @landmarks.size }

// A number of landmarks. It's never 0, so a tie can't have a winner.
pub type Threshold = Size where it >= 1

// What can be a match's rival. With other_recordings, a passage that its own recording repeats can
// still win, at its strongest offset, or the earliest of equals.
pub type Rivals = other_places | other_recordings

// How much support a match needs, as a percentage of its query's chance level. It's over 100, so a
// match that's only as strong as chance never has enough.
pub type Percentage = Int where it >= 101

pub fn stands_out(support: Size, chance_level: Size, percentage: Percentage) -> Bool {
  100 * i128(support) >= i128(percentage) * chance_level
}

// How far apart a winner's neighbouring landmarks may be, in the same unit as their times.
pub type LongestBreak = Int where it >= 1

pub data Rules {
  // A winner has at least this many landmarks.
  min_support: Threshold = 8,
  // It also has at least this many more than its rival, even one that's short of min_support.
  min_margin: Threshold = 4,
  rivals: Rivals = :other_places,
  // If it's given, nothing is found unless the strongest match stands out by it. A rival needn't.
  percentage: Percentage? = none,
  // If it's given, `split` cuts a segment wherever its winner drops out for longer than this.
  longest_break: LongestBreak? = none,
}

// An ambiguous verdict holds the best match, which has enough support, and then its close rival.
pub type Verdict = found(Match) | ambiguous(Match, Match) | not_found

pub fn Verdict.winner(self) -> Match? {
  if self is :found(winner) { winner } else { none }
}

// A verdict without its matches.
pub type Outcome = found | ambiguous | not_found

// Decides by the support of matches that are all rivals of each other, listed strongest first.
pub fn outcome_of(supports: [Size], rules: Rules) -> Outcome {
  best = supports.first() else return :not_found
  if best < rules.min_support { return :not_found }

  // A missing rival counts as one with no support.
  rival = supports.get(1) else return if best >= rules.min_margin { :found } else { :not_found }
  if best - rival >= rules.min_margin { :found } else { :ambiguous }
}

// Decides among matches that are all rivals of each other, and are listed strongest first. The
// percentage is left to the caller, since it takes another search.
pub fn judge(matches: [Match], rules: Rules) -> Verdict {
  proved require is_strongest_first(matches), are_all_rivals(matches, rules)
  claim is_fair(result, matches, rules)

  match outcome_of(matches.map(found => found.support()), rules) {
    :found => :found(matches[0])
    :ambiguous => :ambiguous(matches[0], matches[1])
    :not_found => :not_found
  }
}

// A spliced query's notes from one landmark to another. Its verdict is found or ambiguous, and is
// decided by those notes alone.
pub data Segment {
  // The positions in the query of the segment's earliest and latest landmarks.
  first: Size,
  last: Size,
  verdict: Verdict,
  // The chance level of the segment alone, if the rules have a percentage.
  chance_level: Size? = none,
}

pub spec fn is_strongest_first(matches: [Match]) -> Bool {
  every i in 0..matches.size {
    every j in 0..i { matches[j].landmarks.size >= matches[i].landmarks.size }
  }
}

pub spec fn are_rivals(a: Match, b: Match, rules: Rules) -> Bool {
  a.recording != b.recording or (rules.rivals is :other_places and a.offset != b.offset)
}

pub spec fn are_all_rivals(matches: [Match], rules: Rules) -> Bool {
  every i in 0..matches.size {
    every j in 0..i { are_rivals(matches[i], matches[j], rules) }
  }
}

pub spec fn beats_chance(found: Match, chance_level: Int, percentage: Int) -> Bool {
  100 * found.landmarks.size >= percentage * chance_level
}

// Whether the verdict's winner, or the best of its two, stands out.
pub spec fn best_beats_chance(verdict: Verdict, chance_level: Int, percentage: Int) -> Bool {
  match verdict {
    :found(best) | :ambiguous(best, _) => beats_chance(best, chance_level, percentage)
    :not_found => true
  }
}

// Whether the match has the minimum support, and the margin over 0 and over each of its rivals.
pub spec fn deserves_to_win(found: Match, all: [Match], rules: Rules) -> Bool {
  found.landmarks.size >= max(rules.min_support, rules.min_margin) and every other in all {
    not are_rivals(found, other, rules)
      or found.landmarks.size >= other.landmarks.size + rules.min_margin
  }
}

pub spec fn is_strongest(found: Match, all: [Match]) -> Bool {
  all.has(found) and every other in all { found.landmarks.size >= other.landmarks.size }
}

// A winner is named exactly when a match deserves it, and is the strongest. Failing that, the
// verdict is ambiguous if the strongest has the minimum support and a rival, which is then too
// close.
pub spec fn is_fair(verdict: Verdict, all: [Match], rules: Rules) -> Bool {
  match verdict {
    :found(winner) => is_strongest(winner, all) and deserves_to_win(winner, all, rules)
    :ambiguous(best, rival) => is_strongest(best, all)
      and best.landmarks.size >= rules.min_support
      and all.has(rival)
      and are_rivals(best, rival, rules)
      and best.landmarks.size < rival.landmarks.size + rules.min_margin
      and every found in all { not deserves_to_win(found, all, rules) }
    :not_found => every found in all {
      found.landmarks.size < rules.min_support
        or (found.landmarks.size < rules.min_margin
          and every other in all { not are_rivals(found, other, rules) })
    }
  }
}
