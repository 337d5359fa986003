// Terms for what the public calls claim of their answers.

part of landmarks

// The landmarks that were added under this name.
spec fn Index.recording(self, name: Str) -> [Event] {
  if @names.position(name) is some(number) { @table.recordings[number] } else { [] }
}

spec fn is_copy_of(events: [Event], landmarks: [Landmark]) -> Bool {
  (every landmark in landmarks { timeline.has_event(events, landmark.label, landmark.time) })
    and every event in events {
      any landmark in landmarks {
        landmark.time == event.time and landmark.label == event.label
      }
    }
}

// Whether the match counts no landmark twice, of the query or of its recording, and only counts one
// where the recording starts such a note.
spec fn Index.counts_fairly(self, found: Match, query: [Landmark]) -> Bool {
  timeline.are_in_order(found.landmarks, query)
    and are_apart(found.landmarks, query, @settings.tolerance)
    and every position in found.landmarks {
      heard = query[position]
      timeline.has_note_near(
        @recording(found.recording),
        heard.label,
        heard.time + found.offset,
        @settings.tolerance,
      )
    }
}

// Whether no one landmark could be within the tolerance of two of those at these positions.
spec fn are_apart(positions: [Size], query: [Landmark], tolerance: Int) -> Bool {
  (every position in positions { position < query.size }) and every i in 0..positions.size {
    every j in 0..i {
      query[positions[i]].label != query[positions[j]].label
        or (query[positions[i]].time - query[positions[j]].time).abs() > 2 * tolerance
    }
  }
}

spec fn Index.all_count_fairly(self, decided: Verdict, query: [Landmark]) -> Bool {
  match decided {
    :found(winner) => @counts_fairly(winner, query)
    :ambiguous(best, rival) => @counts_fairly(best, query) and @counts_fairly(rival, query)
    :not_found => true
  }
}

// Whether there's a percentage, and none of these matches stands out by it from the query's chance.
spec fn Index.are_all_chance(
  self,
  all: [Match],
  query: [Landmark],
  positions: [Size],
  rules: Rules,
) -> Bool {
  timeline.are_in_order(positions, query)
    and rules.percentage is some(needed)
    and if @chance_level_of(events_of(query, positions)) returns level {
      every found in all { not verdict.beats_chance(found, level, needed) }
    }
}

// Whether all of the winner's landmarks lie between the segment's first and last.
spec fn holds_its_winner(segment: Segment, query: [Landmark]) -> Bool {
  segment.first < query.size
    and segment.last < query.size
    and if segment.verdict is :found(winner) {
      every position in winner.landmarks {
        position < query.size
          and not query[position].is_before(query[segment.first])
          and not query[segment.last].is_before(query[position])
      }
    } else {
      true
    }
}

// Whether the segment gives a chance level just when there's a percentage, and stands out from it.
spec fn beats_its_chance(segment: Segment, rules: Rules) -> Bool {
  needed = rules.percentage else return segment.chance_level is none
  segment.chance_level is some(level) and verdict.best_beats_chance(segment.verdict, level, needed)
}

// The query's times of the landmarks that the winner counts. Without a winner, there are none.
spec fn winners_times(decided: Verdict, query: [Landmark]) -> [Int] {
  :found(winner) = decided else return []
  winner.landmarks.map(position => query.get(position)?.time else 0)
}

spec fn has_break(decided: Verdict, query: [Landmark], rules: Rules) -> Bool {
  rules.longest_break is some(longest) and splice.has_break(winners_times(decided, query), longest)
}
