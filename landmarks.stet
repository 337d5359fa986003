// Finds which recording a short, noisy excerpt came from, and where, from the landmarks of both.

pub module

must not panic
must terminate

// How a query is searched.
part search/reporting
part search/searching

// How a query is divided. split/stages.stet gives the order.
part split/breaks
part split/faint_plays
part split/gap_winners
part split/pieces
part split/segments
part split/stages
part split/stretches

part proofs/backwards
part proofs/breaks
part proofs/gaps
part proofs/held_notes
part proofs/order
part proofs/percentage
part proofs/pieces
part proofs/rivals
part proofs/segments
part proofs/shift

import ./core/pair_table { PairTable }
import ./core/splice { Stretch }
import ./core/timeline { Event }
import ./core/verdict
import ./core/voting { Place, Search }

pub type Time = timeline.Time
pub type Tolerance = timeline.Tolerance
pub type Landmark = timeline.Landmark
pub type Match = verdict.Match
pub type Threshold = verdict.Threshold
pub type Percentage = verdict.Percentage
pub type LongestBreak = verdict.LongestBreak
pub type Rivals = verdict.Rivals
pub type Rules = verdict.Rules
pub type Verdict = verdict.Verdict
pub type Segment = verdict.Segment

// How many later landmarks each landmark is paired with.
pub type FanOut = Size where it >= 1

pub data Settings {
  // How early or late a query's landmark may be and still count, in the same unit as its time.
  tolerance: Tolerance = 0,
  // For recordings. More pairs survive more missing landmarks, and take more memory.
  fan_out: FanOut = 4,
  // For queries. It's larger, so that a pair is still made when extra landmarks come between.
  query_fan_out: FanOut = 12,
}

// A library of recordings that can be searched.
pub type Index { pub readonly settings: Settings, names: Set<Text>, table: PairTable }
  claim @names.size == @table.recording_count and @table.tolerance == @settings.tolerance

pub data NameTaken { name: Text }

NameTaken is Shown {
  fn text(self) -> Text { "the index already has a recording named {@name}" }
}

pub fn Index.new(settings: Settings = Settings {}) -> Index {
  claim result.settings == settings and every name: Text { not result.has(name) }

  Index { settings, names: Set(), table: PairTable(settings.tolerance) }
}

// Adds a recording, whose landmarks may be in any order.
pub fn Index.add(edit self, name: Str, landmarks: [Landmark]) fails NameTaken {
  claim fails == (old self).has(name)
  claim if succeeds { @has(name) } else { identical(self, old self) }
  claim if succeeds { is_copy_of(@recording(name), landmarks) }
  claim @settings == old @settings and every other: Text {
    other == name
      or (@has(other) == (old self).has(other) and @recording(other) == (old self).recording(other))
  }

  if @has(name) { fail NameTaken { name } }
  events = timeline.measured_from(0, landmarks, timeline.in_order(landmarks))
  @table.add_recording(events, @settings.fan_out)
  @names.add(name)
}

pub fn Index.has(self, name: Str) -> Bool { @names.has(name) }

// Estimates the support that the query could get by chance. Played backwards, the starts of its
// notes have the same labels and density, and this is the most support that they get, or else 0.
pub fn Index.chance_level(self, query: [Landmark]) -> Size {
  @chance_level_of(events_of(query, timeline.in_order(query)))
}

// Returns every place that at least min_support of the query's landmarks vote for, strongest first,
// and up to per_recording from each recording. The landmarks may be in any order. With a
// percentage, it only returns those that stand out from the query's chance level.
pub fn Index.matches(
  self,
  query: [Landmark],
  min_support: Size,
  per_recording: Size? = none,
  percentage: Percentage? = none,
) -> List<Match> {
  claim every found in result {
    found.landmarks.size >= min_support and @counts_fairly(found, query)
  }

  claim every found in result { are_note_starts(found.landmarks, query, @settings.tolerance) }
  claim verdict.is_strongest_first(result)
  claim if percentage is some(needed) and @chance_level(query) returns level {
    every found in result { verdict.beats_chance(found, level, needed) }
  }

  positions = timeline.in_order(query)
  var listed = @matches_among(query, positions, min_support, per_recording)

  // Stating this before any are taken away keeps its proof short.
  prove every found in listed { are_note_starts(found.landmarks, query, @settings.tolerance) }
  if percentage is some(needed) and not listed.is_empty() {
    level = @chance_level_of(events_of(query, positions))
    listed.retain(found => verdict.stands_out(found.support(), level, needed))
  }

  listed
}

// Says which recording the query came from, and where, if one place is clearly the best.
pub fn Index.locate(self, query: [Landmark], rules: Rules = Rules {}) -> Verdict {
  claim @all_count_fairly(result, query)
  claim if rules.percentage is some(needed) and @chance_level(query) returns level {
    verdict.best_beats_chance(result, level, needed)
  }

  claim if @matches(query, 0) returns all {
    verdict.is_fair(result, all, rules)
      or (result is :not_found and @are_all_chance(all, query, timeline.in_order(query), rules))
  }

  @verdict_on(query, timeline.in_order(query), rules)
}

// Divides a query that was spliced from several sources into segments, in time order. It takes only
// the first landmark of each note. With a longest break, a segment is cut at its winner's breaks.
//
// Each segment has the verdict that `locate` gives its landmarks alone (proofs/segments.stet). What
// no segment takes in is a gap. If `locate` names a winner for a gap, then that winner has a break,
// and cutting leaves nothing of it (proofs/gaps.stet).
pub fn Index.split(self, query: [Landmark], rules: Rules = Rules {}) -> List<Segment> {
  claim every segment in result { @all_count_fairly(segment.verdict, query) }
  claim every segment in result {
    holds_its_winner(segment, query) and segment.verdict is not :not_found
  }

  claim every segment in result {
    if segment.verdict is :found(winner) { winner.landmarks.size >= rules.min_support }
  }

  claim every segment in result { beats_its_chance(segment, rules) }
  claim every segment in result { not has_break(segment.verdict, query, rules) }
  claim every segment in result {
    are_note_starts([segment.first, segment.last], query, @settings.tolerance)
  }

  claim every i in 0..result.size {
    every j in 0..i { query[result[j].last].is_before(query[result[i].first]) }
  }

  @segments_of(query, note_starts_of(query, @settings.tolerance), rules)
}

// Whether the matches are these places, put in the caller's terms.
spec fn Index.reports(
  self,
  matches: [Match],
  places: [Place],
  positions: [Size],
  origin: Int,
) -> Bool {
  matches.size == places.size
    and every at, place in places { @reports_place(matches[at], place, positions, origin) }
}

spec fn Index.reports_place(
  self,
  found: Match,
  place: Place,
  positions: [Size],
  origin: Int,
) -> Bool {
  place.recording < @names.size
    and place.is_among(positions.size)
    and found.recording == @names.key_at(place.recording)
    and found.offset == place.offset - origin
    and found.landmarks.size == place.ranks.size
    and every nth, rank in place.ranks { found.landmarks[nth] == positions[rank] }
}

// The landmarks that were added under this name.
spec fn Index.recording(self, name: Str) -> [Event] {
  if @names.position(name) is some(number) { @table.recordings[number] } else { [] }
}

spec fn is_copy_of(events: [Event], landmarks: [Landmark]) -> Bool {
  (every landmark in landmarks { timeline.has_event(events, landmark.label, landmark.time) })
    and every event in events {
      any landmark in landmarks {
        landmark.time == event.time and landmark.label == event.label
      }
    }
}

// Whether the match counts no landmark twice, of the query or of its recording, and only counts one
// where the recording starts such a note.
spec fn Index.counts_fairly(self, found: Match, query: [Landmark]) -> Bool {
  timeline.are_in_order(found.landmarks, query)
    and are_apart(found.landmarks, query, @settings.tolerance)
    and every position in found.landmarks {
      heard = query[position]
      timeline.has_note_near(
        @recording(found.recording),
        heard.label,
        heard.time + found.offset,
        @settings.tolerance,
      )
    }
}

// Whether no one landmark could be within the tolerance of two of those at these positions.
spec fn are_apart(positions: [Size], query: [Landmark], tolerance: Int) -> Bool {
  (every position in positions { position < query.size }) and every i in 0..positions.size {
    every j in 0..i {
      query[positions[i]].label != query[positions[j]].label
        or (query[positions[i]].time - query[positions[j]].time).abs() > 2 * tolerance
    }
  }
}

// Whether none of the landmarks at these positions continues another of the query's.
spec fn are_note_starts(positions: [Size], query: [Landmark], tolerance: Int) -> Bool {
  every position in positions {
    position < query.size
      and every earlier in query { not query[position].continues(earlier, tolerance) }
  }
}

spec fn Index.all_count_fairly(self, decided: Verdict, query: [Landmark]) -> Bool {
  match decided {
    :found(winner) => @counts_fairly(winner, query)
    :ambiguous(best, rival) => @counts_fairly(best, query) and @counts_fairly(rival, query)
    :not_found => true
  }
}

// Whether all of the winner's landmarks lie between the segment's first and last.
spec fn holds_its_winner(segment: Segment, query: [Landmark]) -> Bool {
  segment.first < query.size
    and segment.last < query.size
    and if segment.verdict is :found(winner) {
      every position in winner.landmarks {
        position < query.size
          and not query[position].is_before(query[segment.first])
          and not query[segment.last].is_before(query[position])
      }
    } else {
      true
    }
}

// Whether there's a percentage, and none of these matches stands out by it from the query's chance.
spec fn Index.are_all_chance(
  self,
  all: [Match],
  query: [Landmark],
  positions: [Size],
  rules: Rules,
) -> Bool {
  timeline.are_in_order(positions, query)
    and rules.percentage is some(needed)
    and if @chance_level_of(events_of(query, positions)) returns level {
      every found in all { not verdict.beats_chance(found, level, needed) }
    }
}

// Whether the segment gives a chance level just when there's a percentage, and stands out from it.
spec fn beats_its_chance(segment: Segment, rules: Rules) -> Bool {
  needed = rules.percentage else return segment.chance_level is none
  segment.chance_level is some(level) and verdict.best_beats_chance(segment.verdict, level, needed)
}
