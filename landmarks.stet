// Finds which recording a short, noisy excerpt came from, and where, from the landmarks of both.

pub module

must not panic
must terminate

// How a query is searched.
part search/reporting
part search/searching

// How a query is divided. split/stages.stet gives the order.
part split/breaks
part split/faint_plays
part split/gap_winners
part split/gaps
part split/jingles
part split/pieces
part split/segments
part split/stages
part split/stretches

// The terms that the claims use.
part proofs/terms/answers
part proofs/terms/notes
part proofs/terms/pieces
part proofs/terms/search

// The claims about several calls, and the lemmas.
part proofs/backwards
part proofs/breaks
part proofs/gaps
part proofs/held_notes
part proofs/order
part proofs/percentage
part proofs/pieces
part proofs/rivals
part proofs/segments
part proofs/shift

import ./core/pair_table { PairTable }
import ./core/splice { Stretch }
import ./core/timeline { Event }
import ./core/verdict
import ./core/voting { Place, Search }

pub type Time = timeline.Time
pub type Tolerance = timeline.Tolerance
pub type Landmark = timeline.Landmark
pub type Match = verdict.Match
pub type Threshold = verdict.Threshold
pub type Percentage = verdict.Percentage
pub type LongestBreak = verdict.LongestBreak
pub type Rivals = verdict.Rivals
pub type Rules = verdict.Rules
pub type Verdict = verdict.Verdict
pub type Segment = verdict.Segment

// How many later landmarks each landmark is paired with.
pub type FanOut = Size where it >= 1

pub data Settings {
  // How early or late a query's landmark may be and still count, in the same unit as its time.
  tolerance: Tolerance = 0,
  // For recordings. More pairs survive more missing landmarks, and take more memory.
  fan_out: FanOut = 4,
  // For queries. It's larger, so that a pair is still made when extra landmarks come between.
  query_fan_out: FanOut = 12,
}

// A library of recordings that can be searched.
pub type Index { pub readonly settings: Settings, names: Set<Text>, table: PairTable }
  claim @names.size == @table.recording_count and @table.tolerance == @settings.tolerance

pub data NameTaken { name: Text }

NameTaken is Shown {
  fn text(self) -> Text { "the index already has a recording named {@name}" }
}

pub fn Index.new(settings: Settings = Settings {}) -> Index {
  claim result.settings == settings and every name: Text { not result.has(name) }

  Index { settings, names: Set(), table: PairTable(settings.tolerance) }
}

// Adds a recording, whose landmarks may be in any order.
pub fn Index.add(edit self, name: Str, landmarks: [Landmark]) fails NameTaken {
  claim fails == (old self).has(name)
  claim if succeeds { @has(name) } else { identical(self, old self) }
  claim if succeeds { is_copy_of(@recording(name), landmarks) }
  claim @settings == old @settings and every other: Text {
    other == name
      or (@has(other) == (old self).has(other) and @recording(other) == (old self).recording(other))
  }

  if @has(name) { fail NameTaken { name } }
  events = timeline.measured_from(0, landmarks, timeline.in_order(landmarks))
  @table.add_recording(events, @settings.fan_out)
  @names.add(name)
}

pub fn Index.has(self, name: Str) -> Bool { @names.has(name) }

// Estimates the support that the query could get by chance. Played backwards, the starts of its
// notes have the same labels and density, and this is the most support that they get, or else 0.
pub fn Index.chance_level(self, query: [Landmark]) -> Size {
  @chance_level_of(events_of(query, timeline.in_order(query)))
}

// Returns every place that at least min_support of the query's landmarks vote for, strongest first,
// and up to per_recording from each recording. The landmarks may be in any order. With a
// percentage, it only returns those that stand out from the query's chance level.
pub fn Index.matches(
  self,
  query: [Landmark],
  min_support: Size,
  per_recording: Size? = none,
  percentage: Percentage? = none,
) -> List<Match> {
  claim every found in result {
    found.landmarks.size >= min_support and @counts_fairly(found, query)
  }

  claim every found in result { are_note_starts(found.landmarks, query, @settings.tolerance) }
  claim verdict.is_strongest_first(result)
  claim if percentage is some(needed) and @chance_level(query) returns level {
    every found in result { verdict.beats_chance(found, level, needed) }
  }

  positions = timeline.in_order(query)
  var listed = @matches_among(query, positions, min_support, per_recording)

  // Stating this before any are taken away keeps its proof short.
  prove every found in listed { are_note_starts(found.landmarks, query, @settings.tolerance) }
  if percentage is some(needed) and not listed.is_empty() {
    level = @chance_level_of(events_of(query, positions))
    listed.retain(found => verdict.stands_out(found.support(), level, needed))
  }

  listed
}

// Says which recording the query came from, and where, if one place is clearly the best.
pub fn Index.locate(self, query: [Landmark], rules: Rules = Rules {}) -> Verdict {
  claim @all_count_fairly(result, query)
  claim if rules.percentage is some(needed) and @chance_level(query) returns level {
    verdict.best_beats_chance(result, level, needed)
  }

  claim if @matches(query, 0) returns all {
    verdict.is_fair(result, all, rules)
      or (result is :not_found and @are_all_chance(all, query, timeline.in_order(query), rules))
  }

  @verdict_on(query, timeline.in_order(query), rules)
}

// Divides a query that was spliced from several sources into segments, in time order. It takes only
// the first landmark of each note. With a longest break, a segment is cut at its winner's breaks.
//
// Each segment has the verdict that `locate` gives its landmarks alone (proofs/segments.stet). What
// no segment takes in is a gap. If `locate` names a winner for a gap, then that winner has a break,
// and cutting leaves nothing of it (proofs/gaps.stet).
pub fn Index.split(self, query: [Landmark], rules: Rules = Rules {}) -> List<Segment> {
  claim every segment in result { @all_count_fairly(segment.verdict, query) }
  claim every segment in result {
    holds_its_winner(segment, query) and segment.verdict is not :not_found
  }

  claim every segment in result {
    if segment.verdict is :found(winner) { winner.landmarks.size >= rules.min_support }
  }

  claim every segment in result { beats_its_chance(segment, rules) }
  claim every segment in result { not has_break(segment.verdict, query, rules) }
  claim every segment in result {
    are_note_starts([segment.first, segment.last], query, @settings.tolerance)
  }

  claim every i in 0..result.size {
    every j in 0..i { query[result[j].last].is_before(query[result[i].first]) }
  }

  @segments_of(query, note_starts_of(query, @settings.tolerance), rules)
}
