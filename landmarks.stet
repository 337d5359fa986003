// Finds which recording a short, noisy excerpt came from, and where, from the landmarks of both.

pub module

part proofs/shift

import ./core/pair_table { PairTable }
import ./core/splice
import ./core/timeline { Event }
import ./core/verdict
import ./core/voting { Place, Search }

pub type Time = timeline.Time
pub type Tolerance = timeline.Tolerance
pub type Landmark = timeline.Landmark
pub type Match = verdict.Match
pub type Threshold = verdict.Threshold
pub type Rivals = verdict.Rivals
pub type Rules = verdict.Rules
pub type Verdict = verdict.Verdict
pub type Segment = verdict.Segment

// How many later landmarks each landmark is paired with.
pub type FanOut = Size where it >= 1

pub data Settings {
  // How early or late a query's landmark may be and still count, in the same unit as its time.
  tolerance: Tolerance = 0,
  // For recordings. More pairs survive more missing landmarks, and take more memory.
  fan_out: FanOut = 4,
  // For queries. It's larger, so that a pair is still made when extra landmarks come between.
  query_fan_out: FanOut = 12,
}

// A library of recordings that can be searched.
pub type Index { pub readonly settings: Settings, names: Set<Text>, table: PairTable }

pub data NameTaken { name: Text }

NameTaken is Shown {
  fn text(self) -> Text { "the index already has a recording named {@name}" }
}

pub fn Index.new(settings: Settings = Settings {}) -> Index {
  Index { settings, names: Set(), table: PairTable(settings.tolerance) }
}

// Adds a recording, whose landmarks may be in any order.
pub fn Index.add(edit self, name: Str, landmarks: [Landmark]) fails NameTaken {
  claim fails == (old self).has(name)
  claim if succeeds { @has(name) } else { identical(self, old self) }

  if @has(name) { fail NameTaken { name } }
  @table.add_recording(timeline.timeline(landmarks, 0), @settings.fan_out)
  @names.add(name)
}

pub fn Index.has(self, name: Str) -> Bool { @names.has(name) }

// Returns every place that at least min_support of the query's landmarks vote for, strongest first,
// and up to per_recording from each recording. The landmarks may be in any order.
pub fn Index.matches(
  self,
  query: [Landmark],
  min_support: Size,
  per_recording: Size? = none,
) -> List<Match> {
  claim every found in result { timeline.are_in_order(found.landmarks, query) }
  claim verdict.is_strongest_first(result)

  origin = start_of(query)
  @matches_of(timeline.timeline(query, origin), origin, min_support, per_recording)
}

// Says which recording the query came from, and where, if one place is clearly the best.
pub fn Index.locate(self, query: [Landmark], rules: Rules = Rules {}) -> Verdict {
  claim counts_each_once(result, query)
  claim verdict.is_fair(result, @matches(query, 0, contenders_per_recording(rules)), rules)

  origin = start_of(query)
  @verdict_on(timeline.timeline(query, origin), origin, rules)
}

// Divides a query that was spliced from several sources into segments, in time order. What no
// recording explains is left out, unless it's inside a segment.
pub fn Index.split(self, query: [Landmark], rules: Rules = Rules {}) -> List<Segment> {
  claim every segment in result { counts_each_once(segment.verdict, query) }
  claim every segment in result { holds_its_winner(segment, query) }
  claim every segment in result {
    if segment.verdict is :found(winner) { winner.landmarks.size >= rules.min_support }
  }

  claim every i in 0..result.size {
    every j in 0..i { query[result[j].last].is_before(query[result[i].first]) }
  }

  origin = start_of(query)
  without_unknown(@segments_of(timeline.timeline(query, origin), origin, rules))
}

// A stretch can lose its support when it's judged alone, if its pairs reached outside it.
fn without_unknown(segments: [Segment]) -> List<Segment> {
  segments.filter(segment => segment.verdict is not :not_found)
}

fn Index.segments_of(self, events: [Event], origin: Time, rules: Rules) -> List<Segment> {
  claim every query: List<Landmark> {
    if timeline.is_timeline_of(events, query) {
      every segment in result {
        counts_each_once(segment.verdict, query) and holds_its_winner(segment, query)
      }
    }
  }

  stretches =
    splice.divide(@places_of(events, rules.min_support, none), events.size, rules.min_support)
  stretches.map(stretch => @segment_of(events[stretch.start..stretch.end], origin, rules))
}

fn Index.segment_of(self, part: [Event], origin: Time, rules: Rules) -> Segment {
  require not part.is_empty()
  claim every query: List<Landmark> {
    if timeline.is_timeline_of(part, query) {
      counts_each_once(result.verdict, query) and holds_its_winner(result, query)
    }
  }

  claim verdict.is_fair(
    result.verdict,
    @matches_of(part, origin, 0, contenders_per_recording(rules)),
    rules,
  )

  Segment {
    first: part[0].position,
    last: part[part.size - 1].position,
    verdict: @verdict_on(part, origin, rules),
  }
}

fn Index.verdict_on(self, events: [Event], origin: Time, rules: Rules) -> Verdict {
  verdict.judge(@matches_of(events, origin, 0, contenders_per_recording(rules)), rules)
}

fn Index.matches_of(
  self,
  events: [Event],
  origin: Time,
  min_support: Size,
  per_recording: Size?,
) -> List<Match> {
  claim verdict.is_strongest_first(result)

  @places_of(events, min_support, per_recording).map(place => @match_at(place, events, origin))
}

fn Index.places_of(self, events: [Event], min_support: Size, per_recording: Size?) -> List<Place> {
  voting.find_places(@table, events, Search {
    fan_out: @settings.query_fan_out,
    min_support,
    per_recording,
  })
}

// Only the two strongest matches decide a verdict, so no more are needed from any one recording.
fn contenders_per_recording(rules: Rules) -> Size {
  match rules.rivals {
    :other_places => 2
    :other_recordings => 1
  }
}

// A query is searched with its times measured from its start, so that its clock can't affect what's
// found. The start is only used again to report offsets.
fn start_of(query: [Landmark]) -> Time {
  claim every landmark in query { result <= landmark.time }
  claim query.is_empty() or any landmark in query { result == landmark.time }

  query.min_by(landmark => landmark.time)?.time else 0
}

fn Index.match_at(self, place: Place, events: [Event], origin: Time) -> Match {
  Match {
    recording: @names.key_at(place.recording),
    offset: place.offset - origin,
    landmarks: place.ranks.map(rank => events[rank].position),
  }
}

spec fn counts_each_once(decided: Verdict, query: [Landmark]) -> Bool {
  match decided {
    :found(winner) => timeline.are_in_order(winner.landmarks, query)
    :ambiguous(best, rival) =>
      timeline.are_in_order(best.landmarks, query) and timeline.are_in_order(rival.landmarks, query)
    :not_found => true
  }
}

// Whether all of the winner's landmarks lie between the segment's first and last.
spec fn holds_its_winner(segment: Segment, query: [Landmark]) -> Bool {
  segment.first < query.size
    and segment.last < query.size
    and if segment.verdict is :found(winner) {
      every position in winner.landmarks {
        position < query.size
          and not query[position].is_before(query[segment.first])
          and not query[segment.last].is_before(query[position])
      }
    } else {
      true
    }
}
