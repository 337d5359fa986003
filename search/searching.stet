// Turns a query into events, and finds the places that they vote for.

part of landmarks

// A query is searched with its times measured from its start, so that its clock can't affect what's
// found. The start is only used again to report offsets.
fn events_of(query: [Landmark], positions: [Size]) -> List<Event> {
  proved require timeline.are_in_order(positions, query)
  claim result.size == positions.size and timeline.is_in_time_order(result)
  claim every rank, event in result {
    event.label == query[positions[rank]].label
      and event.time == query[positions[rank]].time - start_of(query, positions)
  }

  claim never panics
  claim terminates

  timeline.measured_from(start_of(query, positions), query, positions)
}

fn start_of(query: [Landmark], positions: [Size]) -> Time {
  proved require timeline.are_in_order(positions, query)
  claim if positions.size > 0 { result == query[positions[0]].time }
  claim never panics

  if positions.first() is some(first) { query[first].time } else { 0 }
}

// Returns the positions of the first landmarks of the query's notes, in time order.
fn note_starts_of(query: [Landmark], tolerance: Tolerance) -> List<Size> {
  claim is_order_of_notes(result, query, tolerance)

  positions = timeline.in_order(query)
  timeline.note_starts(events_of(query, positions), tolerance).map(rank => positions[rank])
}

fn Index.places_of(self, events: [Event], min_support: Size, per_recording: Size?) -> List<Place> {
  proved require timeline.is_in_time_order(events)

  voting.find_places(@table, events, Search {
    fan_out: @settings.query_fan_out,
    min_support,
    per_recording,
  })
}

fn Index.chance_level_of(self, events: [Event]) -> Size {
  proved require timeline.is_query_timeline(events)

  places = @places_of(timeline.backwards(events, @settings.tolerance), 0, 1)
  places.first()?.ranks.size else 0
}

// The places that decide a query's verdict, and its chance level if that had to be measured.
type Evidence { contenders: List<Place>, chance_level: Size? }

// If the strongest place doesn't stand out from chance, there are no contenders at all. Measuring
// chance takes a second search, which is spared if nothing would be found anyway.
fn Index.evidence_of(self, events: [Event], rules: Rules) -> Evidence {
  proved require timeline.is_query_timeline(events)
  claim @can_be_judged(result.contenders, events.size, rules)
  claim every place in result.contenders { place.is_real(@table, events) }

  var contenders = @places_of(events, 0, contenders_per_recording(rules))
  if rules.percentage is some(percentage) and outcome_of(contenders, rules) is not :not_found {
    level = @chance_level_of(events)
    if not verdict.stands_out(contenders[0].ranks.size, level, percentage) { contenders.clear() }
    return Evidence { contenders, chance_level: level }
  }

  Evidence { contenders, chance_level: none }
}

// Only the two strongest matches decide a verdict, so no more are needed from any one recording.
fn contenders_per_recording(rules: Rules) -> Size {
  match rules.rivals {
    :other_places => 2
    :other_recordings => 1
  }
}

fn outcome_of(contenders: [Place], rules: Rules) -> verdict.Outcome {
  claim never panics
  claim terminates

  verdict.outcome_of(contenders.map(place => place.ranks.size), rules)
}
