// A query's chance level is that of the starts of its notes, played backwards.

part of landmarks

spec fn mirrors(a: Landmark, b: Landmark) -> Bool { a.label == b.label and a.time == -b.time }

// Whether `mirror` lists the starts of the query's notes with their times negated, and no others.
spec fn is_mirror(mirror: [Landmark], query: [Landmark], tolerance: Int) -> Bool {
  (every image in mirror {
    any start in query {
      starts_a_note(start, query, tolerance) and mirrors(image, start)
    }
  })
    and every start in query {
      not starts_a_note(start, query, tolerance) or any image in mirror { mirrors(image, start) }
    }
}

pub proof fn chance_is_the_strongest_match_backwards(
  index: Index,
  query: [Landmark],
  mirror: [Landmark],
) {
  require is_mirror(mirror, query, index.settings.tolerance)
  claim if index.chance_level(query) returns level {
    if index.matches(mirror, 0) returns all {
      level == if all.is_empty() { 0 } else { all[0].landmarks.size }
    }
  }

  if index.chance_level(query) returns _ {
    if index.matches(mirror, 0) returns _ {
      (positions, others) = (timeline.in_order(query), timeline.in_order(mirror))
      backwards_is_the_mirror(query, positions, mirror, others, index.settings.tolerance)
      events = events_of(mirror, others)
      search = Search { fan_out: index.settings.query_fan_out, min_support: 0, per_recording: none }
      voting.a_limit_leaves_a_shortlist(index.table, events, search, 1)
      (few, places) = (index.places_of(events, 0, 1), index.places_of(events, 0, none))
      a_shortlist_has_the_strongest(few, places)
    }
  }
}

proof fn a_shortlist_has_the_strongest(few: [Place], all: [Place]) {
  require voting.is_shortlist(few, all, 1)
  require voting.is_strongest_first(few), voting.is_strongest_first(all)
  claim few.is_empty() == all.is_empty()
  claim few.is_empty() or few[0].ranks.size == all[0].ranks.size
}

// Whether `held` is the query with more landmarks, each of which continues a note, and none of
// which runs into the start of another.
spec fn is_held_longer(held: [Landmark], query: [Landmark], tolerance: Int) -> Bool {
  (every landmark in query { held.has(landmark) }) and every extra in held {
    query.has(extra)
      or ((any earlier in held { extra.continues(earlier, tolerance) }) and every next in query {
        not (starts_a_note(next, query, tolerance) and next.continues(extra, tolerance))
      })
  }
}

pub proof fn chance_ignores_how_long_notes_are_held(
  index: Index,
  query: [Landmark],
  held: [Landmark],
) {
  require is_held_longer(held, query, index.settings.tolerance)
  claim if index.chance_level(query) returns a {
    if index.chance_level(held) returns b { a == b }
  }

  tolerance = index.settings.tolerance
  prove every landmark in held {
    starts_a_note(landmark, held, tolerance) == starts_a_note(landmark, query, tolerance)
  }

  (positions, others) = (timeline.in_order(query), timeline.in_order(held))
  if timeline.backwards(events_of(query, positions), tolerance) returns a {
    if timeline.backwards(events_of(held, others), tolerance) returns b {
      notes_are_played_backwards(query, positions, tolerance)
      notes_are_played_backwards(held, others, tolerance)
      end = last_start_of(query, positions, tolerance)
      other_end = last_start_of(held, others, tolerance)
      prove plays_backwards(b, query, other_end, tolerance)
      there_is_one_way_backwards(a, end, b, other_end, query, tolerance)
    }
  }
}

// Whether the events are the starts of the query's notes, with time running back from 0 at `end`.
spec fn plays_backwards(events: [Event], query: [Landmark], end: Int, tolerance: Int) -> Bool {
  timeline.is_strictly_in_order(events)
    and (events.is_empty() or events[0].time == 0)
    and (every event in events {
      any start in query {
        starts_a_note(start, query, tolerance)
          and event.label == start.label
          and event.time == end - start.time
      }
    })
    and every start in query {
      not starts_a_note(start, query, tolerance)
        or timeline.has_event(events, start.label, end - start.time)
    }
}

spec fn last_start_of(query: [Landmark], positions: [Size], tolerance: Tolerance) -> Int {
  if not timeline.are_in_order(positions, query) { return 0 }
  start_of(query, positions) + timeline.last_start(events_of(query, positions), tolerance)
}

proof fn notes_are_played_backwards(query: [Landmark], positions: [Size], tolerance: Tolerance) {
  require timeline.is_order_of(positions, query)
  claim if timeline.backwards(events_of(query, positions), tolerance) returns back {
    plays_backwards(back, query, last_start_of(query, positions, tolerance), tolerance)
  }

  events = events_of(query, positions)
  prove every rank, event in events {
    event.starts_note(events, tolerance) == starts_a_note(query[positions[rank]], query, tolerance)
  }
}

proof fn backwards_is_the_mirror(
  query: [Landmark],
  positions: [Size],
  mirror: [Landmark],
  others: [Size],
  tolerance: Tolerance,
) {
  require timeline.is_order_of(positions, query), timeline.is_order_of(others, mirror)
  require is_mirror(mirror, query, tolerance)
  claim if timeline.backwards(events_of(query, positions), tolerance) returns back {
    back == events_of(mirror, others)
  }

  if timeline.backwards(events_of(query, positions), tolerance) returns back {
    notes_are_played_backwards(query, positions, tolerance)
    (events, end) = (events_of(mirror, others), -start_of(mirror, others))
    prove every image in mirror { timeline.has_event(events, image.label, end + image.time) }
    there_is_one_way_backwards(
      back,
      last_start_of(query, positions, tolerance),
      events,
      end,
      query,
      tolerance,
    )
  }
}

proof fn there_is_one_way_backwards(
  a: [Event],
  a_end: Int,
  b: [Event],
  b_end: Int,
  query: [Landmark],
  tolerance: Int,
) {
  require plays_backwards(a, query, a_end, tolerance), plays_backwards(b, query, b_end, tolerance)
  claim a == b

  // Both have the same events, and both are in order.
  if not a.is_empty() { same_members_sorted(a, b, (x, y) => x.is_before(y)) }
}
