// What's left when a search keeps only one or two places from each recording.

part of voting

// The same as places_in, with scratch space of its own, so that a claim can call it.
fn places_alone(table: PairTable, events: [Event], hits: [Hit], search: Search) -> List<Place> {
  proved require are_one_recordings(hits, table, events)

  var ballots = List.filled(events.size, 0)
  places_in(table, events, hits, search, edit ballots)
}

// Whether the places are those of these groups of hits, and no others.
spec fn are_gathered(
  places: [Place],
  table: PairTable,
  events: [Event],
  groups: [List<Hit>],
  search: Search,
) -> Bool {
  (every hits in groups {
    are_one_recordings(hits, table, events)
      and places_alone(table, events, hits, search) returns _
      and every place in places_alone(table, events, hits, search) { places.has(place) }
  })
    and every place in places {
      any hits in groups { places_alone(table, events, hits, search).has(place) }
    }
}

// Whether `few` has the strongest of each recording's places, and with a limit of 2, the next too.
pub spec fn is_shortlist(few: [Place], all: [Place], limit: Int) -> Bool {
  (every kept in few { all.has(kept) }) and every place in all { is_stood_for(place, few, limit) }
}

pub spec fn is_stood_for(place: Place, few: [Place], limit: Int) -> Bool {
  few.has(place) or any kept in few {
    stands_for(kept, place)
      and (limit == 1 or any next in few { next.offset != kept.offset and stands_for(next, place) })
  }
}

pub spec fn stands_for(kept: Place, place: Place) -> Bool {
  kept.recording == place.recording and kept.ranks.size >= place.ranks.size
}

pub proof fn a_limit_leaves_a_shortlist(
  table: PairTable,
  events: [Event],
  search: Search,
  limit: Size,
) {
  require is_in_time_order(events), search.per_recording is none, limit >= 1

  spec limited = Search { ..search, per_recording: limit }
  claim if find_places(table, events, search) returns all {
    if find_places(table, events, limited) returns few { is_shortlist(few, all, limit) }
  }

  if find_places(table, events, search) returns all {
    if find_places(table, events, limited) returns few {
      groups = find_hits(table, events, search.fan_out).chunks_by(hit => hit.recording)
      recordings_rise(find_hits(table, events, search.fan_out))
      prove every place in all { is_stood_for(place, few, limit) } by {
        if groups.first_where(hits => hits[0].recording == place.recording) is some(hits) {
          a_limit_keeps_the_head(table, events, hits, search, limit)
          head = places_alone(table, events, hits, limited)
          prove places_alone(table, events, hits, search).has(place)
          prove few.has(head[0]) and stands_for(head[0], place)
          prove limit == 1
            or place == head[0]
            or (few.has(head[1])
              and stands_for(head[1], place)
              and head[1].offset != head[0].offset)
        }
      }

      prove every hits in groups {
        is_head_of(
          places_alone(table, events, hits, limited),
          places_alone(table, events, hits, search),
          limit,
        )
      } by {
        a_limit_keeps_the_head(table, events, hits, search, limit)
      }
    }
  }
}

spec fn is_head_of(few: [Place], all: [Place], limit: Int) -> Bool {
  few.size == min(limit, all.size) and every at in 0..few.size { few[at] == all[at] }
}

proof fn a_limit_keeps_the_head(
  table: PairTable,
  events: [Event],
  hits: [Hit],
  search: Search,
  limit: Size,
) {
  require are_one_recordings(hits, table, events), search.per_recording is none
  claim if places_alone(table, events, hits, search) returns all {
    if places_alone(table, events, hits, Search { ..search, per_recording: limit }) returns few {
      is_head_of(few, all, limit)
    }
  }
}
