// Lets a query's pairs vote for places, each of which is a recording and an offset.

part proofs/shortlist

import ./pair_table { PairTable, Posting, Spacing }
import ./peaks {
  Offset, Vote, find_peaks, is_in_offset_order, is_rising, ranks_are_the_voters, separate,
}
import ./timeline {
  Event, EventTime, has_note_at, has_note_near, is_in_time_order, is_note_start, pairs,
}

// The ranks are those of the query's events that support the place, in order, and each only once.
pub data Place { recording: Size, offset: Offset, ranks: List<Size> }

pub spec fn Place.is_among(self, event_count: Int) -> Bool {
  is_rising(@ranks) and every rank in @ranks { rank < event_count }
}

// Whether each event that supports the place starts a note, as its recording does at that offset.
pub spec fn Place.is_real(self, table: PairTable, events: [Event]) -> Bool {
  @recording < table.recordings.size and every rank in @ranks {
    is_note_start(rank, events, table.tolerance)
      and has_note_near(
        table.recordings[@recording],
        events[rank].label,
        events[rank].time + @offset,
        table.tolerance,
      )
  }
}

pub data Search {
  fan_out: Size,
  min_support: Size,
  // If it's given, only this many of each recording's strongest places are wanted.
  per_recording: Size?,
}

// One end of a query's pair, with the pairs in one recording that may be like it.
type Hit { recording: Size, rank: Size, spacing: Spacing, is_second: Bool, postings: [Posting] }

// Returns the places with enough support, strongest first. Ties are in order of recording, and then
// of offset.
pub fn find_places(table: PairTable, events: [Event], search: Search) -> List<Place> {
  proved require is_in_time_order(events)
  claim if events.is_empty() { result.is_empty() }
  claim every place in result { place.is_among(events.size) and place.is_real(table, events) }

  claim every place in result { place.ranks.size >= search.min_support }
  claim is_strongest_first(result) and are_distinct(result)
  claim if search.per_recording == 1 { result.all_distinct(place => place.recording) }
  claim find_hits(table, events, search.fan_out) returns _
  claim are_gathered(
    result,
    table,
    events,
    find_hits(table, events, search.fan_out).chunks_by(hit => hit.recording),
    search,
  )

  hits = find_hits(table, events, search.fan_out)

  // A repetitive signal casts a great many votes, so only one recording's are held at a time.
  var places = List<Place>(), ballots = List.filled(events.size, 0)
  groups = hits.chunks_by(hit => hit.recording)
  proof recordings_rise(hits)
  for at, recording_hits in groups {
    invariant if search.per_recording == 1 { places.all_distinct(place => place.recording) }
    invariant are_distinct(places) and are_gathered(places, table, events, groups[..at], search)
    invariant every place in places {
      at == groups.size or place.recording < groups[at][0].recording
    }

    invariant ballots == List.filled(events.size, 0)
    invariant every place in places { place.is_among(events.size) and place.is_real(table, events) }

    places.append(places_in(table, events, recording_hits, search, edit ballots))
  }

  places.sort_by_int(place => -place.ranks.size)
  places
}

// Returns the places in one recording, given its hits, strongest first.
fn places_in(
  table: PairTable,
  events: [Event],
  hits: [Hit],
  search: Search,
  edit ballots: [Int],
) -> List<Place> {
  proved require are_one_recordings(hits, table, events), ballots == List.filled(events.size, 0)
  claim ballots == old ballots
  claim is_strongest_first(result) and are_distinct(result)
  claim every place in result {
    place.recording == hits[0].recording and place.ranks.size >= search.min_support
  }

  claim if search.per_recording is some(limit) { result.size <= limit }
  claim every place in result { place.is_among(events.size) and place.is_real(table, events) }

  votes = cast_votes(table, events, hits)
  peaks = find_peaks(votes, table.tolerance, search.min_support, edit ballots)

  var best = separate(peaks, table.tolerance)
  best.sort_by_int(peak => -peak.support)
  prove every peak in best {
    if peak.ranks() returns ranks { ranks.size == peak.support }
  } by {
    ranks_are_the_voters(peak, events.size)
  }

  if search.per_recording is some(limit) { best.truncate(limit) }
  best.map(peak => Place { recording: hits[0].recording, offset: peak.offset, ranks: peak.ranks() })
}

// Returns the hits in order of recording.
fn find_hits(table: PairTable, events: [Event], fan_out: Size) -> List<Hit> {
  proved require is_in_time_order(events)
  claim every hit in result { hit.is_real(table, events) }
  claim result.sorted((a, b) => a.recording < b.recording)

  var hits = List<Hit>()
  for pair in pairs(events, fan_out, table.tolerance) {
    invariant every hit in hits { hit.is_real(table, events) }

    spacing = events[pair.second].time - events[pair.first].time
    for list in table.lookup(events[pair.first], events[pair.second]) {
      for postings in list.chunks_by(posting => posting.recording) {
        recording = postings[0].recording
        hits.push(Hit { recording, rank: pair.first, spacing, is_second: false, postings })
        hits.push(Hit { recording, rank: pair.second, spacing, is_second: true, postings })
      }
    }
  }

  hits.sort_by_int(hit => hit.recording)
  hits
}

// Each end of a matching pair votes for its time in the recording less its time in the query. An
// event gets one vote for an offset, however many pairs it's in. Returns them in order of offset.
fn cast_votes(table: PairTable, events: [Event], hits: [Hit]) -> List<Vote> {
  proved require are_one_recordings(hits, table, events)
  claim is_in_offset_order(result)
  claim every vote in result {
    is_real_vote(vote, table.recordings[hits[0].recording], events, table.tolerance)
  }

  var by_rank = copy hits
  by_rank.sort_by_int(hit => hit.rank)

  var votes = List<Vote>(), times = List<EventTime>()
  spec recording = table.recordings[hits[0].recording]
  for event_hits in by_rank.chunks_by(hit => hit.rank) {
    invariant every vote in votes { is_real_vote(vote, recording, events, table.tolerance) }

    rank = event_hits[0].rank
    prove every hit in event_hits {
      hit.rank == rank and hit.recording == hits[0].recording and hit.is_real(table, events)
    }

    times.clear()
    for hit in event_hits {
      invariant every time in times {
        has_note_at(recording, events[rank].label, time, table.tolerance)
      }

      for posting in hit.postings {
        if not table.spacings_agree(posting.spacing, hit.spacing) { continue }
        times.push(if hit.is_second { posting.time + posting.spacing } else { posting.time })
      }
    }

    times.sort_by_int(time => time)
    times.dedup()
    for time in times { votes.push(Vote { offset: time - events[rank].time, rank }) }
  }

  votes.sort_by_int(vote => vote.offset)
  votes
}

// Whether the hit's event starts a note, as its recording does at that end of each of its postings.
spec fn Hit.is_real(self, table: PairTable, events: [Event]) -> Bool {
  @recording < table.recordings.size
    and is_note_start(@rank, events, table.tolerance)
    and every posting in @postings {
      time = if @is_second { posting.time + posting.spacing } else { posting.time }
      has_note_at(table.recordings[@recording], events[@rank].label, time, table.tolerance)
    }
}

spec fn are_one_recordings(hits: [Hit], table: PairTable, events: [Event]) -> Bool {
  hits.size > 0 and every hit in hits {
    hit.recording == hits[0].recording and hit.is_real(table, events)
  }
}

spec fn is_real_vote(vote: Vote, recording: [Event], events: [Event], tolerance: Int) -> Bool {
  is_note_start(vote.rank, events, tolerance)
    and has_note_at(
      recording,
      events[vote.rank].label,
      events[vote.rank].time + vote.offset,
      tolerance,
    )
}

pub spec fn is_strongest_first(places: [Place]) -> Bool {
  every i in 0..places.size {
    every j in 0..i { places[j].ranks.size >= places[i].ranks.size }
  }
}

pub spec fn are_distinct(places: [Place]) -> Bool {
  places.all_distinct(place => (place.recording, place.offset))
}

proof fn recordings_rise(hits: [Hit]) {
  require hits.sorted((a, b) => a.recording < b.recording)

  spec groups = hits.chunks_by(hit => hit.recording)
  claim every i in 0..groups.size {
    every j in 0..i { groups[j][0].recording < groups[i][0].recording }
  }
}
