// Lets a query's pairs vote for places, each of which is a recording and an offset.

import ./pair_table { PairTable, Posting }
import ./timeline { Event, pairs }

// The ranks are those of the query's events that support the place, in order, and each only once.
pub data Place { recording: Size, offset: Int, ranks: List<Size> }

pub data Search {
  fan_out: Size,
  min_support: Size,
  // If it's given, only this many of each recording's strongest places are wanted.
  per_recording: Size?,
}

// One end of a query's pair, with the pairs in one recording that are like it. An end's time in the
// recording, less its time in the query, is the offset that it votes for.
type Hit { recording: Size, rank: Size, pair_time: Int, postings: [Posting] }

type Vote { offset: Int, rank: Size }

// Returns the places with enough support, strongest first. Ties are in order of recording, and then
// of offset.
pub fn find_places(table: PairTable, events: [Event], search: Search) -> List<Place> {
  hits = find_hits(table, events, search)

  // A repetitive signal casts a great many votes, so only one recording's are held at a time.
  var places = List<Place>()
  for recording_hits in hits.chunks_by(hit => hit.recording) {
    votes = cast_votes(recording_hits)
    places.append(tally(recording_hits[0].recording, votes, search))
  }

  places.sort_by_int(place => -place.ranks.size)
  places
}

// Returns the hits in order of recording, and then of rank.
fn find_hits(table: PairTable, events: [Event], search: Search) -> List<Hit> {
  var hits = List<Hit>()
  for pair in pairs(events, search.fan_out) {
    first = events[pair.first]
    for postings in table.lookup(first, events[pair.second]).chunks_by(each => each.recording) {
      recording = postings[0].recording
      hits.push(Hit { recording, rank: pair.first, pair_time: first.time, postings })
      hits.push(Hit { recording, rank: pair.second, pair_time: first.time, postings })
    }
  }

  hits.sort_by_int(hit => hit.recording * events.size + hit.rank)
  hits
}

// Gives each event one vote for each offset, however many pairs it's in. Returns the votes in order
// of offset, and then of rank.
fn cast_votes(hits: [Hit]) -> List<Vote> {
  var votes = List<Vote>(), offsets = List<Int>()
  for event_hits in hits.chunks_by(hit => hit.rank) {
    offsets.clear()
    for hit in event_hits {
      for posting in hit.postings { offsets.push(posting.time - hit.pair_time) }
    }

    offsets.sort_by_int(offset => offset)
    offsets.dedup()
    for offset in offsets { votes.push(Vote { offset, rank: event_hits[0].rank }) }
  }

  votes.sort_by_int(vote => vote.offset)
  votes
}

// Returns the strongest places in one recording.
fn tally(recording: Size, votes: [Vote], search: Search) -> List<Place> {
  var peaks = votes.chunks_by(vote => vote.offset)
  peaks.retain(peak => peak.size >= search.min_support)
  peaks.sort_by_int(peak => -peak.size)
  if search.per_recording is some(limit) { peaks.truncate(limit) }
  peaks.map(peak => Place { recording, offset: peak[0].offset, ranks: peak.map(vote => vote.rank) })
}
