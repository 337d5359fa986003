// Finds the library's pairs of landmarks by their labels and spacing.

import ./timeline { Event, pairs }

// One place where a pair occurs. The time is that of its first landmark.
pub data Posting { recording: Size, time: Int }

type PairKey { first_label: Int, second_label: Int, gap: Int }

// Recordings are numbered from 0 as they're added, so each list of postings is in their order.
pub type PairTable { postings: Map<PairKey, List<Posting>>, recording_count: Size }

pub fn PairTable.new() -> PairTable { PairTable { postings: Map(), recording_count: 0 } }

pub fn PairTable.add_recording(edit self, events: [Event], fan_out: Size) {
  for pair in pairs(events, fan_out) {
    first = events[pair.first]
    second = events[pair.second]
    posting = Posting { recording: @recording_count, time: first.time }
    @postings.get_or_insert(key_of(first, second), []).push(posting)
  }

  @recording_count += 1
}

// Returns the pairs that are like this one, in order of recording.
pub fn PairTable.lookup(self, first: Event, second: Event) -> [Posting] {
  found = @postings.get(key_of(first, second)) else return []
  found[..]
}

fn key_of(first: Event, second: Event) -> PairKey {
  PairKey { first_label: first.label, second_label: second.label, gap: second.time - first.time }
}
