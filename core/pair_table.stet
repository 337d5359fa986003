// Finds the library's pairs of landmarks by their labels and spacing.

import ./timeline { Event, EventTime, Tolerance, has_note_at, is_in_time_order, pairs }

// The time from a pair's first landmark to its second.
pub type Spacing = Int where 0 < it < 3 << 61

// One place where a pair occurs. Its landmarks are at time and time + spacing.
pub data Posting { recording: Size, time: EventTime, spacing: Spacing }
  where spacing < (1 << 62) - time

// Spacings that are close share a band, so that a lookup reads at most three lists, whatever the
// tolerance. With no tolerance, each spacing has a band of its own.
type PairKey { first_label: Int, second_label: Int, band: Int }

// Recordings are numbered from 0 as they're added, so each list of postings is in their order.
pub type PairTable {
  pub readonly tolerance: Tolerance,
  postings: Map<PairKey, List<Posting>>,
  pub readonly recording_count: Size,
  // The events that each recording was added with.
  pub readonly recordings: ProofOnly<List<List<Event>>>,
}
  claim @recordings.size == @recording_count
  claim every key, list in @postings {
    every posting in list {
      posting.is_real(key.first_label, key.second_label, @recordings, @tolerance)
    }
  }

// Whether the posting's recording starts notes with these labels at its two times.
pub spec fn Posting.is_real(
  self,
  first_label: Int,
  second_label: Int,
  recordings: [List<Event>],
  tolerance: Int,
) -> Bool {
  @recording < recordings.size
    and has_note_at(recordings[@recording], first_label, @time, tolerance)
    and has_note_at(recordings[@recording], second_label, @time + @spacing, tolerance)
}

pub fn PairTable.new(tolerance: Tolerance) -> PairTable {
  PairTable { tolerance, postings: Map(), recording_count: 0, recordings: proof_only([]) }
}

pub fn PairTable.add_recording(edit self, events: [Event], fan_out: Size) {
  proved require is_in_time_order(events), @recording_count < 1 << 48
  claim @recordings == old @recordings + [events] and @tolerance == old @tolerance

  recording = @recording_count
  @recording_count += 1
  @recordings = proof_only(@recordings + [events])
  for pair in pairs(events, fan_out, @tolerance) {
    first = events[pair.first]
    second = events[pair.second]
    spacing = second.time - first.time
    key = PairKey { first_label: first.label, second_label: second.label, band: @band_of(spacing) }
    posting = Posting { recording, time: first.time, spacing }
    @postings.get_or_insert(key, []).push(posting)
  }
}

// Returns lists that hold every pair like this one, each in order of recording. They may also hold
// pairs whose spacings are a little too far off, so test each with spacings_agree.
pub fn PairTable.lookup(self, first: Event, second: Event) -> List<[Posting]> {
  proved require first.time < second.time
  claim every list in result {
    every posting in list {
      posting.is_real(first.label, second.label, @recordings, @tolerance)
    }
  }

  spacing = second.time - first.time
  var lists = List<[Posting]>()
  for band in @band_of(spacing - @spacing_slack())..=@band_of(spacing + @spacing_slack()) {
    key = PairKey { first_label: first.label, second_label: second.label, band }
    if @postings.get(key) is some(list) { lists.push(list[..]) }
  }

  lists
}

pub fn PairTable.spacings_agree(self, a: Spacing, b: Spacing) -> Bool {
  (a - b).abs() <= @spacing_slack()
}

// One end of a pair may be early and the other late.
fn PairTable.spacing_slack(self) -> Int { 2 * @tolerance }

fn PairTable.band_of(self, spacing: Int) -> Int { spacing.floor_div(@spacing_slack() + 1) }
