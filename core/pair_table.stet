// Finds the library's pairs of landmarks by their labels and spacing.

import ./timeline { Event, EventTime, Tolerance, is_in_time_order, pairs }

// The time from a pair's first landmark to its second.
pub type Gap = Int where 0 < it < 3 << 61

// One place where a pair occurs. Its landmarks are at time and time + gap.
pub data Posting { recording: Size, time: EventTime, gap: Gap } where gap < (1 << 62) - time

// Gaps that are close share a band, so that a lookup reads at most three lists, whatever the
// tolerance. With no tolerance, each gap has a band of its own.
type PairKey { first_label: Int, second_label: Int, band: Int }

// Recordings are numbered from 0 as they're added, so each list of postings is in their order.
pub type PairTable {
  pub readonly tolerance: Tolerance,
  postings: Map<PairKey, List<Posting>>,
  pub readonly recording_count: Size,
}
  claim every _, list in @postings {
    every posting in list { posting.recording < @recording_count }
  }

pub fn PairTable.new(tolerance: Tolerance) -> PairTable {
  PairTable { tolerance, postings: Map(), recording_count: 0 }
}

pub fn PairTable.add_recording(edit self, events: [Event], fan_out: Size) {
  proved require is_in_time_order(events), @recording_count < 1 << 48
  claim @recording_count == old @recording_count + 1

  recording = @recording_count
  @recording_count += 1
  for pair in pairs(events, fan_out) {
    first = events[pair.first]
    second = events[pair.second]
    gap = second.time - first.time
    key = PairKey { first_label: first.label, second_label: second.label, band: @band_of(gap) }
    posting = Posting { recording, time: first.time, gap }
    @postings.get_or_insert(key, []).push(posting)
  }
}

// Returns lists that hold every pair like this one, each in order of recording. They may also hold
// pairs whose gaps are a little too far off, so test each with gaps_agree.
pub fn PairTable.lookup(self, first: Event, second: Event) -> List<[Posting]> {
  proved require first.time < second.time
  claim every list in result {
    every posting in list { posting.recording < @recording_count }
  }

  gap = second.time - first.time
  var lists = List<[Posting]>()
  for band in @band_of(gap - @gap_slack())..=@band_of(gap + @gap_slack()) {
    key = PairKey { first_label: first.label, second_label: second.label, band }
    if @postings.get(key) is some(list) { lists.push(list[..]) }
  }

  lists
}

pub fn PairTable.gaps_agree(self, a: Gap, b: Gap) -> Bool { (a - b).abs() <= @gap_slack() }

// One end of a pair may be early and the other late.
fn PairTable.gap_slack(self) -> Int { 2 * @tolerance }

fn PairTable.band_of(self, gap: Int) -> Int { gap.floor_div(@gap_slack() + 1) }
