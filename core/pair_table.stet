// Finds the library's pairs of landmarks by their labels and spacing.

import ./timeline { Event, Tolerance, pairs }

// One place where a pair occurs. Its landmarks are at time and time + gap.
pub data Posting { recording: Size, time: Int, gap: Int }

// Gaps that are close share a band, so that a lookup reads at most three lists, whatever the
// tolerance. With no tolerance, each gap has a band of its own.
type PairKey { first_label: Int, second_label: Int, band: Int }

// Recordings are numbered from 0 as they're added, so each list of postings is in their order.
pub type PairTable {
  pub readonly tolerance: Tolerance,
  postings: Map<PairKey, List<Posting>>,
  recording_count: Size,
}

pub fn PairTable.new(tolerance: Tolerance) -> PairTable {
  PairTable { tolerance, postings: Map(), recording_count: 0 }
}

pub fn PairTable.add_recording(edit self, events: [Event], fan_out: Size) {
  for pair in pairs(events, fan_out) {
    first = events[pair.first]
    second = events[pair.second]
    gap = second.time - first.time
    key = PairKey { first_label: first.label, second_label: second.label, band: @band_of(gap) }
    posting = Posting { recording: @recording_count, time: first.time, gap }
    @postings.get_or_insert(key, []).push(posting)
  }

  @recording_count += 1
}

// Returns lists that hold every pair like this one, each in order of recording. They may also hold
// pairs whose gaps are a little too far off, so test each with gaps_agree.
pub fn PairTable.lookup(self, first: Event, second: Event) -> List<[Posting]> {
  gap = second.time - first.time
  var lists = List<[Posting]>()
  for band in @band_of(gap - @gap_slack())..=@band_of(gap + @gap_slack()) {
    key = PairKey { first_label: first.label, second_label: second.label, band }
    if @postings.get(key) is some(list) { lists.push(list[..]) }
  }

  lists
}

pub fn PairTable.gaps_agree(self, a: Int, b: Int) -> Bool { (a - b).abs() <= @gap_slack() }

// One end of a pair may be early and the other late.
fn PairTable.gap_slack(self) -> Int { 2 * @tolerance }

fn PairTable.band_of(self, gap: Int) -> Int { gap.floor_div(@gap_slack() + 1) }
