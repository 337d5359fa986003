// Finds the offsets in one recording where votes gather.

import ./timeline { Tolerance }

// The difference between two events' times.
pub type Offset = Int where -(3 << 61) < it < 3 << 61

// Says that the query's event of this rank is in the recording at this offset.
pub data Vote { offset: Offset, rank: Size }

pub data Peak {
  offset: Offset,
  // The votes within the tolerance of the offset.
  votes: [Vote],
  // How many different events cast them.
  support: Size,
  // How many more of them are on one side of the offset than on the other.
  skew: Int,
}

// Returns a peak for each candidate offset that has enough support, in order of offset. The votes
// have to be in that order too. ballots is scratch space with a 0 for each rank, and is left that
// way.
pub fn find_peaks(
  votes: [Vote],
  tolerance: Tolerance,
  min_support: Size,
  edit ballots: [Int],
) -> List<Peak> {
  proved require is_in_offset_order(votes), every vote in votes { vote.rank < ballots.size }
  proved require every ballot in ballots { ballot == 0 }
  claim ballots == old ballots
  claim is_distinct(result)
  claim every peak in result {
    min_support <= peak.support and peak.support == voters(peak.votes, ballots.size).size
  }

  claim every peak in result {
    every vote in peak.votes {
      votes.has(vote) and (vote.offset - peak.offset).abs() <= tolerance
    }
  }

  // No offset at all, whether it was voted for or not, has support that the peaks miss.
  claim every offset: Int {
    is_matched(support_at(offset, votes, tolerance, ballots.size), result, min_support)
  } by {
    a_candidate_is_as_strong(
      offset,
      candidate_offsets(votes, tolerance),
      votes,
      tolerance,
      ballots.size,
    )
  }

  // The window is votes[low..high], and ballots counts each event's votes in it.
  var peaks = List<Peak>(), low = 0, high = 0, support = 0
  offsets = candidate_offsets(votes, tolerance)
  for at, offset in offsets {
    invariant if at == 0 {
      high == 0
    } else {
      is_window(votes, low, high, offsets[at - 1], tolerance)
    }

    // This is why support counts each event once, and never goes below 0.
    invariant is_tally(ballots, votes[low..high]) and support == ballots.count(n => n != 0)
    invariant is_distinct(peaks)
      and every peak in peaks { at == offsets.size or peak.offset < offsets[at] }

    invariant every done in offsets[..at] {
      is_matched(support_at(done, votes, tolerance, ballots.size), peaks, min_support)
    }

    while high < votes.size and votes[high].offset <= offset + tolerance {
      invariant high == 0 or votes[high - 1].offset <= offset + tolerance
      invariant is_tally(ballots, votes[low..high]) and support == ballots.count(n => n != 0)

      if ballots[votes[high].rank] == 0 { support += 1 }
      ballots[votes[high].rank] += 1
      high += 1
    }

    while low < high and votes[low].offset < offset - tolerance {
      invariant is_tally(ballots, votes[low..high]) and support == ballots.count(n => n != 0)

      ballots[votes[low].rank] -= 1
      if ballots[votes[low].rank] == 0 { support -= 1 }
      low += 1
    }

    proof tally_counts_voters(ballots, votes[low..high])
    proof a_window_has_the_support(votes, low, high, offset, tolerance, ballots.size)
    if support >= min_support {
      window = votes[low..high]
      peaks.push(Peak { offset, votes: window, support, skew: skew_of(window, offset) })
    }
  }

  for at in low..high {
    invariant every rank, ballot in ballots {
      ballot == 0 or any later in at..high { votes[later].rank == rank }
    }

    ballots[votes[at].rank] = 0
  }

  peaks
}

// Returns the offsets that are worth counting, in order. Those that were voted for aren't enough,
// since every event may be early or late. So for each run of votes that one offset could gather,
// this adds the offset that does so and is nearest their median.
fn candidate_offsets(votes: [Vote], tolerance: Tolerance) -> List<Offset> {
  proved require is_in_offset_order(votes)
  claim every i in 0..result.size {
    every j in 0..i { result[j] < result[i] }
  }

  claim gather_every_run(result, votes, tolerance)

  var offsets = List<Offset>(), end = 0
  for start, vote in votes {
    invariant 0 <= end <= votes.size
    invariant end == 0 or votes[end - 1].offset <= votes[start - 1].offset + 2 * tolerance
    invariant every done in votes[..start] {
      any offset in offsets { gathers_run(offset, done.offset, votes, tolerance) }
    }

    if start > 0 and votes[start - 1].offset == vote.offset { continue }
    while end < votes.size and votes[end].offset <= vote.offset + 2 * tolerance { end += 1 }
    median = votes[(start + end) / 2].offset
    offsets.push(vote.offset)
    offsets.push(median.clamp(votes[end - 1].offset - tolerance, vote.offset + tolerance))
  }

  offsets.sort_by_int(offset => offset)
  offsets.dedup()
  offsets
}

fn skew_of(votes: [Vote], offset: Offset) -> Int {
  below = votes.partition_point(vote => vote.offset < offset)
  above = votes.size - votes.partition_point(vote => vote.offset <= offset)
  (below - above).abs()
}

// Peaks within twice the tolerance of each other can share votes, so they're one place, which
// mustn't be its own rival. This keeps the strongest, or of equals the most central. It takes peaks
// in order of offset, and returns them in that order.
pub fn separate(peaks: [Peak], tolerance: Tolerance) -> List<Peak> {
  claim every peak in result { peaks.has(peak) }
  claim if is_distinct(peaks) { is_distinct(result) }

  var by_strength = List.filled_by(peaks.size, at => at)
  by_strength.sort_by(at => (-peaks[at].support, peaks[at].skew))

  var is_kept = List.filled(peaks.size, true)
  for at in by_strength {
    if not is_kept[at] { continue }
    for before in reverse 0..at {
      if peaks[before].offset < peaks[at].offset - 2 * tolerance { break }
      is_kept[before] = false
    }

    for after in at + 1..peaks.size {
      if peaks[after].offset > peaks[at].offset + 2 * tolerance { break }
      is_kept[after] = false
    }
  }

  var kept = List<Peak>()
  for at, peak in peaks {
    if is_kept[at] { kept.push(peak) }
  }

  kept
}

// Returns the events that support a peak, in order, and each only once.
pub fn Peak.ranks(self) -> List<Size> {
  claim is_rising(result)
  claim every rank in result { @votes.any(vote => vote.rank == rank) }
  claim every vote in @votes { result.has(vote.rank) }

  var ranks = @votes.map(vote => vote.rank)
  ranks.sort()
  ranks.dedup()
  ranks
}

// Whether ballots says how many of the votes each event cast.
spec fn is_tally(ballots: [Int], votes: [Vote]) -> Bool {
  every rank, ballot in ballots { ballot == votes.count(vote => vote.rank == rank) }
}

// The events that cast any of the votes, in order.
pub spec fn voters(votes: [Vote], event_count: Int) -> [Int] {
  range_list(0, event_count).filter(rank => votes.any(vote => vote.rank == rank))
}

// How many events cast a vote within the tolerance of this offset.
spec fn support_at(offset: Int, votes: [Vote], tolerance: Int, event_count: Int) -> Int {
  voters(near(offset, votes, tolerance), event_count).size
}

spec fn near(offset: Int, votes: [Vote], tolerance: Int) -> [Vote] {
  votes.filter(vote => (vote.offset - offset).abs() <= tolerance)
}

// Whether a peak has at least this much support, if it's enough to be listed.
spec fn is_matched(support: Int, peaks: [Peak], min_support: Int) -> Bool {
  support < max(min_support, 1) or any peak in peaks { peak.support >= support }
}

// Whether votes[low..high] are just those within the tolerance of the offset.
spec fn is_window(votes: [Vote], low: Int, high: Int, offset: Int, tolerance: Int) -> Bool {
  0 <= low <= high <= votes.size
    and (every at in 0..low { votes[at].offset < offset - tolerance })
    and (every at in low..high { (votes[at].offset - offset).abs() <= tolerance })
    and every at in high..votes.size { votes[at].offset > offset + tolerance }
}

// Whether the offset is within the tolerance of each vote from start to twice the tolerance later.
spec fn gathers_run(offset: Int, start: Int, votes: [Vote], tolerance: Int) -> Bool {
  every vote in votes {
    not start <= vote.offset <= start + 2 * tolerance or (vote.offset - offset).abs() <= tolerance
  }
}

spec fn gather_every_run(offsets: [Offset], votes: [Vote], tolerance: Int) -> Bool {
  every vote in votes {
    any offset in offsets { gathers_run(offset, vote.offset, votes, tolerance) }
  }
}

// The votes near any offset are in the run that starts at the lowest of them.
proof fn a_candidate_is_as_strong(
  offset: Int,
  candidates: [Offset],
  votes: [Vote],
  tolerance: Int,
  event_count: Int,
) {
  require is_in_offset_order(votes),
    gather_every_run(candidates, votes, tolerance),
    event_count >= 0

  spec support = support_at(offset, votes, tolerance, event_count)
  claim support == 0 or any candidate in candidates {
    support_at(candidate, votes, tolerance, event_count) >= support
  }

  if votes.first_where(vote => (vote.offset - offset).abs() <= tolerance) is some(lowest) {
    if candidates.first_where(each => gathers_run(each, lowest.offset, votes, tolerance))
        is some(candidate) {
      more_votes_lose_no_voter(
        near(offset, votes, tolerance),
        near(candidate, votes, tolerance),
        event_count,
      )
    }
  }
}

proof fn more_votes_lose_no_voter(few: [Vote], more: [Vote], event_count: Int) {
  require event_count >= 0, every vote in few { more.has(vote) }
  decreases event_count
  claim voters(few, event_count).size <= voters(more, event_count).size

  if event_count > 0 { more_votes_lose_no_voter(few, more, event_count - 1) }
}

proof fn a_window_has_the_support(
  votes: [Vote],
  low: Int,
  high: Int,
  offset: Int,
  tolerance: Int,
  event_count: Int,
) {
  require is_window(votes, low, high, offset, tolerance), event_count >= 0
  claim voters(votes[low..high], event_count).size
    == support_at(offset, votes, tolerance, event_count)
}

proof fn tally_counts_voters(ballots: [Int], votes: [Vote]) {
  require is_tally(ballots, votes)
  claim ballots.count(n => n != 0) == voters(votes, ballots.size).size

  if ballots.size > 0 { tally_counts_voters(ballots[..ballots.size - 1], votes) }
}

pub proof fn ranks_are_the_voters(peak: Peak, event_count: Int) {
  require event_count >= 0, every vote in peak.votes { vote.rank < event_count }
  claim if peak.ranks() returns ranks { ranks.size == voters(peak.votes, event_count).size }

  if peak.ranks() returns ranks {
    listed = ranks.map(rank => Int(rank))
    all = voters(peak.votes, event_count)
    prove every rank in listed { range_list(0, event_count)[rank] == rank and all.has(rank) }
    prove every rank in all { listed.has(rank) }
    same_members_sorted(listed, all, (a, b) => a < b)
  }
}

pub spec fn is_distinct(peaks: [Peak]) -> Bool { peaks.all_distinct(peak => peak.offset) }

pub spec fn is_in_offset_order(votes: [Vote]) -> Bool {
  every i in 0..votes.size {
    every j in 0..i { votes[j].offset <= votes[i].offset }
  }
}

pub spec fn is_rising(ranks: [Size]) -> Bool {
  every i in 0..ranks.size {
    every j in 0..i { ranks[j] < ranks[i] }
  }
}

pub proof fn rises_by_one_or_more(ranks: [Size], from: Int, to: Int) {
  require is_rising(ranks), 0 <= from <= to < ranks.size
  decreases to
  claim ranks[to] - ranks[from] >= to - from

  if from < to { rises_by_one_or_more(ranks, from, to - 1) }
}
