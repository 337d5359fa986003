// Finds where a query changes from one source to another, or its source drops out.

import ./peaks { is_rising, rises_by_one_or_more }
import ./timeline { Event, is_in_time_order }
import ./verdict { LongestBreak, Threshold }
import ./voting { Place }

// The query's events with ranks in start..end.
pub data Stretch { start: Size, end: Size } where start < end

// Whether the stretches lie in start..end, in order, and don't overlap.
pub spec fn are_in_order(stretches: [Stretch], start: Int, end: Int) -> Bool {
  (every stretch in stretches { start <= stretch.start and stretch.end <= end })
    and every i in 0..stretches.size {
      every j in 0..i { stretches[j].end <= stretches[i].start }
    }
}

// Returns shorter stretches that still hold the core: the core itself, and then ever smaller cuts
// from either end, down to one event.
pub fn Stretch.trims(self, core: Stretch) -> List<Stretch> {
  proved require @holds(core)
  claim every trim in result { @holds(trim) and trim.holds(core) and trim != self }

  var trims: List<Stretch> = [core], cut = max(core.start - @start, @end - core.end)
  while cut > 0 {
    trims.push_unique(Stretch { ..self, start: min(@start + cut, core.start) })
    trims.push_unique(Stretch { ..self, end: max(@end - cut, core.end) })
    cut /= 2
  }

  trims.filter(trim => trim != self)
}

// Widens the stretch to take in every event that one of its own could be paired with. A fan-out is
// counted from the end of a chord.
pub fn Stretch.reach(self, events: [Event], fan_out: Size) -> Stretch {
  proved require is_in_time_order(events), @end <= events.size
  claim result.holds(self) and result.end <= events.size

  (earliest, latest) = (events[max(@start - fan_out, 0)].time, events[@end - 1].time)
  Stretch {
    start: events.partition_point(event => event.time < earliest),
    end: min(events.partition_point(event => event.time <= latest) + fan_out, events.size),
  }
}

pub spec fn Stretch.holds(self, other: Stretch) -> Bool {
  @start <= other.start and other.end <= @end
}

// Separates the events with these ranks wherever two neighbours are more than longest_break apart.
// Returns a stretch for each run of them, from its first to its last.
pub fn runs(ranks: [Size], events: [Event], longest_break: LongestBreak) -> List<Stretch> {
  proved require is_rising(ranks), every rank in ranks { rank < events.size }
  claim if ranks.size > 0 { are_in_order(result, ranks[0], ranks[ranks.size - 1] + 1) }
  claim (result.size > 1) == has_break(times_at(ranks, events), longest_break)
  claim has_runs(result, ranks, ranks.size, events, longest_break)

  var found = List<Stretch>(), first = 0
  for at, rank in ranks {
    // Each run that has ended has its stretch, and the one that's open began at `first`.
    invariant has_runs(found, ranks, at, events, longest_break)
    invariant first == 0
      or first == ranks.size
      or is_break(times_at(ranks, events), first, longest_break)
    invariant every passed in first + 1..=at {
      not is_break(times_at(ranks, events), passed, longest_break)
    }

    invariant (found.size > Int(at == ranks.size))
      == any passed in 0..=at { is_break(times_at(ranks, events), passed, longest_break) }
    invariant if first == 0 {
      found.is_empty()
    } else {
      are_in_order(found, ranks[0], ranks[first - 1] + 1)
    }

    carries_on =
      ranks.get(at + 1) is some(next) and events[next].time - events[rank].time <= longest_break
    if not carries_on {
      found.push(Stretch { start: ranks[first], end: rank + 1 })
      first = at + 1
    }
  }

  found
}

pub spec fn times_at(ranks: [Size], events: [Event]) -> [Int] {
  ranks.map(rank => events.get(rank)?.time else 0)
}

// Whether there's a break just before times[at].
pub spec fn is_break(times: [Int], at: Int, longest_break: Int) -> Bool {
  0 < at < times.size and times[at] - times[at - 1] > longest_break
}

pub spec fn has_break(times: [Int], longest_break: Int) -> Bool {
  any at in 1..times.size { is_break(times, at, longest_break) }
}

// Whether times[first..=last] has no break, and can't be made longer without one.
pub spec fn is_run(times: [Int], first: Int, last: Int, longest_break: Int) -> Bool {
  0 <= first <= last < times.size
    and (first == 0 or is_break(times, first, longest_break))
    and (last == times.size - 1 or is_break(times, last + 1, longest_break))
    and every at in first + 1..=last { not is_break(times, at, longest_break) }
}

// Whether there's a stretch for each run that ends in ranks[..count].
spec fn has_runs(
  stretches: [Stretch],
  ranks: [Size],
  count: Int,
  events: [Event],
  longest_break: Int,
) -> Bool {
  count <= ranks.size and every last in 0..count {
    every first in 0..=last {
      not is_run(times_at(ranks, events), first, last, longest_break)
        or any run in stretches { run.start == ranks[first] and run.end == ranks[last] + 1 }
    }
  }
}

// The best division of the query's first few events, by its score and its last stretch.
type Plan { score: Int, last: Stretch? }

// How far the search has got with one place: how many of its events have been passed, and the best
// way to have opened a stretch at one of them.
type Track { passed: Size = 0, opening: Opening? = none }

// The score is the plan's before start, less the worth of the place's events before start.
type Opening { start: Size, score: Int }

const event_worth = 2

// Returns stretches, in order, that don't overlap, and that each hold at least min_support events
// of one place. They're chosen to explain as many events as they can, less a cost for each stretch.
pub fn divide(places: [Place], event_count: Size, min_support: Threshold) -> List<Stretch> {
  proved require event_count <= 1 << 48, every place in places { place.is_among(event_count) }
  claim are_in_order(result, 0, event_count)

  plans = best_plans(places, event_count, min_support)

  var stretches = List<Stretch>(), end = event_count
  while plans[end].last is some(stretch) {
    decreases end
    invariant every later in stretches { end <= later.start and later.end <= event_count }

    stretches.push(stretch)
    end = stretch.start
  }

  stretches.reverse()
  stretches
}

// Returns the best plan for the first n events, for each n from 0 to event_count.
fn best_plans(places: [Place], event_count: Size, min_support: Threshold) -> List<Plan> {
  proved require event_count <= 1 << 48, every place in places { place.is_among(event_count) }
  claim result.size == event_count + 1
  claim every n, plan in result {
    if plan.last is some(stretch) { stretch.end <= n }
  }

  // The cost keeps a few lucky votes from cutting a source in two. An insert adds two stretches, so
  // this is the most that still lets one with just min_support events pay for itself.
  stretch_cost = min_support - 1

  var plans: List<Plan> = [Plan { score: 0, last: none }]
  var tracks = List.filled(places.size, Track {})
  for rank, numbers in places_by_rank(places, event_count) {
    // No score is more than the events so far are worth, so none overflows.
    invariant plans.size == rank + 1 and every n, plan in plans { plan.is_for(n) }
    invariant every number, track in tracks { track.is_within(places[number].ranks, rank) }

    var best = plans[rank]
    for number in numbers {
      edit track = tracks[number]
      track.pass_event(places[number].ranks, plans, min_support)
      opening = track.opening else continue
      score = opening.score + event_worth * track.passed - stretch_cost
      if score > best.score {
        best = Plan { score, last: Stretch { start: opening.start, end: rank + 1 } }
      }
    }

    plans.push(best)
  }

  plans
}

// Returns the numbers of the places that each event supports.
fn places_by_rank(places: [Place], event_count: Size) -> List<List<Size>> {
  proved require event_count <= 1 << 48, every place in places { place.is_among(event_count) }
  claim result.size == event_count
  claim every rank, numbers in result {
    is_rising(numbers)
      and every number in numbers { number < places.size and places[number].ranks.has(rank) }
  }

  var by_rank = List.filled(event_count, List<Size>())
  for number, place in places {
    invariant every rank, numbers in by_rank {
      is_rising(numbers)
        and every other in numbers { other < number and places[other].ranks.has(rank) }
    }

    for at, rank in place.ranks {
      invariant every later in at..place.ranks.size {
        every other in by_rank[place.ranks[later]] { other < number }
      }

      by_rank[rank].push(number)
    }
  }

  by_rank
}

// Each event that's passed lets a stretch start one event later and still hold min_support.
fn Track.pass_event(edit self, ranks: [Size], plans: [Plan], min_support: Threshold) {
  proved require is_rising(ranks), plans.size > 0, ranks.has(plans.size - 1)
  proved require @is_within(ranks, plans.size - 1), every n, plan in plans { plan.is_for(n) }
  claim @is_within(ranks, plans.size)

  @passed += 1
  if @passed < min_support { return }

  skipped = @passed - min_support
  proof rises_by_one_or_more(ranks, skipped, @passed - 1)
  start = ranks[skipped]
  score = plans[start].score - event_worth * skipped
  if @opening is some(earlier) and earlier.score >= score { return }
  @opening = Opening { start, score }
}

// Whether this could be a plan for the first event_count events.
spec fn Plan.is_for(self, event_count: Int) -> Bool {
  0 <= @score <= event_worth * event_count
    and if @last is some(stretch) { stretch.end <= event_count } else { true }
}

// Whether the track has only passed events before end, and scores no more than those are worth.
spec fn Track.is_within(self, ranks: [Size], end: Int) -> Bool {
  if @passed == 0 { return @opening is none }
  if @passed > ranks.size or ranks[@passed - 1] >= end { return false }

  reached = ranks[@passed - 1] + 1
  opening = @opening else return true
  opening.start < reached and 0 <= opening.score + event_worth * @passed <= event_worth * reached
}
