// Finds where a query changes from one source to another.

import ./verdict { Threshold }
import ./voting { Place }

// The query's events with ranks in start..end.
pub data Stretch { start: Size, end: Size } where start < end

// The best division of the query's first few events, by its score and its last stretch.
type Plan { score: Int, last: Stretch? }

// How far the search has got with one place: how many of its events have been passed, and the best
// way to have opened a stretch at one of them.
type Track { passed: Size = 0, opening: Opening? = none }

// The score is the plan's before start, less the worth of the place's events before start.
type Opening { start: Size, score: Int }

const event_worth = 2

// Returns stretches, in order, that don't overlap, and that each hold at least min_support events
// of one place. They're chosen to explain as many events as they can, less a cost for each stretch.
pub fn divide(places: [Place], event_count: Size, min_support: Threshold) -> List<Stretch> {
  claim every stretch in result { stretch.end <= event_count }
  claim every i in 0..result.size {
    every j in 0..i { result[j].end <= result[i].start }
  }

  plans = best_plans(places, event_count, min_support)

  var stretches = List<Stretch>(), end = event_count
  while plans[end].last is some(stretch) {
    decreases end
    invariant every later in stretches { end <= later.start and later.end <= event_count }

    stretches.push(stretch)
    end = stretch.start
  }

  stretches.reverse()
  stretches
}

// Returns the best plan for the first n events, for each n from 0 to event_count.
fn best_plans(places: [Place], event_count: Size, min_support: Threshold) -> List<Plan> {
  claim result.size == event_count + 1
  claim every n, plan in result {
    if plan.last is some(stretch) { stretch.end <= n }
  }

  // The cost keeps a few lucky votes from cutting a source in two. An insert adds two stretches, so
  // this is the most that still lets one with just min_support events pay for itself.
  stretch_cost = min_support - 1

  var places_by_rank = List.filled(event_count, List<Size>())
  for number, place in places {
    for rank in place.ranks { places_by_rank[rank].push(number) }
  }

  var plans: List<Plan> = [Plan { score: 0, last: none }]
  var tracks = List.filled(places.size, Track {})
  for rank, numbers in places_by_rank {
    var best = plans[rank]
    for number in numbers {
      edit track = tracks[number]
      track.pass_event(places[number].ranks, plans, min_support)
      opening = track.opening else continue
      score = opening.score + event_worth * track.passed - stretch_cost
      if score > best.score {
        best = Plan { score, last: Stretch { start: opening.start, end: rank + 1 } }
      }
    }

    plans.push(best)
  }

  plans
}

// Each event that's passed lets a stretch start one event later and still hold min_support.
fn Track.pass_event(edit self, ranks: [Size], plans: [Plan], min_support: Threshold) {
  @passed += 1
  if @passed < min_support { return }

  skipped = @passed - min_support
  start = ranks[skipped]
  score = plans[start].score - event_worth * skipped
  if @opening is some(earlier) and earlier.score >= score { return }
  @opening = Opening { start, score }
}
