// Changes to a query that mustn't change what's found.

import landmarks { Index, Landmark, Match, Rules, Segment, Verdict }
import random
import ./signals { index_of, outcome, shifted, summary }
import ./worlds { World, crowded_world, without_and_with_a_percentage }

fn moved(found: Match, shift: Int) -> Match { Match { ..found, offset: found.offset - shift } }

fn moved_verdict(verdict: Verdict, shift: Int) -> Verdict {
  match verdict {
    :found(winner) => :found(moved(winner, shift))
    :ambiguous(best, rival) => :ambiguous(moved(best, shift), moved(rival, shift))
    :not_found => :not_found
  }
}

// This leaves room for the world's own times.
type Shift = Int where -(1 << 61) + 1000 < it < (1 << 61) - 1000

test "shifting a query changes only the offsets" (seed: Int, shift: Shift) {
  World { recordings, query, settings, rules } =
    without_and_with_a_percentage(crowded_world(seed), seed)[each(0, 1)]
  index = index_of(recordings, settings)
  later = shifted(query, shift)
  expect index.chance_level(later) == index.chance_level(query)
  expect index.matches(later, 0) == index.matches(query, 0).map(found => moved(found, shift))
  expect index.locate(later, rules) == moved_verdict(index.locate(query, rules), shift)
  expect index.split(later, rules) == index.split(query, rules).map(segment => {
    Segment { ..segment, verdict: moved_verdict(segment.verdict, shift) }
  })
}

// Describes every answer by the landmarks themselves, and not their positions.
fn answers(index: Index, query: [Landmark], rules: Rules) -> List<Text> {
  matches =
    index.matches(query, 0).map(found => "{summary(found)} {found.landmarks.map(at => query[at])}")
  segments = index.split(query, rules).map(
    each => "{query[each.first]} {query[each.last]} {outcome(each.verdict)} {each.chance_level else -1}"
  )
  matches + segments + [outcome(index.locate(query, rules)), "{index.chance_level(query)}"]
}

test "shuffling and repeating landmarks changes nothing" (seed: Int) {
  World { recordings, query, settings, rules } =
    without_and_with_a_percentage(crowded_world(seed), seed)[each(0, 1)]
  var rng = random.new(seed)
  messy_recordings = recordings.map(recording => messy(recording, edit rng))
  expect answers(index_of(messy_recordings, settings), messy(query, edit rng), rules)
    == answers(index_of(recordings, settings), query, rules)
}

fn messy(list: [Landmark], edit rng: random.Rng) -> List<Landmark> {
  var longer = list.flat_map(landmark => List.filled(1 + rng.below(3), landmark))
  rng.shuffle(edit longer)
  longer
}
