// A segment is cut where its winner drops out for longer than the longest break.

import landmarks { Index, Landmark, LongestBreak, Rules, Settings }
import ./signals { described, fall, index_of, other_scale, outcome, scale, shifted, steps }

fn twice() -> List<Landmark> { steps(0, 9) + steps(20, 29) }

fn divided(index: Index, query: [Landmark], longest_break: LongestBreak?) -> List<Text> {
  described(index.split(query, Rules { longest_break }))
}

test "a longest break is at least 1" {
  expect LongestBreak.of(0) is none and LongestBreak.of(1) == 1
}

test "a segment is cut at a break, and exactly the longest is no break" {
  index = index_of([scale(60)])
  expect divided(index, twice(), none) == ["0-19: 0 at 0 x20"]
  expect divided(index, twice(), each(110, Int.max_value())) == ["0-19: 0 at 0 x20"]
  expect divided(index, twice(), each(109, 10)) == ["0-9: 0 at 0 x10", "10-19: 0 at 0 x10"]
}

test "locating takes no notice of the longest break" {
  limits: List<LongestBreak?> = [none, 110, Int.max_value(), 109, 10]
  for longest_break in limits {
    expect outcome(index_of([scale(60)]).locate(twice(), Rules { longest_break })) == "0 at 0 x20"
  }
}

test "other landmarks don't fill a break" {
  query = steps(0, 9) + steps(10, 19, base: 500) + steps(20, 29)
  expect divided(index_of([scale(60)]), query, 50) == ["0-9: 0 at 0 x10", "20-29: 0 at 0 x10"]
}

test "the rest of a held note doesn't fill a break" {
  index = index_of([scale(60)], Settings { tolerance: 1 })
  held = List.filled_by(109, tick => Landmark { time: 91 + tick, label: 9 })
  query = steps(0, 9) + held + steps(20, 29)
  expect divided(index, query, 110) == ["0-128: 0 at 0 x20"]
  expect divided(index, query, 109) == ["0-9: 0 at 0 x10", "119-128: 0 at 0 x10"]
}

test "a stray matching landmark can hide a break" {
  query = steps(0, 9) + steps(13, 13) + steps(20, 29)
  expect divided(index_of([scale(60)]), query, 70) == ["0-20: 0 at 0 x21"]
}

test "a part that's not found is left out" {
  (index, query) = (index_of([scale(60)]), steps(0, 9) + steps(20, 22) + steps(40, 49))
  expect divided(index, query, 180) == ["0-22: 0 at 0 x23"]
  expect divided(index, query, 110) == ["0-12: 0 at 0 x13", "13-22: 0 at 0 x10"]
  expect divided(index, query, 50) == ["0-9: 0 at 0 x10", "13-22: 0 at 0 x10"]
}

test "a part may be ambiguous by itself" {
  expect divided(index_of([scale(60), steps(0, 8)]), twice(), 50)
    == ["0-9: 0 at 0 x10 or 1 at 0 x9", "10-19: 0 at 0 x10"]
}

test "a part whose own winner has a break is cut again" {
  // The other recording wins the first part, and its last landmark comes after a break.
  other = List.filled_by(8, at => Landmark { time: 5 + 25 * at, label: 100 + at })
    + [Landmark { time: 235, label: 108 }]
  heard = steps(0, 24).filter(step => step.label % 4 == 0) + other + steps(35, 59)
  (index, query) = (index_of([scale(60), other]), heard.sorted_by(each => each.time))
  rules = Rules { min_margin: 2 }
  expect described(index.split(query, rules)) == ["0-40: 0 at 0 x32"]
  expect described(index.split(query, Rules { ..rules, longest_break: 50 }))
    == ["1-12: 1 at 0 x8", "16-40: 0 at 0 x25"]
}

test "an ambiguous segment isn't cut" {
  expect divided(index_of([scale(60), scale(60)]), twice(), 50)
    == ["0-19: 0 at 0 x20 or 1 at 0 x20"]
}

test "each part is held to its own chance level, and gives it" {
  index = index_of([scale(60), fall(5)])
  both = index.split(twice(), Rules { longest_break: 50, percentage: 150 })
  expect described(both) == ["0-9: 0 at 0 x10", "10-19: 0 at 0 x10"]
  expect both[0].chance_level == 6 and both[1].chance_level == 0
  expect index.split(twice(), Rules { longest_break: 50, percentage: 200 }) == [both[1]]
}

test "a break may last for nearly all of time" {
  far = (1 << 61) - 291
  song = shifted(steps(0, 9), -far) + shifted(steps(20, 29), far)
  expect divided(index_of([song]), song, 2 * far + 110) == ["0-19: 0 at 0 x20"]
  expect divided(index_of([song]), song, 2 * far + 109) == ["0-9: 0 at 0 x10", "10-19: 0 at 0 x10"]
}

test "a play that's only found across its breaks is left out, though it's still located" {
  (index, query) = (index_of([scale(200)]), steps(0, 4) + steps(25, 29))
  expect divided(index, query, 210) == ["0-9: 0 at 0 x10"]
  expect divided(index, query, 209).is_empty()
  expect outcome(index.locate(query, Rules { longest_break: 209 })) == "0 at 0 x10"
}

test "too short a limit loses a play" {
  expect divided(index_of([scale(60)]), twice(), 9).is_empty()
}

test "a play is left out if none of its parts stands out" {
  rules = Rules { longest_break: 50, percentage: 200 }
  expect index_of([scale(60), fall(5), fall(25)]).split(twice(), rules).is_empty()
}

test "what's faintly heard of a song under talk isn't a play" {
  talk = [20, 30, 40, 50].flat_map(first => steps(first, first + 1))
  expect divided(index_of([scale(200)]), steps(0, 9) + talk + steps(60, 69), 50)
    == ["0-9: 0 at 0 x10", "18-27: 0 at 0 x10"]

  query = steps(0, 9) + steps(20, 24) + steps(35, 39) + steps(50, 59)
  expect divided(index_of([scale(60)]), query, 50) == ["0-9: 0 at 0 x10", "20-29: 0 at 0 x10"]
}

test "a play that's left out doesn't hide a weaker one beside it" {
  index = index_of([scale(60), steps(0, 59, base: 100), steps(0, 59, base: 200)])
  broken = [0, 20, 40].flat_map(first => steps(first, first + 5, base: 200))
  query = shifted(broken, -1000) + steps(0, 6) + steps(7, 16, base: 100) + steps(17, 46)
  rules = Rules { min_margin: 3 }
  expect described(index.split(query, rules)) == ["0-17: 2 at 1000 x18", "18-64: 0 at 0 x37"]
  expect described(index.split(query, Rules { ..rules, longest_break: 50 }))
    == ["25-34: 1 at 0 x10", "35-64: 0 at 0 x30"]
}

test "parts that aren't found are left out if their gap is only ambiguous" {
  index = index_of([scale(60), steps(0, 59, base: 100)])
  query = steps(0, 4) + steps(20, 24) + steps(30, 34, base: 100) + steps(50, 54, base: 100)
  expect divided(index, query, none) == ["0-9: 0 at 0 x10", "10-19: 1 at 0 x10"]
  expect divided(index, query, 50).is_empty()
}

test "another source that played in a break gets a segment, if it wins the gap" {
  index = index_of([scale(60), steps(0, 59, base: 100)])
  query = steps(0, 6) + steps(7, 16, base: 100) + steps(17, 46)
  rules = Rules { min_margin: 3 }
  expect described(index.split(query, rules)) == ["0-46: 0 at 0 x37"]
  expect described(index.split(query, Rules { ..rules, longest_break: 50 }))
    == ["7-16: 1 at 0 x10", "17-46: 0 at 0 x30"]
}

test "an insert near its host's edge is missed, and a longest break loses that edge too" {
  index = index_of([scale(200), other_scale(200)])
  query = steps(0, 6) + other_scale(200)[7..=16].list() + steps(17, 46)
  expect divided(index, query, none) == ["0-46: 0 at 0 x37"]
  expect divided(index, query, 50) == ["17-46: 0 at 0 x30"]
}

test "a weaker play inside the break of one that's left out isn't looked for" {
  index = index_of([scale(200), other_scale(200)])
  query = steps(0, 6) + other_scale(200)[15..=22].list() + steps(30, 36)
  expect divided(index, query, none) == ["0-21: 0 at 0 x14"]
  expect divided(index, query, 50).is_empty()
}
