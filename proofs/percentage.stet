// A percentage only takes away what doesn't stand out.

part of landmarks

spec fn standing_out(matches: [Match], level: Int, percentage: Int) -> [Match] {
  matches.filter(found => verdict.beats_chance(found, level, percentage))
}

pub proof fn a_percentage_lists_what_stands_out(
  index: Index,
  query: [Landmark],
  min_support: Size,
  per_recording: Size?,
  percentage: Percentage,
) {
  claim if index.matches(query, min_support, per_recording) returns all {
    if index.matches(query, min_support, per_recording, percentage) returns listed {
      if index.chance_level(query) returns level { listed == standing_out(all, level, percentage) }
    }
  }
}

// This covers giving a percentage where there was none, as well as raising one.
pub proof fn a_higher_percentage_can_only_refuse(
  index: Index,
  query: [Landmark],
  rules: Rules,
  higher: Percentage,
) {
  require if rules.percentage is some(lower) { lower <= higher }
  claim if index.locate(query, rules) returns before {
    if index.locate(query, Rules { ..rules, percentage: higher }) returns after {
      after == before or after is :not_found
    }
  }
}
