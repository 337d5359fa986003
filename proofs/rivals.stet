// A verdict is reached on one or two matches from each recording, and is just as fair to the rest.

part of landmarks

// Whether `few` has a match that's as strong as each of `all`, and the same for each one's rivals.
spec fn are_contenders(few: [Match], all: [Match], rules: Rules) -> Bool {
  (every kept in few { all.has(kept) })
    and (every found in all {
      any kept in few { kept.landmarks.size >= found.landmarks.size }
    })
    and every found in all {
      every best in few {
        not verdict.are_rivals(best, found, rules) or any kept in few {
          verdict.are_rivals(best, kept, rules) and kept.landmarks.size >= found.landmarks.size
        }
      }
    }
}

proof fn the_evidence_decides(
  index: Index,
  query: [Landmark],
  positions: [Size],
  few: [Match],
  decided: Verdict,
  rules: Rules,
) {
  require timeline.are_in_order(positions, query)

  spec events = events_of(query, positions)
  spec origin = start_of(query, positions)

  require index.evidence_of(events, rules) returns _
  require index.reports(few, index.evidence_of(events, rules).contenders, positions, origin)
  require verdict.is_fair(decided, few, rules)

  claim if index.matches_among(query, positions, 0, none) returns all {
    verdict.is_fair(decided, all, rules)
      or (decided is :not_found and index.are_all_chance(all, query, positions, rules))
  }

  if index.matches_among(query, positions, 0, none) returns all {
    limit = contenders_per_recording(rules)
    search = Search { fan_out: index.settings.query_fan_out, min_support: 0, per_recording: none }
    voting.a_limit_leaves_a_shortlist(index.table, events, search, limit)
    (few_places, all_places) = (index.places_of(events, 0, limit), index.places_of(events, 0, none))
    if index.evidence_of(events, rules).contenders == few_places {
      a_shortlist_has_the_contenders(
        index, few, few_places, all, all_places, positions, origin, rules,
      )
      fair_to_the_contenders_is_fair(decided, few, all, rules)
    } else {
      prove decided is :not_found
      prove every place in all_places { place.ranks.size <= few_places[0].ranks.size }
    }
  }
}

proof fn a_shortlist_has_the_contenders(
  index: Index,
  few: [Match],
  few_places: [Place],
  all: [Match],
  all_places: [Place],
  positions: [Size],
  origin: Int,
  rules: Rules,
) {
  require index.reports(few, few_places, positions, origin)
  require index.reports(all, all_places, positions, origin)
  require voting.is_shortlist(few_places, all_places, contenders_per_recording(rules))
  claim are_contenders(few, all, rules)
}

proof fn fair_to_the_contenders_is_fair(
  decided: Verdict,
  few: [Match],
  all: [Match],
  rules: Rules,
) {
  require are_contenders(few, all, rules), verdict.is_fair(decided, few, rules)
  claim verdict.is_fair(decided, all, rules)
}

proof fn names_are_distinct(index: Index) {
  claim every i in 0..index.names.size {
    every j in 0..i { index.names.key_at(i) != index.names.key_at(j) }
  }
}
