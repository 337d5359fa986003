// Terms for the places that a search finds, and the matches and verdicts that report them.

part of landmarks

// Whether the places are all rivals of each other, and are listed strongest first.
spec fn Index.can_be_judged(self, places: [Place], event_count: Int, rules: Rules) -> Bool {
  (every place in places {
    place.recording < @names.size and place.is_among(event_count)
  })
    and voting.is_strongest_first(places)
    and voting.are_distinct(places)
    and (rules.rivals is :other_places or places.all_distinct(place => place.recording))
}

// Whether this is what decides the events' verdict.
spec fn Index.is_evidence_of(self, evidence: Evidence, events: [Event], rules: Rules) -> Bool {
  timeline.is_query_timeline(events)
    and @evidence_of(events, rules) returns _
    and evidence == @evidence_of(events, rules)
}

// Whether the matches are these places, put in the caller's terms.
spec fn Index.reports(
  self,
  matches: [Match],
  places: [Place],
  positions: [Size],
  origin: Int,
) -> Bool {
  matches.size == places.size
    and every at, place in places { @reports_place(matches[at], place, positions, origin) }
}

spec fn Index.reports_place(
  self,
  found: Match,
  place: Place,
  positions: [Size],
  origin: Int,
) -> Bool {
  place.recording < @names.size
    and place.is_among(positions.size)
    and found.recording == @names.key_at(place.recording)
    and found.offset == place.offset - origin
    and found.landmarks.size == place.ranks.size
    and every nth, rank in place.ranks { found.landmarks[nth] == positions[rank] }
}

// Whether the verdict is the one that these places decide, put in the caller's terms.
spec fn Index.reports_verdict(
  self,
  decided: Verdict,
  places: [Place],
  positions: [Size],
  origin: Int,
  rules: Rules,
) -> Bool {
  match decided {
    :found(winner) => outcome_of(places, rules) is :found
      and places.size >= 1
      and @reports_place(winner, places[0], positions, origin)
    :ambiguous(best, rival) => outcome_of(places, rules) is :ambiguous
      and places.size >= 2
      and @reports_place(best, places[0], positions, origin)
      and @reports_place(rival, places[1], positions, origin)
    :not_found => outcome_of(places, rules) is :not_found
  }
}
