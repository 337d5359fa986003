// Reports places as matches and verdicts, by the caller's names, clock and positions. Each function
// takes the positions of the query's landmarks that are searched, in time order.

part of landmarks

fn Index.matches_among(
  self,
  query: [Landmark],
  positions: [Size],
  min_support: Size,
  per_recording: Size?,
) -> List<Match> {
  proved require timeline.are_in_order(positions, query)
  claim every found in result {
    found.landmarks.size >= min_support and @counts_fairly(found, query)
  }

  claim verdict.is_strongest_first(result)
  claim result.all_distinct(found => (found.recording[..], found.offset))
  claim if per_recording == 1 { result.all_distinct(found => found.recording[..]) }
  claim @places_of(events_of(query, positions), min_support, per_recording) returns _
  claim @reports(
    result,
    @places_of(events_of(query, positions), min_support, per_recording),
    positions,
    start_of(query, positions),
  )

  places = @places_of(events_of(query, positions), min_support, per_recording)
  proof names_are_distinct(self)
  @matches_at(places, positions, start_of(query, positions))
}

fn Index.verdict_on(self, query: [Landmark], positions: [Size], rules: Rules) -> Verdict {
  proved require timeline.are_in_order(positions, query)
  claim @all_count_fairly(result, query)
  claim if @matches_among(query, positions, 0, none) returns all {
    verdict.is_fair(result, all, rules)
      or (result is :not_found and @are_all_chance(all, query, positions, rules))
  } by {
    few = @matches_at(
      @evidence_of(events_of(query, positions), rules).contenders,
      positions,
      start_of(query, positions),
    )

    the_evidence_decides(self, query, positions, few, result, rules)
  }

  claim @evidence_of(events_of(query, positions), rules) returns _
  claim @reports_verdict(
    result,
    @evidence_of(events_of(query, positions), rules).contenders,
    positions,
    start_of(query, positions),
    rules,
  )

  evidence = @evidence_of(events_of(query, positions), rules)
  @verdict_by(evidence.contenders, positions, start_of(query, positions), rules)
}

fn Index.verdict_by(
  self,
  contenders: [Place],
  positions: [Size],
  origin: Time,
  rules: Rules,
) -> Verdict {
  proved require @can_be_judged(contenders, positions.size, rules)
  claim @reports_verdict(result, contenders, positions, origin, rules)
  claim @matches_at(contenders, positions, origin) returns _
  claim verdict.is_fair(result, @matches_at(contenders, positions, origin), rules)

  proof names_are_distinct(self)
  verdict.judge(@matches_at(contenders, positions, origin), rules)
}

fn Index.matches_at(self, places: [Place], positions: [Size], origin: Time) -> List<Match> {
  proved require every place in places {
    place.recording < @names.size and place.is_among(positions.size)
  }

  claim @reports(result, places, positions, origin)

  places.map(place => @match_at(place, positions, origin))
}

fn Index.match_at(self, place: Place, positions: [Size], origin: Time) -> Match {
  proved require place.recording < @names.size, place.is_among(positions.size)

  Match {
    recording: @names.key_at(place.recording),
    offset: place.offset - origin,
    landmarks: place.ranks.map(rank => positions[rank]),
  }
}
