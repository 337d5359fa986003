// Finds which recording a short, noisy excerpt came from, and where, from the landmarks of both.

pub module

must not panic
must terminate

part proofs/backwards
part proofs/breaks
part proofs/gaps
part proofs/held_notes
part proofs/order
part proofs/percentage
part proofs/pieces
part proofs/rivals
part proofs/segments
part proofs/shift

import ./core/pair_table { PairTable }
import ./core/splice { Stretch }
import ./core/timeline { Event }
import ./core/verdict
import ./core/voting { Place, Search }

pub type Time = timeline.Time
pub type Tolerance = timeline.Tolerance
pub type Landmark = timeline.Landmark
pub type Match = verdict.Match
pub type Threshold = verdict.Threshold
pub type Percentage = verdict.Percentage
pub type LongestBreak = verdict.LongestBreak
pub type Rivals = verdict.Rivals
pub type Rules = verdict.Rules
pub type Verdict = verdict.Verdict
pub type Segment = verdict.Segment

// How many later landmarks each landmark is paired with.
pub type FanOut = Size where it >= 1

pub data Settings {
  // How early or late a query's landmark may be and still count, in the same unit as its time.
  tolerance: Tolerance = 0,
  // For recordings. More pairs survive more missing landmarks, and take more memory.
  fan_out: FanOut = 4,
  // For queries. It's larger, so that a pair is still made when extra landmarks come between.
  query_fan_out: FanOut = 12,
}

// A library of recordings that can be searched.
pub type Index { pub readonly settings: Settings, names: Set<Text>, table: PairTable }
  claim @names.size == @table.recording_count and @table.tolerance == @settings.tolerance

pub data NameTaken { name: Text }

NameTaken is Shown {
  fn text(self) -> Text { "the index already has a recording named {@name}" }
}

pub fn Index.new(settings: Settings = Settings {}) -> Index {
  claim result.settings == settings and every name: Text { not result.has(name) }

  Index { settings, names: Set(), table: PairTable(settings.tolerance) }
}

// Adds a recording, whose landmarks may be in any order.
pub fn Index.add(edit self, name: Str, landmarks: [Landmark]) fails NameTaken {
  claim fails == (old self).has(name)
  claim if succeeds { @has(name) } else { identical(self, old self) }
  claim if succeeds { is_copy_of(@recording(name), landmarks) }
  claim @settings == old @settings and every other: Text {
    other == name
      or (@has(other) == (old self).has(other) and @recording(other) == (old self).recording(other))
  }

  if @has(name) { fail NameTaken { name } }
  events = timeline.measured_from(0, landmarks, timeline.in_order(landmarks))
  @table.add_recording(events, @settings.fan_out)
  @names.add(name)
}

pub fn Index.has(self, name: Str) -> Bool { @names.has(name) }

// Estimates the support that the query could get by chance. Played backwards, the starts of its
// notes have the same labels and density, and this is the most support that they get, or else 0.
pub fn Index.chance_level(self, query: [Landmark]) -> Size {
  @chance_level_of(events_of(query, timeline.in_order(query)))
}

// Returns every place that at least min_support of the query's landmarks vote for, strongest first,
// and up to per_recording from each recording. The landmarks may be in any order. With a
// percentage, it only returns those that stand out from the query's chance level.
pub fn Index.matches(
  self,
  query: [Landmark],
  min_support: Size,
  per_recording: Size? = none,
  percentage: Percentage? = none,
) -> List<Match> {
  claim every found in result {
    found.landmarks.size >= min_support and @counts_fairly(found, query)
  }

  claim every found in result { are_note_starts(found.landmarks, query, @settings.tolerance) }
  claim verdict.is_strongest_first(result)
  claim if percentage is some(needed) and @chance_level(query) returns level {
    every found in result { verdict.beats_chance(found, level, needed) }
  }

  positions = timeline.in_order(query)
  var listed = @matches_among(query, positions, min_support, per_recording)

  // Stating this before any are taken away keeps its proof short.
  prove every found in listed { are_note_starts(found.landmarks, query, @settings.tolerance) }
  if percentage is some(needed) and not listed.is_empty() {
    level = @chance_level_of(events_of(query, positions))
    listed.retain(found => verdict.stands_out(found.support(), level, needed))
  }

  listed
}

// Says which recording the query came from, and where, if one place is clearly the best.
pub fn Index.locate(self, query: [Landmark], rules: Rules = Rules {}) -> Verdict {
  claim @all_count_fairly(result, query)
  claim if rules.percentage is some(needed) and @chance_level(query) returns level {
    verdict.best_beats_chance(result, level, needed)
  }

  claim if @matches(query, 0) returns all {
    verdict.is_fair(result, all, rules)
      or (result is :not_found and @are_all_chance(all, query, timeline.in_order(query), rules))
  }

  @verdict_on(query, timeline.in_order(query), rules)
}

// Divides a query that was spliced from several sources into segments, in time order. It takes only
// the first landmark of each note. With a longest break, a segment is cut at its winner's breaks.
//
// Each segment has the verdict that `locate` gives its landmarks alone (proofs/segments.stet). What
// no segment takes in is a gap. If `locate` names a winner for a gap, then that winner has a break,
// and cutting leaves nothing of it (proofs/gaps.stet).
pub fn Index.split(self, query: [Landmark], rules: Rules = Rules {}) -> List<Segment> {
  claim every segment in result { @all_count_fairly(segment.verdict, query) }
  claim every segment in result {
    holds_its_winner(segment, query) and segment.verdict is not :not_found
  }

  claim every segment in result {
    if segment.verdict is :found(winner) { winner.landmarks.size >= rules.min_support }
  }

  claim every segment in result { beats_its_chance(segment, rules) }
  claim every segment in result { not has_break(segment.verdict, query, rules) }
  claim every segment in result {
    are_note_starts([segment.first, segment.last], query, @settings.tolerance)
  }

  claim every i in 0..result.size {
    every j in 0..i { query[result[j].last].is_before(query[result[i].first]) }
  }

  @segments_of(query, note_starts_of(query, @settings.tolerance), rules)
}

// Returns the positions of the first landmarks of the query's notes, in time order.
fn note_starts_of(query: [Landmark], tolerance: Tolerance) -> List<Size> {
  claim is_order_of_notes(result, query, tolerance)

  positions = timeline.in_order(query)
  timeline.note_starts(events_of(query, positions), tolerance).map(rank => positions[rank])
}

// Each function below searches the query's landmarks at some positions, which are in time order.

fn Index.segments_of(self, query: [Landmark], positions: [Size], rules: Rules) -> List<Segment> {
  proved require timeline.are_in_order(positions, query)
  spec pieces = @pieces_of(events_of(query, positions), rules)
  claim @pieces_of(events_of(query, positions), rules) returns _
  claim result.size == pieces.size
  claim every at, piece in pieces { @reports_piece(result[at], piece, query, positions, rules) }

  claim every segment in result { segment.verdict is not :not_found }
  claim every segment in result { beats_its_chance(segment, rules) }
  claim every at, segment in result { not has_break(segment.verdict, query, rules) } by {
    a_segment_has_its_pieces_breaks(self, segment, pieces[at], query, positions, rules)
  }

  claim every segment in result {
    @all_count_fairly(segment.verdict, query) and holds_its_winner(segment, query)
  }

  claim every i in 0..result.size {
    every j in 0..i { query[result[j].last].is_before(query[result[i].first]) }
  }

  @pieces_of(events_of(query, positions), rules).map(piece => {
    proof a_stretch_is_rebased(query, positions, piece.stretch)
    @segment_of(query, positions[piece.stretch.start..piece.stretch.end], piece.evidence, rules)
  })
}

// The evidence has already been found, so this doesn't search again.
fn Index.segment_of(
  self,
  query: [Landmark],
  positions: [Size],
  evidence: Evidence,
  rules: Rules,
) -> Segment {
  require not positions.is_empty()
  proved require timeline.are_in_order(positions, query),
    @can_be_judged(evidence.contenders, positions.size, rules)
  claim @reports_verdict(
    result.verdict,
    evidence.contenders,
    positions,
    start_of(query, positions),
    rules,
  )

  claim holds_its_winner(result, query) and result.chance_level == evidence.chance_level
  claim if @is_evidence_of(evidence, events_of(query, positions), rules) {
    @all_count_fairly(result.verdict, query)
      and (result.verdict is :not_found or beats_its_chance(result, rules))
  }

  Segment {
    first: positions[0],
    last: positions[positions.size - 1],
    verdict: @verdict_by(evidence.contenders, positions, start_of(query, positions), rules),
    chance_level: evidence.chance_level,
  }
}

fn Index.verdict_on(self, query: [Landmark], positions: [Size], rules: Rules) -> Verdict {
  proved require timeline.are_in_order(positions, query)
  claim @all_count_fairly(result, query)
  claim if @matches_among(query, positions, 0, none) returns all {
    verdict.is_fair(result, all, rules)
      or (result is :not_found and @are_all_chance(all, query, positions, rules))
  } by {
    few = @matches_at(
      @evidence_of(events_of(query, positions), rules).contenders,
      positions,
      start_of(query, positions),
    )

    the_evidence_decides(self, query, positions, few, result, rules)
  }

  claim @evidence_of(events_of(query, positions), rules) returns _
  claim @reports_verdict(
    result,
    @evidence_of(events_of(query, positions), rules).contenders,
    positions,
    start_of(query, positions),
    rules,
  )

  evidence = @evidence_of(events_of(query, positions), rules)
  @verdict_by(evidence.contenders, positions, start_of(query, positions), rules)
}

fn Index.verdict_by(
  self,
  contenders: [Place],
  positions: [Size],
  origin: Time,
  rules: Rules,
) -> Verdict {
  proved require @can_be_judged(contenders, positions.size, rules)
  claim @reports_verdict(result, contenders, positions, origin, rules)
  claim @matches_at(contenders, positions, origin) returns _
  claim verdict.is_fair(result, @matches_at(contenders, positions, origin), rules)

  proof names_are_distinct(self)
  verdict.judge(@matches_at(contenders, positions, origin), rules)
}

fn Index.matches_among(
  self,
  query: [Landmark],
  positions: [Size],
  min_support: Size,
  per_recording: Size?,
) -> List<Match> {
  proved require timeline.are_in_order(positions, query)
  claim every found in result {
    found.landmarks.size >= min_support and @counts_fairly(found, query)
  }

  claim verdict.is_strongest_first(result)
  claim result.all_distinct(found => (found.recording[..], found.offset))
  claim if per_recording == 1 { result.all_distinct(found => found.recording[..]) }
  claim @places_of(events_of(query, positions), min_support, per_recording) returns _
  claim @reports(
    result,
    @places_of(events_of(query, positions), min_support, per_recording),
    positions,
    start_of(query, positions),
  )

  places = @places_of(events_of(query, positions), min_support, per_recording)
  proof names_are_distinct(self)
  @matches_at(places, positions, start_of(query, positions))
}

// The places that decide a query's verdict, and its chance level if that had to be measured.
type Evidence { contenders: List<Place>, chance_level: Size? }

// If the strongest place doesn't stand out from chance, there are no contenders at all. Measuring
// chance takes a second search, which is spared if nothing would be found anyway.
fn Index.evidence_of(self, events: [Event], rules: Rules) -> Evidence {
  proved require timeline.is_query_timeline(events)
  claim @can_be_judged(result.contenders, events.size, rules)
  claim every place in result.contenders { place.is_real(@table, events) }

  var contenders = @places_of(events, 0, contenders_per_recording(rules))
  if rules.percentage is some(percentage) and outcome_of(contenders, rules) is not :not_found {
    level = @chance_level_of(events)
    if not verdict.stands_out(contenders[0].ranks.size, level, percentage) { contenders.clear() }
    return Evidence { contenders, chance_level: level }
  }

  Evidence { contenders, chance_level: none }
}

// A stretch, with what decides its verdict as a query of its own.
type Piece { stretch: Stretch, evidence: Evidence }

// A stretch can lose its support when it's judged alone, if its pairs reached outside it, or be too
// short for the margin, or no better than chance. Leaving it out opens a gap, so each gap is judged
// too. Breaks are only cut after that, so that a piece without one is the same either way.
fn Index.pieces_of(self, events: [Event], rules: Rules) -> List<Piece> {
  proved require timeline.is_query_timeline(events)
  claim lie_in_order(result, 0, events.size)
  claim every piece in result { @is_kept(piece, events, rules) }
  claim every piece in result { not piece.has_break(events, rules) }
  claim @leave_out_no_play(result, events, rules)

  unlimited = Rules { ..rules, longest_break: none }
  judged = @pieces_at(events, @stretches_of(events, 0, events.size, unlimited), unlimited)
  var uncut = @with_gaps_judged(judged, events, unlimited)
  if rules.percentage is not none { uncut = @with_faint_plays(uncut, events, unlimited) }
  if rules.longest_break is none { return uncut }

  proof looser_rules_keep_them(self, uncut, events, unlimited, rules)
  @with_gaps_judged(@cut_at_breaks(uncut, events, rules), events, rules)
}

// Judges each stretch by itself, and leaves out those that aren't found.
fn Index.pieces_at(self, events: [Event], stretches: [Stretch], rules: Rules) -> List<Piece> {
  proved require timeline.is_query_timeline(events), splice.are_in_order(stretches, 0, events.size)
  claim lie_in_order(result, 0, events.size)
  claim every piece in result {
    stretches.has(piece.stretch) and @is_kept(piece, events, rules)
  }

  claim every piece: Piece {
    if stretches.has(piece.stretch) and @is_kept(piece, events, rules) { result.has(piece) }
  }

  stretches
    .map(stretch => @piece_at(events, stretch, rules))
    .filter(piece => outcome_of(piece.evidence.contenders, rules) is not :not_found)
}

// Many short chance matches can take a faint play's stretch, and then be left out. So this divides
// the gaps again with twice the minimum support, then with four times, and so on.
fn Index.with_faint_plays(self, pieces: [Piece], events: [Event], rules: Rules) -> List<Piece> {
  proved require timeline.is_query_timeline(events), lie_in_order(pieces, 0, events.size)
  claim lie_in_order(result, 0, events.size)
  claim every piece in result { pieces.has(piece) or @is_kept(piece, events, rules) }
  claim result == pieces or @leave_out_no_play(result, events, rules)

  var found = copy pieces, stricter = rules
  while stricter.min_support <= events.size / 2 {
    decreases events.size - stricter.min_support
    invariant is_as_strict(stricter, rules)
    invariant lie_in_order(found, 0, events.size)
    invariant every piece in found { pieces.has(piece) or @is_kept(piece, events, rules) }
    invariant found == pieces or @leave_out_no_play(found, events, rules)

    stricter.min_support *= 2
    more = @with_gaps_divided(found, events, stricter) else break
    proof looser_rules_keep_them(self, more, events, stricter, rules)
    if more.size > found.size { found = @with_gaps_judged(more, events, rules) }
  }

  found
}

// Divides each gap between the pieces, and adds the stretches that are found. Returns none if no
// gap has a stretch at all, since a higher minimum support wouldn't give one either.
fn Index.with_gaps_divided(self, pieces: [Piece], events: [Event], rules: Rules) -> List<Piece>? {
  proved require timeline.is_query_timeline(events), lie_in_order(pieces, 0, events.size)
  claim if result is some(more) {
    lie_in_order(more, 0, events.size)
      and every piece in more { pieces.has(piece) or @is_kept(piece, events, rules) }
  }

  var done = List<Piece>(), has_stretch = false
  for gap in 0..pieces.size + 1 {
    start = done.last()?.stretch.end else 0
    end = pieces.get(gap)?.stretch.start else events.size
    stretches = @stretches_of(events, start, end, rules)
    if not stretches.is_empty() { has_stretch = true }
    done.append(@pieces_at(events, stretches, rules))
    if pieces.get(gap) is some(next) { done.push(next) }
  }

  if has_stretch { done } else { none }
}

// Adds pieces in the gaps between these, until no gap has a winner that survives cutting.
fn Index.with_gaps_judged(self, pieces: [Piece], events: [Event], rules: Rules) -> List<Piece> {
  proved require timeline.is_query_timeline(events), lie_in_order(pieces, 0, events.size)
  claim lie_in_order(result, 0, events.size)
  claim every piece in pieces { result.has(piece) }
  claim every piece in result { pieces.has(piece) or not piece.has_break(events, rules) }
  claim every piece in result { pieces.has(piece) or @is_kept(piece, events, rules) }
  claim @leave_out_no_play(result, events, rules)

  // The earliest piece that's waiting is the last in its list.
  var done = List<Piece>(), waiting = pieces.reversed(), reached = 0
  loop {
    decreases (events.size - reached, waiting.last()?.stretch.start else events.size)
    invariant 0 <= reached <= events.size and reached == start_of_gap(done, done.size)
    invariant lie_in_order(done, 0, reached)
    invariant lie_in_order(waiting.reversed(), reached, events.size)
    invariant every piece in pieces { done.has(piece) or waiting.has(piece) }
    invariant every piece in done { pieces.has(piece) or not piece.has_break(events, rules) }
    invariant every piece in waiting { pieces.has(piece) or not piece.has_break(events, rules) }
    invariant every piece in done { pieces.has(piece) or @is_kept(piece, events, rules) }
    invariant every piece in waiting { pieces.has(piece) or @is_kept(piece, events, rules) }
    invariant every gap, piece in done {
      @holds_no_play(events, start_of_gap(done, gap), piece.stretch.start, rules)
    }

    end = waiting.last()?.stretch.start else events.size
    found = @plays_between(events, reached, end, rules)
    if found.is_empty() {
      next = waiting.pop() else return done
      reached = next.stretch.end
      done.push(next)
    } else {
      waiting.append(found.reversed())
    }
  }
}

// Returns what cutting leaves of a gap's winners. If that's nothing, it tries what's on either side
// of each in the same way, so that a weaker play there isn't left out along with them.
fn Index.plays_between(self, events: [Event], start: Size, end: Size, rules: Rules) -> List<Piece> {
  proved require timeline.is_query_timeline(events), start <= end <= events.size
  claim lie_in_order(result, start, end)
  claim every piece in result {
    @is_kept(piece, events, rules) and not piece.has_break(events, rules)
  }

  claim if result.is_empty() { @holds_no_play(events, start, end, rules) }

  // The earliest piece that's left out is the last in its list.
  var found = List<Piece>(), left_out = List<Piece>(), reached = start
  loop {
    decreases (end - reached, left_out.last()?.stretch.start else end)
    invariant start <= reached <= end and lie_in_order(found, start, reached)
    invariant lie_in_order(left_out.reversed(), reached, end)
    invariant every piece in found {
      @is_kept(piece, events, rules) and not piece.has_break(events, rules)
    }

    invariant (reached == start and left_out.is_empty())
      or @holds_no_play(events, start, end, rules)

    winners = @winning_pieces(events, reached, left_out.last()?.stretch.start else end, rules)
    plays = winners.filter(piece => piece.parts(events, rules) is none)
    prove every piece in winners { piece.has_break(events, rules) or plays.has(piece) }
    if plays.is_empty() and not winners.is_empty() {
      left_out.append(winners.reversed())
    } else {
      found.append(plays)
      passed = left_out.pop() else return found
      reached = passed.stretch.end
    }
  }
}

// Replaces each piece whose winner has a break with its parts, until none has one.
fn Index.cut_at_breaks(self, pieces: [Piece], events: [Event], rules: Rules) -> List<Piece> {
  proved require timeline.is_query_timeline(events), lie_in_order(pieces, 0, events.size)
  proved require every piece in pieces { piece.is_among(events.size) }
  claim lie_in_order(result, end_of_gap(pieces, 0, events.size), start_of_gap(pieces, pieces.size))
  claim every piece in pieces { piece.has_break(events, rules) or result.has(piece) }
  claim every piece in result { not piece.has_break(events, rules) }
  claim if result.is_empty() {
    every piece in pieces { not @survives_cutting(piece, events, rules) }
  }

  claim every piece in result { pieces.has(piece) or @is_kept(piece, events, rules) }

  // The earliest piece that's waiting is the last in its list.
  var done = List<Piece>(), waiting = pieces.reversed()
  spec start = end_of_gap(pieces, 0, events.size)
  spec end = start_of_gap(pieces, pieces.size)
  while waiting.pop() is some(piece) {
    decreases (
      events.size - (waiting.last()?.stretch.start else events.size),
      waiting.last()?.stretch.end else 0,
    )
    invariant every given in pieces {
      given.has_break(events, rules) or done.has(given) or waiting.has(given)
    }

    invariant every other in done { not other.has_break(events, rules) }
    invariant if done.is_empty()
        and (every other in waiting { not @survives_cutting(other, events, rules) }) {
      every given in pieces { not @survives_cutting(given, events, rules) }
    }

    invariant lie_in_order(done, start, end)
    invariant lie_in_order(waiting.reversed(), max(start, start_of_gap(done, done.size)), end)
    invariant every other in done { pieces.has(other) or @is_kept(other, events, rules) }
    invariant every other in waiting { pieces.has(other) or @is_kept(other, events, rules) }

    if piece.parts(events, rules) is some(parts) {
      waiting.append(@pieces_at(events, parts, rules).reversed())
    } else {
      done.push(piece)
    }
  }

  done
}

// Returns a stretch for each of the winner's runs, if there's a winner and it has a break.
fn Piece.parts(self, events: [Event], rules: Rules) -> List<Stretch>? {
  proved require @is_among(events.size)
  claim (result is not none) == @has_break(events, rules)
  claim if result is some(parts) {
    splice.are_in_order(parts, @stretch.start, @stretch.end)
      and every part in parts { part != @stretch }
  }

  claim if result is some(parts) {
    every run: Stretch {
      if @has_run(run, events, rules) { parts.has(run) }
    }
  }

  longest_break = try rules.longest_break
  winner = try @winner(events, rules)
  prove splice.times_at(winner.ranks, events) == @winners_times(events, rules)
  runs = splice.runs(winner.ranks, events, longest_break)
  if runs.size > 1 { runs } else { none }
}

// Returns the parts of a gap's winner, and those of its recording's other plays that are as strong.
// Searching the whole gap again for each would take minutes on a jingle. They're taken in the order
// that they would win in, or one that's left out could keep getting in the next winner's way.
fn Index.winning_pieces(
  self,
  events: [Event],
  start: Size,
  end: Size,
  rules: Rules,
) -> List<Piece> {
  proved require timeline.is_query_timeline(events), start <= end <= events.size
  claim lie_in_order(result, start, end)
  claim every piece in result { @is_kept(piece, events, rules) }
  claim if (every piece in result { piece.has_break(events, rules) }) {
    @holds_no_play(events, start, end, rules)
  }

  first = @winning_piece(events, start, end, rules) else return []
  var earlier = List<Piece>(), later = @parts_or_whole(first, events, rules)

  // Where other places are rivals, none is as strong as the winner.
  if rules.rivals is :other_places { return later }

  as_strong = Rules { ..rules, min_support: first.evidence.contenders[0].ranks.size }
  for place in @places_of(events[start..end], as_strong.min_support, none) {
    invariant later.size > 0 and lie_in_order(later, start, end)
    invariant lie_in_order(earlier.reversed(), start, later[0].stretch.start)
    invariant every piece in earlier { @is_kept(piece, events, rules) }
    invariant every piece in later { @is_kept(piece, events, rules) }
    invariant not later[0].has_break(events, rules) or @holds_no_play(events, start, end, rules)

    core = Stretch {
      start: start + place.ranks[0],
      end: start + place.ranks[place.ranks.size - 1] + 1,
    }

    taken_from = earlier.last()?.stretch.start else later[0].stretch.start
    taken_to = later[later.size - 1].stretch.end
    if @piece_around(events, core, start, taken_from, as_strong) is some(piece) {
      proof looser_rules_keep_them(self, [piece], events, as_strong, rules)
      earlier.append(@parts_or_whole(piece, events, rules).reversed())
    } else if @piece_around(events, core, taken_to, end, as_strong) is some(piece) {
      proof looser_rules_keep_them(self, [piece], events, as_strong, rules)
      later.append(@parts_or_whole(piece, events, rules))
    }
  }

  earlier.reversed() + later
}

// If cutting leaves nothing of the piece, it stays whole, to mark what has been tried.
fn Index.parts_or_whole(self, piece: Piece, events: [Event], rules: Rules) -> List<Piece> {
  proved require timeline.is_query_timeline(events), piece.is_among(events.size)
  claim result.size > 0 and lie_in_order(result, piece.stretch.start, piece.stretch.end)
  claim every part in result { part == piece or @is_kept(part, events, rules) }
  claim if result[0].has_break(events, rules) { not @survives_cutting(piece, events, rules) }

  parts = @cut_at_breaks([piece], events, rules)
  if parts.is_empty() { [piece] } else { parts }
}

// If the core is in start..end, looks for a winner among the events there that its pairs can reach.
fn Index.piece_around(
  self,
  events: [Event],
  core: Stretch,
  start: Size,
  end: Size,
  rules: Rules,
) -> Piece? {
  proved require timeline.is_query_timeline(events), end <= events.size
  claim if result is some(piece) {
    start <= piece.stretch.start and piece.stretch.end <= end and @is_kept(piece, events, rules)
  }

  if core.start < start or end < core.end { return none }
  reach = core.reach(events, @settings.query_fan_out)
  @winning_piece(events, max(reach.start, start), min(reach.end, end), rules)
}

// If the events in start..end have a winner, returns a piece of them that has the very same one. It
// only reaches past the winner's own events at an end where losing one more would change that.
fn Index.winning_piece(self, events: [Event], start: Size, end: Size, rules: Rules) -> Piece? {
  proved require timeline.is_query_timeline(events), start <= end <= events.size
  claim if result is some(piece) {
    start <= piece.stretch.start and piece.stretch.end <= end and @is_kept(piece, events, rules)
  }

  claim @holds_no_play(events, start, end, rules)
    or (result is some(piece) and @survives_cutting(piece, events, rules))

  if start == end { return none }
  var piece = @piece_at(events, Stretch { start, end }, rules)
  winner = try piece.winner(events, rules)
  core = Stretch { start: winner.ranks[0], end: winner.ranks[winner.ranks.size - 1] + 1 }

  spec whole = piece
  var untried = piece.stretch.trims(core).reversed()
  while untried.pop() is some(stretch) {
    decreases (piece.stretch.end - piece.stretch.start, untried.size)
    invariant start <= piece.stretch.start
      and piece.stretch.end <= end
      and @is_kept(piece, events, rules)
    invariant piece.winner(events, rules) == winner
    invariant every trim in untried {
      piece.stretch.holds(trim) and trim.holds(core) and trim != piece.stretch
    }

    shorter = @piece_at(events, stretch, rules)
    if shorter.winner(events, rules) == winner {
      piece = shorter
      untried = stretch.trims(core).reversed()
    }
  }

  proof cutting_goes_by_the_winner(self, whole, piece, events, rules)
  piece
}

fn Index.piece_at(self, events: [Event], stretch: Stretch, rules: Rules) -> Piece {
  proved require timeline.is_query_timeline(events), stretch.end <= events.size
  claim result.stretch == stretch and result.is_among(events.size)
  claim @is_evidence_of(
    result.evidence,
    timeline.rebased(events[stretch.start..stretch.end]),
    rules,
  )

  alone = timeline.rebased(events[stretch.start..stretch.end])
  Piece { stretch, evidence: @evidence_of(alone, rules) }
}

// A piece's winner, by the whole query's ranks and clock, so that two pieces' can be compared.
type Winner { recording: Size, offset: i128, ranks: List<Size> }

fn Piece.winner(self, events: [Event], rules: Rules) -> Winner? {
  proved require @is_among(events.size)
  claim (result is none) == (outcome_of(@evidence.contenders, rules) is not :found)
  claim if result is some(winner) {
    winner.ranks.size > 0
      and @stretch.start <= winner.ranks[0] <= winner.ranks[winner.ranks.size - 1] < @stretch.end
  }

  if outcome_of(@evidence.contenders, rules) is not :found { return none }
  place = @evidence.contenders[0]
  Winner {
    recording: place.recording,
    offset: i128(place.offset) - events[@stretch.start].time,
    ranks: place.ranks.map(rank => @stretch.start + rank),
  }
}

fn outcome_of(contenders: [Place], rules: Rules) -> verdict.Outcome {
  claim never panics
  claim terminates

  verdict.outcome_of(contenders.map(place => place.ranks.size), rules)
}

// A place hides weaker ones at nearby offsets, even those in another part of the query, as when a
// source comes back with its clock a little late. So each gap is searched again by itself.
fn Index.stretches_of(
  self,
  events: [Event],
  start: Size,
  end: Size,
  rules: Rules,
) -> List<Stretch> {
  proved require timeline.is_in_time_order(events), start <= end <= events.size
  claim splice.are_in_order(result, start, end)

  // The earliest stretch that's waiting is the last in its list.
  var done = List<Stretch>(), waiting = List<Stretch>(), reached = start
  loop {
    decreases (end - reached, gap_end(waiting, end))
    invariant start <= reached <= end and splice.are_in_order(done, start, reached)
    invariant splice.are_in_order(waiting.reversed(), reached, end)

    found = @stretches_between(events, reached, gap_end(waiting, end), rules)
    if found.is_empty() {
      next = waiting.pop() else return done
      done.push(next)
      reached = next.end
    } else {
      waiting.append(found.reversed())
    }
  }
}

fn gap_end(waiting: [Stretch], end: Size) -> Size { waiting.last()?.start else end }

fn Index.stretches_between(
  self,
  events: [Event],
  start: Size,
  end: Size,
  rules: Rules,
) -> List<Stretch> {
  proved require timeline.is_in_time_order(events), start <= end <= events.size
  claim splice.are_in_order(result, start, end)

  places = @places_of(events[start..end], rules.min_support, none)
  splice.divide(places, end - start, rules.min_support)
    .map(stretch => Stretch { start: start + stretch.start, end: start + stretch.end })
}

fn Index.chance_level_of(self, events: [Event]) -> Size {
  proved require timeline.is_query_timeline(events)

  places = @places_of(timeline.backwards(events, @settings.tolerance), 0, 1)
  places.first()?.ranks.size else 0
}

fn Index.places_of(self, events: [Event], min_support: Size, per_recording: Size?) -> List<Place> {
  proved require timeline.is_in_time_order(events)

  voting.find_places(@table, events, Search {
    fan_out: @settings.query_fan_out,
    min_support,
    per_recording,
  })
}

// Only the two strongest matches decide a verdict, so no more are needed from any one recording.
fn contenders_per_recording(rules: Rules) -> Size {
  match rules.rivals {
    :other_places => 2
    :other_recordings => 1
  }
}

// A query is searched with its times measured from its start, so that its clock can't affect what's
// found. The start is only used again to report offsets.
fn events_of(query: [Landmark], positions: [Size]) -> List<Event> {
  proved require timeline.are_in_order(positions, query)
  claim result.size == positions.size and timeline.is_in_time_order(result)
  claim every rank, event in result {
    event.label == query[positions[rank]].label
      and event.time == query[positions[rank]].time - start_of(query, positions)
  }

  claim never panics
  claim terminates

  timeline.measured_from(start_of(query, positions), query, positions)
}

fn start_of(query: [Landmark], positions: [Size]) -> Time {
  proved require timeline.are_in_order(positions, query)
  claim if positions.size > 0 { result == query[positions[0]].time }
  claim never panics

  if positions.first() is some(first) { query[first].time } else { 0 }
}

fn Index.matches_at(self, places: [Place], positions: [Size], origin: Time) -> List<Match> {
  proved require every place in places {
    place.recording < @names.size and place.is_among(positions.size)
  }

  claim @reports(result, places, positions, origin)

  places.map(place => @match_at(place, positions, origin))
}

fn Index.match_at(self, place: Place, positions: [Size], origin: Time) -> Match {
  proved require place.recording < @names.size, place.is_among(positions.size)

  Match {
    recording: @names.key_at(place.recording),
    offset: place.offset - origin,
    landmarks: place.ranks.map(rank => positions[rank]),
  }
}

// Whether the matches are these places, put in the caller's terms.
spec fn Index.reports(
  self,
  matches: [Match],
  places: [Place],
  positions: [Size],
  origin: Int,
) -> Bool {
  matches.size == places.size
    and every at, place in places { @reports_place(matches[at], place, positions, origin) }
}

spec fn Index.reports_place(
  self,
  found: Match,
  place: Place,
  positions: [Size],
  origin: Int,
) -> Bool {
  place.recording < @names.size
    and place.is_among(positions.size)
    and found.recording == @names.key_at(place.recording)
    and found.offset == place.offset - origin
    and found.landmarks.size == place.ranks.size
    and every nth, rank in place.ranks { found.landmarks[nth] == positions[rank] }
}

// The landmarks that were added under this name.
spec fn Index.recording(self, name: Str) -> [Event] {
  if @names.position(name) is some(number) { @table.recordings[number] } else { [] }
}

spec fn is_copy_of(events: [Event], landmarks: [Landmark]) -> Bool {
  (every landmark in landmarks { timeline.has_event(events, landmark.label, landmark.time) })
    and every event in events {
      any landmark in landmarks {
        landmark.time == event.time and landmark.label == event.label
      }
    }
}

// Whether the match counts no landmark twice, of the query or of its recording, and only counts one
// where the recording starts such a note.
spec fn Index.counts_fairly(self, found: Match, query: [Landmark]) -> Bool {
  timeline.are_in_order(found.landmarks, query)
    and are_apart(found.landmarks, query, @settings.tolerance)
    and every position in found.landmarks {
      heard = query[position]
      timeline.has_note_near(
        @recording(found.recording),
        heard.label,
        heard.time + found.offset,
        @settings.tolerance,
      )
    }
}

// Whether no one landmark could be within the tolerance of two of those at these positions.
spec fn are_apart(positions: [Size], query: [Landmark], tolerance: Int) -> Bool {
  (every position in positions { position < query.size }) and every i in 0..positions.size {
    every j in 0..i {
      query[positions[i]].label != query[positions[j]].label
        or (query[positions[i]].time - query[positions[j]].time).abs() > 2 * tolerance
    }
  }
}

// Whether none of the landmarks at these positions continues another of the query's.
spec fn are_note_starts(positions: [Size], query: [Landmark], tolerance: Int) -> Bool {
  every position in positions {
    position < query.size
      and every earlier in query { not query[position].continues(earlier, tolerance) }
  }
}

spec fn Index.all_count_fairly(self, decided: Verdict, query: [Landmark]) -> Bool {
  match decided {
    :found(winner) => @counts_fairly(winner, query)
    :ambiguous(best, rival) => @counts_fairly(best, query) and @counts_fairly(rival, query)
    :not_found => true
  }
}

// Whether all of the winner's landmarks lie between the segment's first and last.
spec fn holds_its_winner(segment: Segment, query: [Landmark]) -> Bool {
  segment.first < query.size
    and segment.last < query.size
    and if segment.verdict is :found(winner) {
      every position in winner.landmarks {
        position < query.size
          and not query[position].is_before(query[segment.first])
          and not query[segment.last].is_before(query[position])
      }
    } else {
      true
    }
}

// Whether there's a percentage, and none of these matches stands out by it from the query's chance.
spec fn Index.are_all_chance(
  self,
  all: [Match],
  query: [Landmark],
  positions: [Size],
  rules: Rules,
) -> Bool {
  timeline.are_in_order(positions, query)
    and rules.percentage is some(needed)
    and if @chance_level_of(events_of(query, positions)) returns level {
      every found in all { not verdict.beats_chance(found, level, needed) }
    }
}

// Whether the segment gives a chance level just when there's a percentage, and stands out from it.
spec fn beats_its_chance(segment: Segment, rules: Rules) -> Bool {
  needed = rules.percentage else return segment.chance_level is none
  segment.chance_level is some(level) and verdict.best_beats_chance(segment.verdict, level, needed)
}
