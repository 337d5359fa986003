// Puts landmarks in time order, and pairs the start of each note with a few that follow it.

// A time in the caller's own unit, such as frames or milliseconds. The range keeps the differences
// between times inside an Int, and has room for nanoseconds since 1970.
pub type Time = Int where -(1 << 61) < it < 1 << 61

// How early or late a landmark may be. The range keeps an offset inside an Int when twice this is
// added to it.
pub type Tolerance = Int where 0 <= it < 1 << 59

// Something that happened in a signal. The label says what, such as the frequency bin of a peak.
pub data Landmark { time: Time, label: Int }

// A recording's times are measured from 0, and a query's from its earliest landmark.
pub type EventTime = Int where -(1 << 61) < it < 1 << 62

// A landmark whose time is measured from an origin. It doesn't say where the caller listed it, so a
// search can't depend on that.
pub data Event { time: EventTime, label: Int }

pub spec fn Landmark.is_before(self, other: Landmark) -> Bool {
  @time < other.time or (@time == other.time and @label < other.label)
}

// Whether the positions are those of landmarks in time order, no two of which are equal.
pub spec fn are_in_order(positions: [Size], landmarks: [Landmark]) -> Bool {
  (every position in positions { position < landmarks.size }) and every i in 0..positions.size {
    every j in 0..i { landmarks[positions[j]].is_before(landmarks[positions[i]]) }
  }
}

pub spec fn has_event(events: [Event], label: Int, time: Int) -> Bool {
  any event in events { event.label == label and event.time == time }
}

// Whether this is more of the same held note.
pub spec fn Landmark.continues(self, earlier: Landmark, tolerance: Int) -> Bool {
  @label == earlier.label and 0 < @time - earlier.time <= 2 * tolerance
}

// Whether this continues none of the events.
pub spec fn Event.starts_note(self, events: [Event], tolerance: Int) -> Bool {
  every earlier in events {
    not (@label == earlier.label and 0 < @time - earlier.time <= 2 * tolerance)
  }
}

// Whether a note with this label starts at this time.
pub spec fn has_note_at(events: [Event], label: Int, time: Int, tolerance: Int) -> Bool {
  any event in events {
    event.label == label and event.time == time and event.starts_note(events, tolerance)
  }
}

// Whether a note with this label starts within the tolerance of this time.
pub spec fn has_note_near(events: [Event], label: Int, time: Int, tolerance: Int) -> Bool {
  any event in events {
    event.label == label
      and (event.time - time).abs() <= tolerance
      and event.starts_note(events, tolerance)
  }
}

pub spec fn is_in_time_order(events: [Event]) -> Bool {
  every i in 0..events.size {
    every j in 0..i { events[j].time <= events[i].time }
  }
}

pub spec fn Event.is_before(self, other: Event) -> Bool {
  @time < other.time or (@time == other.time and @label < other.label)
}

// Whether the events are in order of time and then label, and no two are equal.
pub spec fn is_strictly_in_order(events: [Event]) -> Bool {
  every i in 0..events.size {
    every j in 0..i { events[j].is_before(events[i]) }
  }
}

// Whether the positions are in order, and have the first copy of each landmark.
pub spec fn is_order_of(positions: [Size], landmarks: [Landmark]) -> Bool {
  are_in_order(positions, landmarks) and every at in 0..landmarks.size {
    any position in positions { position <= at and landmarks[position] == landmarks[at] }
  }
}

// Returns the landmarks' positions in order of time and then label. Of equal ones, only the first
// is kept. A landmark's index in this order is called its rank.
pub fn in_order(landmarks: [Landmark]) -> List<Size> {
  claim is_order_of(result, landmarks)
  claim never panics
  claim terminates

  var positions: List<Size> = List.filled_by(landmarks.size, position => position)
  positions.sort_by(position => (landmarks[position].time, landmarks[position].label))
  positions.dedup_by(position => landmarks[position])
  positions
}

pub proof fn there_is_one_order(a: [Size], b: [Size], landmarks: [Landmark]) {
  require is_order_of(a, landmarks), is_order_of(b, landmarks)
  claim a == b
}

// Returns the landmarks at these positions, with their times measured from the origin.
pub fn measured_from(origin: Time, landmarks: [Landmark], positions: [Size]) -> List<Event> {
  proved require are_in_order(positions, landmarks)
  proved require origin == 0 or every at in positions { origin <= landmarks[at].time }
  claim is_in_time_order(result)
  claim never panics
  claim terminates

  positions.map(at => Event { time: landmarks[at].time - origin, label: landmarks[at].label })
}

// Returns some of a query's events, with their times measured from the first of them.
pub fn rebased(events: [Event]) -> List<Event> {
  proved require is_query_timeline(events)
  claim is_in_time_order(result)
  claim never panics
  claim terminates

  events.map(event => Event { ..event, time: event.time - events[0].time })
}

pub spec fn is_query_timeline(events: [Event]) -> Bool {
  is_in_time_order(events) and every event in events { event.time >= 0 }
}

pub spec fn is_note_start(rank: Int, events: [Event], tolerance: Int) -> Bool {
  0 <= rank < events.size and events[rank].starts_note(events, tolerance)
}

// Returns the ranks of the events that start a note, in order. Each of the others continues one,
// since it's no more than twice the tolerance after an event with its label.
pub fn note_starts(events: [Event], tolerance: Tolerance) -> List<Size> {
  proved require is_in_time_order(events)
  claim every rank in result { is_note_start(rank, events, tolerance) }
  claim if is_strictly_in_order(events) {
    every rank, event in events { result.has(rank) or not event.starts_note(events, tolerance) }
  }

  claim every i in 0..result.size {
    every j in 0..i { result[j] < result[i] }
  }

  var starts = List<Size>(), last_heard = Map<Int, EventTime>()
  for rank, event in events {
    invariant every earlier in events[..rank] {
      last_heard.get(earlier.label) is some(time) and earlier.time <= time
    }

    // Only an event that was really heard holds a note.
    invariant every label, time in last_heard { has_event(events[..rank], label, time) }

    // So each start that has been passed is listed.
    invariant if is_strictly_in_order(events) {
      every done in 0..rank {
        starts.has(done) or not events[done].starts_note(events, tolerance)
      }
    }

    is_held = last_heard.get(event.label) is some(time) and event.time - time <= 2 * tolerance
    if not is_held { starts.push(rank) }
    last_heard[event.label] = event.time
  }

  starts
}

// Returns the start of each of a query's notes, with time running backwards from the last of them.
pub fn backwards(events: [Event], tolerance: Tolerance) -> List<Event> {
  proved require is_query_timeline(events)
  claim is_in_time_order(result)
  claim if is_strictly_in_order(events) { is_strictly_in_order(result) }
  claim result.is_empty() or result[0].time == 0
  claim if is_strictly_in_order(events) { is_backwards(result, events, tolerance) }

  starts = note_starts(events, tolerance).map(rank => events[rank])
  last = starts.last() else return []
  var mirrored = starts.map(start => Event { ..start, time: last.time - start.time })

  // Just reversing them would put a chord's highest label first, and pair it differently.
  mirrored.sort_by(event => (event.time, event.label))
  mirrored
}

// Whether `back` has the start of each note and no more, each by how long it is before the last.
pub spec fn is_backwards(back: [Event], events: [Event], tolerance: Int) -> Bool {
  end = last_start(events, tolerance)
  (every event in back {
    has_note_at(events, event.label, end - event.time, tolerance)
  })
    and every event in events {
      not event.starts_note(events, tolerance) or has_event(back, event.label, end - event.time)
    }
}

pub spec fn last_start(events: [Event], tolerance: Int) -> Int {
  at = events.find_last_where(event => event.starts_note(events, tolerance)) else return 0
  events[at].time
}

// Two events of a timeline, by rank.
pub data Pair { first: Size, second: Size }

// Pairs the start of each note with the next fan_out that come later. Those at its own time are
// passed over, since a chord would otherwise use up all of its pairs and say nothing about timing.
pub fn pairs(events: [Event], fan_out: Size, tolerance: Tolerance) -> List<Pair> {
  proved require is_in_time_order(events)
  claim every pair in result {
    is_note_start(pair.first, events, tolerance)
      and is_note_start(pair.second, events, tolerance)
      and events[pair.first].time < events[pair.second].time
  }

  starts = note_starts(events, tolerance)
  var found = List<Pair>(), later = 0
  for first in starts {
    while later < starts.size and events[starts[later]].time <= events[first].time { later += 1 }
    for second in starts[later..].first_items(fan_out) { found.push(Pair { first, second }) }
  }

  found
}
