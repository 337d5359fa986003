// Puts landmarks in time order, and pairs each with a few that follow it.

// A time in the caller's own unit, such as frames or milliseconds. The range keeps the differences
// between times inside an Int, and has room for nanoseconds since 1970.
pub type Time = Int where -(1 << 61) < it < 1 << 61

// How early or late a landmark may be. The range keeps an offset inside an Int when twice this is
// added to it.
pub type Tolerance = Int where 0 <= it < 1 << 59

// Something that happened in a signal. The label says what, such as the frequency bin of a peak.
pub data Landmark { time: Time, label: Int }

// A landmark whose time is measured from an origin, and its position in the caller's list.
pub data Event { time: Int, label: Int, position: Size }

pub spec fn Landmark.is_before(self, other: Landmark) -> Bool {
  @time < other.time or (@time == other.time and @label < other.label)
}

// Whether the positions are those of landmarks in time order, no two of which are equal.
pub spec fn are_in_order(positions: [Size], landmarks: [Landmark]) -> Bool {
  (every position in positions { position < landmarks.size }) and every i in 0..positions.size {
    every j in 0..i { landmarks[positions[j]].is_before(landmarks[positions[i]]) }
  }
}

pub spec fn is_timeline_of(events: [Event], landmarks: [Landmark]) -> Bool {
  (every event in events { event.position < landmarks.size }) and every i in 0..events.size {
    every j in 0..i {
      landmarks[events[j].position].is_before(landmarks[events[i].position])
    }
  }
}

// Returns the landmarks in order of time and then label. Of equal ones, only the first is kept. An
// event's index in such a timeline is called its rank.
pub fn timeline(landmarks: [Landmark], origin: Time) -> List<Event> {
  claim is_timeline_of(result, landmarks)

  in_order(measured_from(origin, landmarks))
}

pub fn measured_from(origin: Time, landmarks: [Landmark]) -> List<Event> {
  List.filled_by(landmarks.size, position => {
    landmark = landmarks[position]
    Event { time: landmark.time - origin, label: landmark.label, position }
  })
}

fn in_order(take events: List<Event>) -> List<Event> {
  events.sort_by(event => (event.time, event.label))
  events.dedup_by(event => (event.time, event.label))
  events
}

// Two events of a timeline, by rank.
pub data Pair { first: Size, second: Size }

// Pairs each event with the next fan_out that come later. Events at its own time are passed over,
// since a chord would otherwise use up all of its pairs and say nothing about timing.
pub fn pairs(events: [Event], fan_out: Size) -> List<Pair> {
  var found = List<Pair>(), later = 0
  for first, event in events {
    while later < events.size and events[later].time <= event.time { later += 1 }
    for second in later..min(later + fan_out, events.size) { found.push(Pair { first, second }) }
  }

  found
}
