fn events_at(times: [Time]) -> List<Event> {
  timeline(List.filled_by(times.size, label => Landmark { time: times[label], label }), 0)
}

fn ranks(found: [Pair]) -> List<(Int, Int)> {
  found.map(pair => (Int(pair.first), Int(pair.second)))
}

test "a timeline is in order, and keeps the first of equal landmarks" {
  landmarks = [
    Landmark { time: 15, label: 1 },
    Landmark { time: 10, label: 7 },
    Landmark { time: 15, label: 1 },
    Landmark { time: 10, label: -2 },
  ]

  expect timeline(landmarks, 10) == [
    Event { time: 0, label: -2, position: 3 },
    Event { time: 0, label: 7, position: 1 },
    Event { time: 5, label: 1, position: 0 },
  ]
}

test "each event is paired with the next few" {
  expect ranks(pairs(events_at([0, 3, 4, 9]), 2)) == [(0, 1), (0, 2), (1, 2), (1, 3), (2, 3)]
}

test "events at one time aren't paired with each other" {
  expect ranks(pairs(events_at([0, 0, 0, 5]), 1)) == [(0, 3), (1, 3), (2, 3)]
  expect pairs(events_at([4, 4]), 3).is_empty()
  expect pairs(events_at([]), 3).is_empty()
}
