fn events_at(times: [Time]) -> List<Event> {
  List.filled_by(times.size, label => Event { time: times[label], label })
}

fn ranks(found: [Pair]) -> List<(Int, Int)> {
  found.map(pair => (Int(pair.first), Int(pair.second)))
}

test "a timeline is in order, and keeps the first of equal landmarks" {
  landmarks = [
    Landmark { time: 15, label: 1 },
    Landmark { time: 10, label: 7 },
    Landmark { time: 15, label: 1 },
    Landmark { time: 10, label: -2 },
  ]

  expect in_order(landmarks) == [3, 1, 0]
  expect measured_from(10, landmarks, in_order(landmarks))
    == [Event { time: 0, label: -2 }, Event { time: 0, label: 7 }, Event { time: 5, label: 1 }]
}

test "each event is paired with the next few" {
  expect ranks(pairs(events_at([0, 3, 4, 9]), 2, 0)) == [(0, 1), (0, 2), (1, 2), (1, 3), (2, 3)]
}

test "events at one time aren't paired with each other" {
  expect ranks(pairs(events_at([0, 0, 0, 5]), 1, 0)) == [(0, 3), (1, 3), (2, 3)]
  expect pairs(events_at([4, 4]), 3, 0).is_empty()
  expect pairs(events_at([]), 3, 0).is_empty()
}
