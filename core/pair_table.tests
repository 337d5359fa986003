fn event(time: Int, label: Int) -> Event { Event { time, label } }

test "a pair is found by its labels and spacing, in every recording that has it" {
  var table = PairTable(0)
  table.add_recording([event(10, 1), event(13, 2), event(20, 1), event(23, 2)], 1)
  table.add_recording([event(0, 1), event(4, 2)], 1)
  table.add_recording([event(7, 1), event(10, 2)], 1)

  found = table.lookup(event(100, 1), event(103, 2)).flat_map(list => list.list())
  expect found.map(posting => (Int(posting.recording), posting.time)) == [(0, 10), (0, 20), (2, 7)]
  expect table.lookup(event(0, 2), event(3, 1)).is_empty()
  expect table.lookup(event(0, 1), event(13, 2)).is_empty()
}

test "a lookup finds each spacing that's within twice the tolerance" {
  tolerance = each(0..4)
  stored = each(1..16)
  wanted = each(1..16)
  var table = PairTable(tolerance)
  table.add_recording([event(0, 1), event(stored, 2)], 1)

  lists = table.lookup(event(0, 1), event(wanted, 2))
  count = lists.sum(list => list.count(posting => table.spacings_agree(posting.spacing, wanted)))
  expect count == Int((stored - wanted).abs() <= 2 * tolerance)
}
