// Chooses the stretches that explain the most of a query.

part of landmarks

// A place hides weaker ones at nearby offsets, even those in another part of the query, as when a
// source comes back with its clock a little late. So each gap is searched again by itself.
fn Index.stretches_of(
  self,
  events: [Event],
  start: Size,
  end: Size,
  rules: Rules,
) -> List<Stretch> {
  proved require timeline.is_in_time_order(events), start <= end <= events.size
  claim splice.are_in_order(result, start, end)

  // The earliest stretch that's waiting is the last in its list.
  var done = List<Stretch>(), waiting = List<Stretch>(), reached = start
  loop {
    decreases (end - reached, gap_end(waiting, end))
    invariant start <= reached <= end and splice.are_in_order(done, start, reached)
    invariant splice.are_in_order(waiting.reversed(), reached, end)

    found = @stretches_between(events, reached, gap_end(waiting, end), rules)
    if found.is_empty() {
      next = waiting.pop() else return done
      done.push(next)
      reached = next.end
    } else {
      waiting.append(found.reversed())
    }
  }
}

fn gap_end(waiting: [Stretch], end: Size) -> Size { waiting.last()?.start else end }

fn Index.stretches_between(
  self,
  events: [Event],
  start: Size,
  end: Size,
  rules: Rules,
) -> List<Stretch> {
  proved require timeline.is_in_time_order(events), start <= end <= events.size
  claim splice.are_in_order(result, start, end)

  places = @places_of(events[start..end], rules.min_support, none)
  splice.divide(places, end - start, rules.min_support)
    .map(stretch => Stretch { start: start + stretch.start, end: start + stretch.end })
}
