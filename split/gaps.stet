// Walks over the gaps between pieces, for each stage that looks in them.

part of landmarks

// The events with ranks in start..end, which no piece takes in. Unlike a stretch, it may be empty.
type Gap { start: Size, end: Size } where start <= end

fn whole_of(events: [Event]) -> Gap { Gap { start: 0, end: events.size } }

fn Gap.holds(self, stretch: Stretch) -> Bool { @start <= stretch.start and stretch.end <= @end }

// Visits gaps in time order, including those that open as pieces are inserted. The pieces that are
// still ahead are kept backwards, so that the next one is the last in its list.
type GapWalk { reached: Size, end: Size, ahead: List<Piece> }
  claim @reached <= @end and lie_in_order(@ahead.reversed(), @reached, @end)

// Starts at the first of the gaps that the pieces leave in the whole.
fn GapWalk.new(whole: Gap, pieces: [Piece] = []) -> GapWalk {
  proved require lie_in_order(pieces, whole.start, whole.end)

  GapWalk { reached: whole.start, end: whole.end, ahead: pieces.reversed() }
}

fn GapWalk.gap(self) -> Gap {
  Gap { start: @reached, end: @ahead.last()?.stretch.start else @end }
}

// Puts pieces in the current gap. The walk carries on from the gap before the first of them.
fn GapWalk.insert(edit self, pieces: [Piece]) {
  proved require lie_in_order(pieces, @gap().start, @gap().end)

  @ahead.append(pieces.reversed())
}

// Moves to the next gap, and returns the piece that it passed. After the last gap, there's none.
fn GapWalk.advance(edit self) -> Piece? {
  next = try @ahead.pop()
  @reached = next.stretch.end
  next
}
