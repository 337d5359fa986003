// What tests/ can't reach, since it only sees the public names.

fn pieces_from(bounds: [(Size, Size)]) -> List<Piece> {
  bounds.map(((start, end)) => Piece {
    stretch: Stretch { start, end },
    evidence: Evidence { contenders: [], chance_level: none },
  })
}

// Finishes the walk, and lists each gap that it visits and each piece that it passes.
fn rest_of(take walk: GapWalk) -> Text {
  var seen = ""
  loop {
    seen.add("{walk.gap().start}..{walk.gap().end}")
    passed = walk.advance() else return seen
    seen.add(" [{passed.stretch.start}..{passed.stretch.end}] ")
  }
}

test "a walk visits the gap on each side of every piece, even an empty one" {
  whole = Gap { start: 2, end: 9 }
  expect rest_of(GapWalk(whole)) == "2..9"
  expect rest_of(GapWalk(whole, pieces_from([(2, 4), (4, 5), (7, 8)])))
    == "2..2 [2..4] 4..4 [4..5] 5..7 [7..8] 8..9"
}

test "a walk visits the gaps that inserted pieces open, before the rest" {
  var walk = GapWalk(Gap { start: 0, end: 12 }, pieces_from([(1, 2), (9, 10)]))
  _ = walk.advance()
  walk.insert(pieces_from([(3, 4), (6, 8)]))
  expect rest_of(walk) == "2..3 [3..4] 4..6 [6..8] 8..9 [9..10] 10..12"
}
