// What a search returns.

// A place that a query may have come from.
pub data Match {
  recording: Text,
  // Where the query's time 0 falls in the recording: recording time = query time + offset.
  offset: Int,
  // The positions in the query of the landmarks that support this match, in time order.
  landmarks: List<Size>,
}

// The number of the query's landmarks that count toward this match.
pub fn Match.support(self) -> Size { @landmarks.size }
