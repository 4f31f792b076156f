part of polygon

// A height that goes evenly from `start` to `end` is zero at this share of the way.
proof fn share_is_at_zero(start: F64, end: F64) {
  require start.abs() <= 1000.0, end.abs() <= 1000.0, (start >= 0.0) != (end >= 0.0)

  share = start / (start - end)
  claim 0.0 <= share <= 1.0
  claim (start - share * (start - end)).abs() <= 1e-11
}

proof fn height_is_linear(edge: Segment, line: Line, share: F64) {
  require is_plate_sized(edge, line), 0.0 <= share <= 1.0

  (start, end) = (line.height_of(edge.from), line.height_of(edge.to))
  claim (line.height_of(edge.from.toward(edge.to, share)) - (start - share * (start - end))).abs()
    <= 1e-10
}

proof fn stays_on_edge(edge: Segment, line: Line, share: F64) {
  require is_plate_sized(edge, line), 0.0 <= share <= 1.0

  point = edge.from.toward(edge.to, share)
  claim (edge.to - edge.from).turned_right().dot(point - edge.from).abs() <= 1e-9
}

proof fn stays_between(from: F64, to: F64, share: F64) {
  require from.abs() <= 100.0, to.abs() <= 100.0, 0.0 <= share <= 1.0
  claim is_between(from + (to - from) * share, from, to)
}
