part of footprint

// A line with all of one footprint's corners on one side, and all of another's on the other, has
// every average of those corners on the same sides.
proof fn edge_parts(one: Footprint, other: Footprint, p: Blend, q: Blend) {
  require one.has_edge_against(other), p.is_in(one), q.is_in(other)
  claim not p.is_same_point(q)

  prove every edge in 0..one.corners.size {
    if one.edge_shuts_out(edge, other) { not p.is_same_point(q) }
  } by {
    line_parts(one.corners[edge], one.corners[(edge + 1) % one.corners.size], p, q)
  }
}

proof fn line_parts(from: GridPoint, to: GridPoint, p: Blend, q: Blend) {
  require p.of_a >= 0, p.of_b >= 0, p.of_c >= 0, q.of_a >= 0, q.of_b >= 0, q.of_c >= 0
  require q.weight() > 0
  require side_of(from, to, p.a) >= 0, side_of(from, to, p.b) >= 0, side_of(from, to, p.c) >= 0
  require side_of(from, to, q.a) < 0, side_of(from, to, q.b) < 0, side_of(from, to, q.c) < 0
  claim not p.is_same_point(q)

  side_is_linear(from, to, p)
  side_is_linear(from, to, q)
  prove blended_side(from, to, p) >= 0
  prove blended_side(from, to, q) < 0
}

spec fn blended_side(from: GridPoint, to: GridPoint, p: Blend) -> Int {
  p.of_a * side_of(from, to, p.a)
    + p.of_b * side_of(from, to, p.b)
    + p.of_c * side_of(from, to, p.c)
}

proof fn side_is_linear(from: GridPoint, to: GridPoint, p: Blend) {
  claim blended_side(from, to, p)
    == (to.x - from.x) * (p.y() - p.weight() * from.y)
      - (to.y - from.y) * (p.x() - p.weight() * from.x)
}
