// The room that something takes up on the bench. Its corners are whole numbers of tiny steps, so
// the test for overlap is exact, and no rounding error can let two shards into the same place.
import json { Json }
import ../geometry/polygon { Polygon }
import ../geometry/vector { Vector }

part footprint_lemmas

const steps_per_unit = 10.0

// The bench lies well within this range.
type Coordinate = Int where -100_000 <= it <= 100_000

pub data GridPoint { x: Coordinate, y: Coordinate }
pub GridPoint is Json

pub fn GridPoint.nearest(point: Vector) -> GridPoint {
  GridPoint { x: to_steps(point.x), y: to_steps(point.y) }
}

fn to_steps(length: F64) -> Coordinate {
  claim (F64(result) - length * 10.0).abs() <= 0.501

  (length * steps_per_unit).round().to_int(low: -100_000, high: 100_000)
    else panic("the point is nowhere near the bench")
}

pub fn GridPoint.vector(self) -> Vector { Vector(F64(@x), F64(@y)) / steps_per_unit }

// This is positive for a point on the right of the way from `from` to `to`, and zero for one on it.
fn side_of(from: GridPoint, to: GridPoint, point: GridPoint) -> Int {
  (to.x - from.x) * (point.y - from.y) - (to.y - from.y) * (point.x - from.x)
}

// It covers everything between its corners, which go clockwise.
pub data Footprint { corners: List<GridPoint> }
pub Footprint is Json

pub fn Footprint.under(polygon: Polygon) -> Footprint {
  claim every corner in result.corners {
    any exact in polygon.corners { corner == GridPoint.nearest(exact) }
  }

  var corners = polygon.corners.map(GridPoint.nearest)

  // Rounding can swing a very short edge right round, and the shape has to stay convex.
  while first_dent(corners) is some(dent) { _ = corners.remove(dent) }
  Footprint { corners }
}

fn first_dent(corners: [GridPoint]) -> Int? {
  count = corners.size
  if count <= 3 { return none }
  for i, corner in corners {
    if side_of(corners[(i + count - 1) % count], corner, corners[(i + 1) % count]) <= 0 { return i }
  }

  none
}

pub fn Footprint.polygon(self) -> Polygon { Polygon(@corners.map(corner => corner.vector())) }

pub fn Footprint.covers(self, point: GridPoint) -> Bool {
  var from = @corners.last() else return false
  for to in @corners {
    if side_of(from, to, point) < 0 { return false }
    from = to
  }

  true
}

pub fn Footprint.is_convex(self) -> Bool {
  @polygon().area() > 0.0 and @corners.all(corner => @covers(corner))
}

// Footprints that only touch aren't clear of each other.
pub fn Footprint.is_clear_of(self, other: Footprint) -> Bool {
  @has_edge_against(other) or other.has_edge_against(self)
}

fn Footprint.has_edge_against(self, other: Footprint) -> Bool {
  claim result == any edge in 0..@corners.size { @edge_shuts_out(edge, other) }

  for edge in 0..@corners.size {
    if @edge_shuts_out(edge, other) { return true }
  }

  false
}

fn Footprint.edge_shuts_out(self, edge: Int, other: Footprint) -> Bool {
  (from, to) = (@corners[edge], @corners[(edge + 1) % @corners.size])
  other.corners.all(corner => side_of(from, to, corner) < 0)
    and @corners.all(corner => side_of(from, to, corner) >= 0)
}

// A point that a footprint covers, given as a weighted average of three of its corners. Any point
// of a convex shape can be written that way.
pub spec data Blend { a: GridPoint, b: GridPoint, c: GridPoint, of_a: Int, of_b: Int, of_c: Int }

spec fn Blend.weight(self) -> Int { @of_a + @of_b + @of_c }
spec fn Blend.x(self) -> Int { @of_a * @a.x + @of_b * @b.x + @of_c * @c.x }
spec fn Blend.y(self) -> Int { @of_a * @a.y + @of_b * @b.y + @of_c * @c.y }

pub spec fn Blend.is_in(self, footprint: Footprint) -> Bool {
  footprint.corners.has(@a)
    and footprint.corners.has(@b)
    and footprint.corners.has(@c)
    and @of_a >= 0
    and @of_b >= 0
    and @of_c >= 0
    and @weight() > 0
}

// Two fractions can always be given the same denominator, so only equal weights are compared.
pub spec fn Blend.is_same_point(self, other: Blend) -> Bool {
  @weight() == other.weight() and @x() == other.x() and @y() == other.y()
}

pub proof fn clear_footprints_share_no_point(one: Footprint, other: Footprint, p: Blend, q: Blend) {
  require one.is_clear_of(other), p.is_in(one), q.is_in(other)
  claim not p.is_same_point(q)

  if one.has_edge_against(other) {
    edge_parts(one, other, p, q)
  } else {
    edge_parts(other, one, q, p)
  }
}
