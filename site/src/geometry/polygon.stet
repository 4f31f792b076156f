import math { tau }
import ./line { Line, Segment }
import ./vector { Vector }

part polygon_lemmas

// The corners go clockwise on the screen, so the inside is in front of every edge. Only `edges`,
// `area` and `distance_to` make sense for a polygon that isn't convex.
pub data Polygon { corners: List<Vector> }

pub fn Polygon.new(take corners: List<Vector>) -> Polygon { Polygon { corners } }

pub fn Polygon.box(left: F64, top: F64, right: F64, bottom: F64) -> Polygon {
  Polygon([Vector(left, top), Vector(right, top), Vector(right, bottom), Vector(left, bottom)])
}

pub fn Polygon.regular(sides: Size, radius: F64) -> Polygon {
  Polygon(List.filled_by(sides, i => Vector.at_angle(tau * (F64(i) + 0.5) / F64(sides)) * radius))
}

pub fn Polygon.moved(self, shift: Vector) -> Polygon { Polygon(@corners.map(it => it + shift)) }

fn Polygon.edge(self, index: Int) -> Segment {
  Segment { from: @corners[index], to: @corners[(index + 1) % @corners.size] }
}

pub fn Polygon.edges(self) -> List<Segment> { List.filled_by(@corners.size, i => @edge(i)) }

// The lines of the edges, apart from any that are too short to have a direction.
pub fn Polygon.walls(self) -> List<Line> {
  @edges().filter(edge => edge.length() > 1e-6).map(edge => edge.line())
}

// The signed area of the triangle between an edge and the origin.
fn swept_area(edge: Segment) -> F64 { edge.from.turned_right().dot(edge.to) / 2.0 }

pub fn Polygon.area(self) -> F64 { @edges().sum(swept_area) }

// The point on which it would balance.
pub fn Polygon.center(self) -> Vector {
  var moment = Vector {}
  for edge in @edges() { moment += (edge.from + edge.to) * swept_area(edge) }
  moment / (3.0 * @area())
}

// A cut through a corner can leave an edge that's all rounding error, and points any way at all.
// The small allowance stops that from counting.
pub fn Polygon.contains(self, point: Vector) -> Bool {
  for i in 0..@corners.size {
    edge = @edge(i)
    if (edge.to - edge.from).turned_right().dot(point - edge.from) < -1e-9 { return false }
  }

  not @corners.is_empty()
}

// The distance to the nearest edge, from inside or outside.
pub fn Polygon.distance_to(self, point: Vector) -> F64 {
  var nearest = F64.infinity()
  for i in 0..@corners.size { nearest = min(nearest, @edge(i).distance_to(point)) }
  nearest
}

// Where its shadow on an axis starts and ends.
pub fn Polygon.span(self, axis: Vector) -> (F64, F64) {
  var low = F64.infinity(), high = -F64.infinity()
  for corner in @corners {
    low = min(low, axis.dot(corner))
    high = max(high, axis.dot(corner))
  }

  (low, high)
}

// The line at right angles to an axis that crosses it this share of the way along.
pub fn Polygon.line_across(self, axis: Vector, share: F64) -> Line {
  (low, high) = @span(axis)
  Line { normal: axis, offset: low + (high - low) * share }
}

// The line at right angles to an axis that has half of the area on each side.
pub fn Polygon.line_halving(self, axis: Vector) -> Line {
  var share = 0.5, step = 0.25
  while step > 1e-15 {
    share += if @clipped(@line_across(axis, share)).area() > @area() / 2.0 { step } else { -step }
    step /= 2.0
  }

  @line_across(axis, share)
}

// The segment between the two corners that are furthest apart.
pub fn Polygon.diameter(self) -> Segment {
  pairs = @corners.flat_map(from => @corners.map(to => Segment { from, to }))
  pairs.max_by(pair => pair.length()) else panic("a polygon with no corners has no diameter")
}

spec fn is_plate_sized(edge: Segment, line: Line) -> Bool {
  edge.from.x.abs() <= 100.0
    and edge.from.y.abs() <= 100.0
    and edge.to.x.abs() <= 100.0
    and edge.to.y.abs() <= 100.0
    and line.normal.x.abs() <= 2.0
    and line.normal.y.abs() <= 2.0
    and line.offset.abs() <= 200.0
}

spec fn is_between(value: F64, one: F64, other: F64) -> Bool {
  if one <= other {
    one - 1e-9 <= value <= other + 1e-9
  } else {
    other - 1e-9 <= value <= one + 1e-9
  }
}

fn crossing(edge: Segment, line: Line) -> Vector? {
  claim (result is none) == ((line.height_of(edge.from) >= 0.0) == (line.height_of(edge.to) >= 0.0))

  // At the size of a plate, rounding leaves it on both the line and the edge, to within a hair.
  claim if result is some(point) and is_plate_sized(edge, line) {
    line.height_of(point).abs() <= 1e-9
      and (edge.to - edge.from).turned_right().dot(point - edge.from).abs() <= 1e-9
      and is_between(point.x, edge.from.x, edge.to.x)
      and is_between(point.y, edge.from.y, edge.to.y)
  }

  (start, end) = (line.height_of(edge.from), line.height_of(edge.to))
  if (start >= 0.0) == (end >= 0.0) { return none }
  share = start / (start - end)
  proof if is_plate_sized(edge, line) {
    share_is_at_zero(start, end)
    height_is_linear(edge, line, share)
    stays_on_edge(edge, line, share)
    stays_between(edge.from.x, edge.to.x, share)
    stays_between(edge.from.y, edge.to.y, share)  // The same goes for y as for x.
  }

  edge.from.toward(edge.to, share)
}

// Going once round, these are the corners on one side of a line, and the points where it's crossed.
pub spec fn corners_beside(corners: [Vector], line: Line, is_front: Bool) -> [Vector] {
  range_list(0, corners.size).flat_map(i => {
    stops_along(Segment { from: corners[i], to: corners[(i + 1) % corners.size] }, line, is_front)
  })
}

spec fn stops_along(edge: Segment, line: Line, is_front: Bool) -> [Vector] {
  start: [Vector] = if (line.height_of(edge.from) >= 0.0) == is_front { [edge.from] } else { [] }
  if crossing(edge, line) is some(point) { start + [point] } else { start }
}

pub spec fn Polygon.has_corner(self, point: Vector) -> Bool {
  any corner in @corners { identical(corner, point) }
}

// The part on one side of a line. Both sides get the very same corners where the line crosses.
pub fn Polygon.clipped(self, line: Line, keeps_front: Bool = true) -> Polygon {
  claim identical(result.corners, corners_beside(@corners, line, keeps_front))
  claim every corner in @corners {
    if (line.height_of(corner) >= 0.0) == keeps_front { result.has_corner(corner) }
  }

  claim every i in 0..@corners.size {
    if crossing(@edge(i), line) is some(point) { result.has_corner(point) }
  }

  claim every corner in result.corners {
    @has_corner(corner)
      or any i in 0..@corners.size { identical(crossing(@edge(i), line), some(corner)) }
  }

  var corners = List<Vector>()
  for i, corner in @corners {
    if (line.height_of(corner) >= 0.0) == keeps_front { corners.push(corner) }
    if crossing(@edge(i), line) is some(point) { corners.push(point) }
  }

  Polygon(corners)
}

// The part of a line that's inside, if any is.
pub fn Polygon.chord(self, line: Line) -> Segment? {
  ends = @edges().filter_map(edge => crossing(edge, line))
  Segment { from: try ends.first(), to: try ends.last() }
}

pub fn Polygon.shared_with(self, other: Polygon) -> Polygon {
  var shared = self
  for wall in other.walls() { shared = shared.clipped(wall) }
  shared
}
