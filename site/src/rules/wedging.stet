// The ways in which a setter thinks of trying a shard. These are only proposals, so nothing here
// needs a proof: the patch has the last word on whether there's room.
import math { tau }
import ../geometry/line { Line, Segment }
import ../geometry/polygon { Polygon }
import ../geometry/pose { Pose }
import ../geometry/vector { Vector }
import ./gaps { Gap }
import ./piece { Piece }

const edges_tried = 4

// Each pose lays one of the shape's long edges along one of the gap's, and slides it to one end.
pub fn poses(shape: Polygon, gap: Gap) -> List<Pose> {
  var found = List<Pose>()
  if shape.area() > gap.area { return found }
  walls = gap.outline.walls()
  for side in long_edges(gap.outline) {
    for edge in long_edges(shape) {
      angle = side.direction().angle() - edge.direction().angle()
      start = Pose.putting(edge.from, side.from, angle)
      (least, most) = play(start.place(shape), side.direction(), walls) else continue
      for slide in [least, most] {
        found.push(Pose { angle, shift: start.shift + side.direction() * slide })
      }
    }
  }

  found
}

fn long_edges(polygon: Polygon) -> List<Segment> {
  var edges = polygon.edges().sorted_by(edge => -edge.length())
  edges.truncate(min(edges.size, edges_tried))
  edges
}

// The least and the most that a shape can be slid in a direction, to be inside all of the walls.
fn play(shape: Polygon, direction: Vector, walls: [Line]) -> (F64, F64)? {
  var least = -F64.infinity(), most = F64.infinity()
  for wall in walls {
    overhang = wall.offset - shape.span(wall.normal).0
    gain = wall.normal.dot(direction)
    if gain > 1e-9 {
      least = max(least, overhang / gain)
    } else if gain < -1e-9 {
      most = min(most, overhang / gain)
    } else if overhang > 1e-6 {
      return none
    }
  }

  if least <= most and (most - least).is_finite() { (least, most) } else { none }
}

// Where to snap a shard that's too large, so that the part behind the line will go into a gap.
// That's a gap of its own color, if one will do.
pub fn chalk_line(piece: Piece, gaps: [Gap]) -> Line? {
  trim_for(piece, gaps.filter(gap => gap.glaze == piece.plate.glaze)) else trim_for(piece, gaps)
}

fn trim_for(piece: Piece, gaps: [Gap]) -> Line? {
  var trims = List<(Line, Polygon)>()
  for hour in 0..12 {
    for share in [0.7, 0.55, 0.42, 0.3] {
      line = piece.outline.line_across(Vector.at_angle(tau * F64(hour) / 12.0), share)
      if piece.snapped(line) is some((_, kept)) { trims.push((line, kept.outline)) }
    }
  }

  trims.sort_by(((_, kept)) => -kept.area())
  (line, _) = try trims.first_where(((_, kept)) => gaps.any(gap => not poses(kept, gap).is_empty()))
  line
}
