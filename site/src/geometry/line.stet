import ./vector { Vector }

// A straight line without ends. Its normal has length 1, and points to the side called its front.
pub data Line { normal: Vector, offset: F64 }

// How far a point is in front of the line, which is negative for one that's behind it.
pub fn Line.height_of(self, point: Vector) -> F64 { @normal.dot(point) - @offset }

pub fn Line.advanced(self, distance: F64) -> Line { Line { ..self, offset: @offset + distance } }

pub fn Line.through(point: Vector, normal: Vector) -> Line {
  Line { normal, offset: normal.dot(point) }
}

pub data Segment { from: Vector, to: Vector }

pub fn Segment.length(self) -> F64 { @from.distance_to(@to) }
pub fn Segment.direction(self) -> Vector { (@to - @from).unit() }
pub fn Segment.middle(self) -> Vector { @from.toward(@to, 0.5) }

// The line's front is on the right of someone who walks along the segment.
pub fn Segment.line(self) -> Line { Line.through(@from, @direction().turned_right()) }

pub fn Segment.distance_to(self, point: Vector) -> F64 {
  along = @to - @from
  reach = (point - @from).dot(along)
  if reach <= 0.0 { return point.distance_to(@from) }
  point.distance_to(@from.toward(@to, min(reach / along.dot(along), 1.0)))
}
