// A loose piece of crockery, which may still be a whole plate, and where it lies on the tarp.
import ../geometry/line { Line, Segment }
import ../geometry/polygon { Polygon }
import ../geometry/pose { Pose }
import ../geometry/vector { Vector }
import ./piece { Piece }

// A stroke has to get this share of the way through a piece to break it.
const least_bite = 0.4

// A stroke that keeps this close to a chalk line breaks the piece exactly on it.
const chalk_pull = 12.0

pub const flight_ms = 450

pub type Thrower = cart | setter(Int)

// A shard that's on its way to the tarp. It sets off once `ms_left` is down to `flight_ms`.
pub data Flight { from: Thrower, ms_left: Int = flight_ms }

pub data Shard {
  id: Int,
  piece: Piece,
  // These two are worked out from the piece: its middle, and how far its corners are from that.
  center: Vector,
  reach: F64,
  position: Vector,
  angle: F64,
  velocity: Vector = Vector {},
  spin: F64 = 0.0,
  chalk: Line? = none,
  flight: Flight? = none,
}

pub fn Shard.new(id: Int, take piece: Piece, pose: Pose) -> Shard {
  center = piece.outline.center()
  reach = piece.outline.corners.map(corner => corner.distance_to(center)).max() else 0.0
  Shard { id, piece, center, reach, position: pose.apply(center), angle: pose.angle }
}

// These are the very same pieces, though they may lie elsewhere.
pub spec fn are_same_pieces(now: [Shard], before: [Shard]) -> Bool {
  now.size == before.size
    and every i, was in before { now[i].id == was.id and identical(now[i].piece, was.piece) }
}

pub fn Shard.pose(self) -> Pose { Pose.putting(@center, @position, @angle) }
pub fn Shard.outline(self) -> Polygon { @pose().place(@piece.outline) }
pub fn Shard.area(self) -> F64 { @piece.outline.area() }

// This is zero for a point that's on the shard.
pub fn Shard.distance_to(self, point: Vector) -> F64 {
  outline = @outline()
  if outline.contains(point) { 0.0 } else { outline.distance_to(point) }
}

// Where a stroke across the tarp would crack this shard, in its plate's coordinates.
pub fn Shard.crack_from(self, stroke: Segment) -> Line? {
  if @flight is not none { return none }
  own = Segment { from: @pose().undo(stroke.from), to: @pose().undo(stroke.to) }
  chord = try @piece.outline.chord(own.line())
  if bite(own, chord) <= least_bite * chord.length() { return none }
  if @chalk is some(chalk) and @piece.outline.chord(chalk) is some(mark) {
    if runs_along(own, mark) { return chalk }
  }

  own.line()
}

// Both ends of a short mark are close even to a stroke that goes across it, so the way counts too.
fn runs_along(stroke: Segment, mark: Segment) -> Bool {
  (line, way) = (stroke.line(), mark.direction())
  way.dot(stroke.direction()).abs() > way.dot(line.normal).abs()
    and [mark.from, mark.to].all(end => line.height_of(end).abs() <= chalk_pull)
}

// The length that two segments on one line have in common.
fn bite(stroke: Segment, chord: Segment) -> F64 {
  direction = stroke.direction()
  (one, other) = (direction.dot(chord.from - stroke.from), direction.dot(chord.to - stroke.from))
  min(max(one, other), stroke.length()) - max(min(one, other), 0.0)
}
