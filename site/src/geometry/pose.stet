import json { Json }
import ./polygon { Polygon }
import ./vector { Vector }

// Where something lies: it's turned about its own origin, and then shifted.
pub data Pose is Json { angle: F64 = 0.0, shift: Vector = Vector {} }

// The pose, at this angle, that takes `pivot` to `place`.
pub fn Pose.putting(pivot: Vector, place: Vector, angle: F64) -> Pose {
  Pose { angle, shift: place - pivot.turned(angle) }
}

pub fn Pose.apply(self, point: Vector) -> Vector { point.turned(@angle) + @shift }
pub fn Pose.undo(self, point: Vector) -> Vector { (point - @shift).turned(-@angle) }

pub fn Pose.place(self, polygon: Polygon) -> Polygon {
  across = Vector.at_angle(@angle)
  down = across.turned_right()
  Polygon(polygon.corners.map(corner => across * corner.x + down * corner.y + @shift))
}
