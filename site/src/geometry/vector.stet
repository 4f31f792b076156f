import json { Json }

// A point or a direction in the plane, with y pointing down.
pub data Vector { x: F64 = 0.0, y: F64 = 0.0 }
pub Vector is vector
pub Vector is Json

pub fn Vector.new(x: F64, y: F64) -> Vector { Vector { x, y } }

// The vector of length 1 that's this many radians clockwise from the x axis.
pub fn Vector.at_angle(angle: F64) -> Vector { Vector(angle.cos(), angle.sin()) }

pub fn Vector.dot(self, other: Vector) -> F64 { @x * other.x + @y * other.y }
pub fn Vector.length(self) -> F64 { @dot(self).sqrt() }
pub fn Vector.distance_to(self, other: Vector) -> F64 { (other - self).length() }
pub fn Vector.angle(self) -> F64 { @y.atan2(@x) }
pub fn Vector.turned_right(self) -> Vector { Vector(-@y, @x) }

// Zero has no direction of its own, so it's given that of the x axis.
pub fn Vector.unit(self) -> Vector {
  length = @length()
  if length == 0.0 { Vector(1.0, 0.0) } else { self / length }
}

pub fn Vector.turned(self, angle: F64) -> Vector {
  self * angle.cos() + @turned_right() * angle.sin()
}

pub fn Vector.toward(self, other: Vector, share: F64) -> Vector { self + (other - self) * share }
