import random
import ../geometry/pose { Pose }

fn box(left: F64, top: F64, size: F64) -> Footprint {
  Footprint.under(Polygon.box(left, top, left + size, top + size))
}

test "a single step between footprints is enough, but touching isn't" {
  expect box(0.0, 0.0, 10.0).is_clear_of(box(10.1, 0.0, 10.0))
  expect not box(0.0, 0.0, 10.0).is_clear_of(box(10.0, 0.0, 10.0))
  expect not box(0.0, 0.0, 10.0).is_clear_of(box(10.0, 10.0, 10.0))
}

test "one footprint wholly inside another overlaps it" {
  expect not box(0.0, 0.0, 10.0).is_clear_of(box(4.0, 4.0, 2.0))
  expect not box(4.0, 4.0, 2.0).is_clear_of(box(0.0, 0.0, 10.0))
}

test "two bars that cross overlap, though neither has a corner in the other" {
  across = Footprint.under(Polygon.box(0.0, 4.0, 10.0, 6.0))
  expect not across.is_clear_of(Footprint.under(Polygon.box(4.0, 0.0, 6.0, 10.0)))
}

test "it agrees with clipping one shape by the other" (seed: u16) {
  var rng = random.new(seed)
  [one, other] = List.filled_by(2, _ => {
    pose = Pose { angle: 7.0 * rng.float(), shift: Vector(rng.float(), rng.float()) * 70.0 }
    Footprint.under(pose.place(Polygon.regular(3 + rng.below(4), 20.0)))
  }) else panic("there are two")

  if one.polygon().shared_with(other.polygon()).area() > 1e-9 {
    expect not one.is_clear_of(other)
  } else {
    expect one.is_clear_of(other) == not (touches(one, other) or touches(other, one))
  }
}

fn touches(one: Footprint, other: Footprint) -> Bool {
  one.polygon().corners.any(corner => other.polygon().distance_to(corner) < 1e-6)
}

test "a tiny edge that rounding swings round doesn't dent a footprint" {
  corners: List<Vector> = [
    Vector(0.0, 0.0), Vector(40.0, 10.04), Vector(40.02, 10.06), Vector(60.0, 50.0),
  ]
  footprint = Footprint.under(Polygon(corners))
  expect Polygon(corners).contains(Vector(45.0, 30.0))
  expect footprint.polygon().contains(Vector(45.0, 30.0))
  expect footprint.covers(GridPoint.nearest(Vector(45.0, 30.0)))
}
