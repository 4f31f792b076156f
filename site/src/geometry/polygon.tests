import math { pi }
import ./pose { Pose }

const slab = Polygon.box(0.0, 0.0, 40.0, 30.0)
const upright = Line.through(Vector(10.0, 0.0), Vector(1.0, 0.0))

test "a box is measured" {
  expect slab.area() == 1200.0
  expect slab.center() == Vector(20.0, 15.0)
  expect slab.diameter().length() == 50.0
  expect slab.span(Vector(0.0, -1.0)) == (-30.0, 0.0)
  expect slab.distance_to(Vector(43.0, 34.0)) == 5.0
  expect slab.distance_to(Vector(20.0, 2.0)) == 2.0
  expect slab.contains(Vector(39.0, 1.0)) and not slab.contains(Vector(41.0, 1.0))
}

test "a line parts a box in two" {
  expect slab.clipped(upright).area() == 900.0
  expect slab.clipped(upright, keeps_front: false).area() == 300.0
  expect slab.chord(upright) == Segment { from: Vector(10.0, 0.0), to: Vector(10.0, 30.0) }
}

test "a line that misses leaves all or nothing" {
  beyond = upright.advanced(100.0)
  expect slab.clipped(beyond, keeps_front: false) == slab
  expect not slab.clipped(beyond).contains(Vector {})
  expect slab.chord(beyond) is none
}

test "two boxes share the part where they overlap" {
  expect slab.shared_with(Polygon.box(30.0, 15.0, 90.0, 90.0)).area() == 150.0
  expect slab.shared_with(Polygon.box(50.0, 0.0, 90.0, 90.0)).area() == 0.0
}

test "a pose turns clockwise about its pivot, and can be undone" {
  pose = Pose.putting(slab.center(), Vector(100.0, 100.0), pi / 2.0)
  corner = pose.place(slab).corners[0]
  expect corner.distance_to(Vector(115.0, 80.0)) < 1e-9
  expect pose.apply(slab.corners[0]).distance_to(corner) < 1e-9
  expect pose.undo(corner).length() < 1e-9
}

test "a speck of an edge that points backward doesn't shut out the inside" {
  wedge = Polygon([
    Vector(5.881028419773607, 0.0), Vector(5.881028419773606, 0.0), Vector(50.0, 0.0),
    Vector(50.0, 30.0),
  ])
  expect wedge.contains(Vector(40.0, 10.0)) and not wedge.contains(Vector(40.0, -0.001))
}
