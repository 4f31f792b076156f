import random
import ../geometry/vector { Vector }
import ./plate { Glaze }
import ./samples { square_tile }

// The first plot is green, with a saffron diamond.
fn beside_middle(glaze: Glaze, x: F64, y: F64) -> Tile {
  square_tile(glaze, 30.0, Plot(0).middle + Vector(x, y))
}

test "a tile is set beside another, but not on it" {
  var patch = Patch(Plot(0), 1000)
  patch.set(beside_middle(:green, 0.0, 0.0))
  expect patch.set(beside_middle(:green, 29.9, 0.0)) fails Refusal.no_room
  patch.set(beside_middle(:green, 30.2, 0.0))
  expect patch.tiles.size == 2
}

test "a tile can't hang over the edge, or lie off the patch" {
  var patch = Patch(Plot(0), 1000)
  (x, y) = each((116.0, 0.0), (-116.0, 0.0), (0.0, 60.0), (0.0, -60.0), (260.0, 0.0), (0.0, 200.0))
  expect patch.set(beside_middle(:green, x, y)) fails Refusal.no_room
}

test "mortar takes a tile until its very last moment" {
  var patch = Patch(Plot(0), 1000)
  patch.dry(999)
  patch.set(beside_middle(:green, 0.0, 0.0))
  patch.dry(1)
  expect patch.set(beside_middle(:green, 50.0, 0.0)) fails Refusal.hardened
}

test "every tile counts as cover, but only those in the right place count for color" {
  var patch = Patch(Plot(0), 1000)
  patch.set(beside_middle(:saffron, -16.0, 0.0))
  patch.set(beside_middle(:green, 16.0, 0.0))
  patch.set(beside_middle(:green, 110.0, 0.0))
  patch.set(beside_middle(:saffron, 110.0, 40.0))
  patch.set(beside_middle(:plum, -110.0, 0.0))
  expect patch.covered().is_near(5.0 * 900.0 / 37440.0, 1e-9)
  expect patch.true_to_color().is_near(2.0 * 900.0 / 37440.0, 1e-9)
}

// A kept bench is only read back if all of its tiles are convex. Half the diagonal of a square of
// the grid is 0.071.
test "even a sliver's tile is convex, and has the shard's outline" (plate: Plate, seed: u16) {
  var rng = random.new(seed)
  var pieces: List<Piece> = [Piece.whole(plate)]
  for _ in 0..4 {
    pieces = pieces.flat_map(piece => {
      across = piece.outline.diameter().direction().turned_right()
      piece.broken(piece.outline.line_across(across, 0.3 * rng.float()), edit rng)
    })
  }

  for piece in pieces {
    pose = Pose { angle: 7.0 * rng.float(), shift: Vector(3000.0 * rng.float(), 236.0) }
    (exact, footprint) = (pose.place(piece.outline), Tile(piece, pose).footprint)
    expect footprint.is_convex()
    expect footprint.polygon().corners.all(corner => exact.distance_to(corner) < 0.071)

    // A corner that rounding would dent is left out, so the other way round it goes by area.
    perimeter = exact.edges().sum(edge => edge.length())
    expect footprint.polygon().area().is_near(exact.area(), 0.071 * perimeter)
  }
}
