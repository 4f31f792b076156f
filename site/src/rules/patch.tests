import ../geometry/vector { Vector }
import ./plate { Glaze }
import ./samples { square_tile }

// The first plot is green, with a saffron diamond.
fn beside_middle(glaze: Glaze, x: F64, y: F64) -> Tile {
  square_tile(glaze, 30.0, Plot(0).middle + Vector(x, y))
}

test "a tile is set beside another, but not on it" {
  var patch = Patch(Plot(0), 1000)
  patch.set(beside_middle(:green, 0.0, 0.0))
  expect patch.set(beside_middle(:green, 29.9, 0.0)) fails Refusal.no_room
  patch.set(beside_middle(:green, 30.2, 0.0))
  expect patch.tiles.size == 2
}

test "a tile can't hang over the edge, or lie off the patch" {
  var patch = Patch(Plot(0), 1000)
  (x, y) = each((116.0, 0.0), (-116.0, 0.0), (0.0, 60.0), (0.0, -60.0), (260.0, 0.0), (0.0, 200.0))
  expect patch.set(beside_middle(:green, x, y)) fails Refusal.no_room
}

test "mortar takes a tile until its very last moment" {
  var patch = Patch(Plot(0), 1000)
  patch.dry(999)
  patch.set(beside_middle(:green, 0.0, 0.0))
  patch.dry(1)
  expect patch.set(beside_middle(:green, 50.0, 0.0)) fails Refusal.hardened
}

test "every tile counts as cover, but only those in the right place count for color" {
  var patch = Patch(Plot(0), 1000)
  patch.set(beside_middle(:saffron, -16.0, 0.0))
  patch.set(beside_middle(:green, 16.0, 0.0))
  patch.set(beside_middle(:green, 110.0, 0.0))
  patch.set(beside_middle(:saffron, 110.0, 40.0))
  patch.set(beside_middle(:plum, -110.0, 0.0))
  expect patch.covered().is_near(5.0 * 900.0 / 37440.0, 1e-9)
  expect patch.true_to_color().is_near(2.0 * 900.0 / 37440.0, 1e-9)
}
