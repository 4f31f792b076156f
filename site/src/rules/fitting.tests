import random
import ../geometry/line { Line }
import ../geometry/vector { Vector }
import ./gaps { find }
import ./plate { Design, Plate }
import ./samples { slab, square_tile }
import ./serpent { Plot, plot_count }

test "a shard is put where its color is wanted" {
  patch = Patch(Plot(0), 1000)
  glaze = each(patch.plot.ground_glaze, patch.plot.diamond_glaze)
  tile = place(slab(glaze, 40.0, 30.0), patch, find(patch)) else panic("there's room")
  expect patch.plot.area_in_color(tile.footprint.polygon(), glaze) > 1150.0
}

test "a tile that has a neighbor along one of its four sides is a quarter snug" {
  var patch = Patch(Plot(0), 1000)
  tile = square_tile(:saffron, 30.0, patch.plot.middle)
  expect 599 <= fit(tile, patch) <= 600
  patch.set(square_tile(:plum, 30.0, patch.plot.middle + Vector(32.0, 0.0)))
  expect 699 <= fit(tile, patch) <= 700
}

test "a shard is turned to go into a slot, unless it's too wide" {
  patch = Patch(Plot(0), 1000)
  slot = Gap { outline: Polygon.box(100.0, 200.0, 122.0, 290.0), area: 1980.0, glaze: none }
  tile = place(slab(:green, 60.0, 20.0), patch, [slot]) else panic("it fits on end")
  expect tile.footprint.polygon().shared_with(slot.outline).area().is_near(1200.0, 1e-6)
  expect place(slab(:green, 60.0, 23.0), patch, [slot]) is none
}

test "a patch fills up, and a chalk line always leaves a part that fits" {
  number = each(0..plot_count)
  var rng = random.new(number)
  var patch = Patch(Plot(number), 1000)
  var chalked = 0
  for design in Design.all {
    whole = Piece.whole(Plate { glaze: patch.plot.ground_glaze, design })
    for shard in whole.broken(Line { normal: Vector(1.0, 0.0), offset: 0.0 }, edit rng) {
      open = find(patch)
      if place(shard, patch, open) is some(tile) {
        patch.set(tile)
      } else if wedging.chalk_line(shard, open) is some(line) {
        (_, kept) = shard.snapped(line) else panic("a chalk line can be snapped")
        patch.set(place(kept, patch, open) else panic("the trimmed shard should fit"))
        chalked += 1
      }
    }
  }

  expect chalked > 5 and patch.covered() > 0.75
}
