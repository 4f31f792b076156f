import random
import ../geometry/pose { Pose }
import ./design { Motif }
import ./samples { all_over, slab, square_tile }
import ./serpent { plot_count }

fn largest(patch: Patch, glaze: Glaze?) -> F64 {
  find(patch).first_where(it => it.glaze == glaze)?.area else 0.0
}

test "fresh mortar is nearly all one gap, which takes in the diamond" {
  patch = Patch(Plot(each(0..plot_count)), 1000)
  expect largest(patch, none) > 0.85 * patch.plot.rim.area()
  expect largest(patch, patch.plot.design.motif_glaze) > 0.98 * patch.plot.motif_parts[0].area()
}

test "fresh mortar has a large gap of each color that its design has" {
  (motif, on_motif, on_ground) = each(
    (Motif.sun, 11_000.0, 7000.0),
    (:ribbon, 5000.0, 5000.0),
    (:checks, 7000.0, 7000.0),
    (:plain, 0.0, 31_000.0),
  )

  for number in 0..plot_count {
    patch = Patch(Plot(number, design: all_over(:coral, motif, :cobalt)), 1000)
    expect largest(patch, :coral) >= on_motif and largest(patch, :cobalt) >= on_ground
    expect (largest(patch, :coral) == 0.0) == (motif is :plain)
  }
}

test "a tile leaves more gaps, and smaller ones" {
  var patch = Patch(Plot(0), 1000)
  (count, area) = (find(patch).size, largest(patch, none))
  patch.set(square_tile(:green, 40.0, patch.plot.middle))
  expect find(patch).size > count and largest(patch, none) < 0.5 * area
}

test "every gap is bare mortar, of the color that it says" (seed: u16, motif: Motif) {
  var rng = random.new(seed)
  plot = Plot(rng.below(plot_count), design: all_over(:coral, motif, :cobalt))
  var patch = Patch(plot, 1000)
  for _ in 0..rng.below(40) {
    shift = plot.middle + Vector(240.0 * rng.float() - 120.0, 140.0 * rng.float() - 70.0)
    tile = Tile(slab(:plum, 40.0, 25.0), Pose { angle: 7.0 * rng.float(), shift })
    if patch.has_room_for(tile) { patch.set(tile) }
  }

  taken = (patch.tiles.map(tile => tile.footprint) + plot.kerbs).map(it => it.polygon())
  for found in find(patch) {
    expect taken.all(other => found.outline.shared_with(other).area() < 1e-6)
    if found.glaze is some(glaze) {
      expect plot.area_in_color(found.outline, glaze).is_near(found.area, 1e-3)
    }
  }
}
