import random { Rng }
import ../geometry/line { Line }
import ../geometry/vector { Vector }
import ./design { Motif }
import ./gaps { find }
import ./plate { Pattern, Glaze, Plate }
import ./samples { all_over, slab, square_tile }
import ./serpent { Plot, plot_count }

test "a shard is put where its color is wanted" {
  patch = Patch(Plot(0), 1000)
  glaze = each(patch.plot.design.ground_glaze, patch.plot.design.motif_glaze)
  tile = place(slab(glaze, 40.0, 30.0), patch, find(patch)) else panic("there's room")
  expect patch.plot.area_in_color(tile.footprint.polygon(), glaze) > 1150.0
}

// The shards of a plate, each broken until it's less than this far across.
fn shards_of(glaze: Glaze, most_across: F64, edit rng: Rng) -> List<Piece> {
  var whole: List<Piece> = [Piece.whole(Plate { glaze, pattern: :rosette })], shards = List<Piece>()
  while whole.pop() is some(piece) {
    if piece.outline.diameter().length() < most_across {
      shards.push(piece)
    } else if piece.snapped(piece.weak_line(edit rng)) is some((front, back)) {
      whole.extend([front, back])
    }
  }

  shards
}

test "on every motif, a shard that there's room for is put mostly on its own color" {
  set_time_limit(2m)

  // A quarter of a patch's height is 36.
  (motif, across) = each((Motif.ribbon, 36.0), (:sun, 36.0), (:sun, 70.0), (:checks, 60.0))
  for number in 0..plot_count {
    var rng = random.new(number)
    patch = Patch(Plot(number, design: all_over(:coral, motif, :cobalt)), 1000)
    open = find(patch)
    for glaze in [Glaze.coral, Glaze.cobalt] {
      for shard in rng.sample(shards_of(glaze, across, edit rng), 5) {
        shape = place(shard, patch, open)?.footprint.polygon() else panic("there's room")
        expect patch.plot.area_in_color(shape, glaze) > 0.8 * shape.area()
      }
    }
  }
}

test "every motif can be filled, and mostly in the right colors" {
  set_time_limit(2m)
  var rng = random.new(1)
  var patch = Patch(Plot(1, design: all_over(:coral, Motif.all[each(0..5)], :cobalt)), 1000)
  shards = [Glaze.coral, Glaze.cobalt].map(it => shards_of(it, 50.0, edit rng))
  for turn in 0..80 {
    open = find(patch)
    wanted = open.first_where(gap => gap.glaze is not none)?.glaze
    shard = shards[if wanted == :coral { 0 } else { 1 }][turn % 12]
    if place(shard, patch, open) is some(tile) { patch.set(tile) }
  }

  // With these shards, a diamond gets to 66%.
  expect patch.covered() > 0.6 and patch.true_to_color() > 0.9 * patch.covered()
}

test "a tile that has a neighbor along one of its four sides is a quarter snug" {
  var patch = Patch(Plot(0), 1000)
  tile = square_tile(:saffron, 30.0, patch.plot.middle)
  expect 599 <= fit(tile, patch) <= 600
  patch.set(square_tile(:plum, 30.0, patch.plot.middle + Vector(32.0, 0.0)))
  expect 699 <= fit(tile, patch) <= 700
}

test "a shard is turned to go into a slot, unless it's too wide" {
  patch = Patch(Plot(0), 1000)
  slot = Gap { outline: Polygon.box(100.0, 200.0, 122.0, 290.0), area: 1980.0, glaze: none }
  tile = place(slab(:green, 60.0, 20.0), patch, [slot]) else panic("it fits on end")
  expect tile.footprint.polygon().shared_with(slot.outline).area().is_near(1200.0, 1e-6)
  expect place(slab(:green, 60.0, 23.0), patch, [slot]) is none
}

test "a patch fills up, and a chalk line always leaves a part that fits" {
  number = each(0..plot_count)
  var rng = random.new(number)
  var patch = Patch(Plot(number), 1000)
  var chalked = 0
  for pattern in Pattern.all {
    whole = Piece.whole(Plate { glaze: patch.plot.design.ground_glaze, pattern })
    for shard in whole.broken(Line { normal: Vector(1.0, 0.0), offset: 0.0 }, edit rng) {
      open = find(patch)
      if place(shard, patch, open) is some(tile) {
        patch.set(tile)
      } else if wedging.chalk_line(shard, open) is some(line) {
        (_, kept) = shard.snapped(line) else panic("a chalk line can be snapped")
        patch.set(place(kept, patch, open) else panic("the trimmed shard should fit"))
        chalked += 1
      }
    }
  }

  expect chalked > 5 and patch.covered() > 0.75
}
