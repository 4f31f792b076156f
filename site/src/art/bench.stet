// The bench, whose winding back is the serpent's body.
import ../geometry/polygon { Polygon }
import ../geometry/vector { Vector }
import ../rules/patch { Patch, Tile }
import ../rules/plate { Glaze }
import ../rules/serpent { half_height, plot_width, spine }
import ./crockery
import ./ends { End, stone, stone_shade }
import ./park { View }
import ./patterns { inks }
import ./pen { Pen }

// Mortar grows paler over this much of its last time.
const paling_ms = 25_000.0

const slab_width = 26.0

// The seat goes on under the head and the tail.
const seat_start = -156.0
const seat_end = serpent.length + 234.0

pub fn draw(pen: Pen, patches: [Patch], seen: View) {
  seat(pen, joints(seen, seat_start, seat_end))
  back(pen, joints(seen, 0.0, serpent.length))
  for end in End.all { ends.draw(pen, end) }
  for patch in patches {
    if seen.left - plot_width < patch.plot.middle.x < seen.right + plot_width {
      mortar(pen, patch)
      for each_tile in patch.tiles { tile(pen, each_tile) }
    }
  }
}

// The x of each joint between slabs that's in view.
fn joints(seen: View, start: F64, end: F64) -> List<F64> {
  seen.numbers(slab_width).map(number => F64(number) * slab_width).filter(x => start <= x <= end)
}

// A curve that keeps this far below the spine.
fn along(xs: [F64], drop: F64) -> List<Vector> { xs.map(x => Vector(x, spine(x) + drop)) }

fn band(pen: Pen, xs: [F64], from: F64, to: F64, color: Str) {
  pen.fill(along(xs, from) + along(xs, to).reversed(), color)
}

fn rounded_band(pen: Pen, xs: [F64], drop: F64, height: F64, color: Str) {
  pen.line(along(xs, drop), color, height)
}

fn seat(pen: Pen, xs: [F64]) {
  rounded_band(pen, xs, 116.0, 36.0, "rgb(110 70 25 / 0.2)")
  rounded_band(pen, xs, 104.0, 40.0, "#b0936c")
  rounded_band(pen, xs, 82.0, 50.0, "#dfcfae")
  rounded_band(pen, xs, 75.0, 50.0, stone)
  rounded_band(pen, xs, 68.0, 30.0, "rgb(110 70 25 / 0.12)")
  for x in xs {
    front = x + 9.0 * (x * 1.7).sin()
    pen.line([Vector(x, spine(x) + 76.0), Vector(front, spine(front) + 100.0)], "#d8c7a4", 1.2)
  }
}

fn back(pen: Pen, xs: [F64]) {
  band(pen, xs, -half_height - 10.0, half_height + 5.5, stone_shade)
  band(pen, xs, -half_height - 8.5, half_height + 4.0, stone)
  band(pen, xs, -half_height, half_height, "#c98f68")
  for course in -2..=3 {
    drop = 24.0 * F64(course)
    pen.line(along(xs, drop), "#dcb592", 1.5)
    for joint in along(xs.filter(x => (x / slab_width + F64(course)).floor_mod(2.0) == 0.0), drop) {
      pen.line([joint, joint - Vector(0.0, 24.0)], "#dcb592", 1.5)
    }
  }
}

// The mortar is stained with the colors that the drawing asks for.
fn mortar(pen: Pen, patch: Patch) {
  plot = patch.plot
  wetness = if patch.is_hard() {
    0.0
  } else {
    0.35 + 0.65 * min(F64(patch.wet_ms) / paling_ms, 1.0)
  }

  stain(pen, [plot.rim], plot.design.ground_glaze, wetness)
  stain(pen, plot.motif_parts, plot.design.motif_glaze, wetness)

  for sweep in 0..14 {
    x = plot.middle.x + 88.0 * (F64(sweep) * 2.4 + plot.middle.x).sin()
    y = spine(x) + 8.0 * F64(sweep) - 48.0
    pen.curve("M{x - 32.0} {y} q32 -14 64 -2", "rgb(255 255 255 / 0.07)", 7.0)
  }

  pen.outline(plot.rim.corners, "rgb(60 40 20 / {0.08 + 0.3 * wetness})", 1.0)
}

fn stain(pen: Pen, zone: [Polygon], glaze: Glaze, wetness: F64) {
  pen.fill_all(zone, "#efe6d2")
  pen.faded(wetness, () => pen.fill_all(zone, "#77726c"))
  pen.faded(0.2 + 0.24 * wetness, () => pen.fill_all(zone, inks(glaze).main))
}

pub fn tile(pen: Pen, laid: Tile) {
  outline = laid.footprint.polygon().corners
  pen.fill(outline.map(corner => corner + Vector(0.5, 1.1)), "rgb(40 25 10 / 0.4)")
  crockery.glaze(pen, outline, laid.plate, laid.pose)
  pen.outline(outline, "rgb(255 250 235 / 0.55)", 0.7)
}
