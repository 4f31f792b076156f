// The architect's drawing: the shape of the bench, and the colors that each plot of it asks for.
// The plots run from the serpent's neck, where x is 0, to the root of its tail.
import math { tau }
import ../geometry/polygon { Polygon }
import ../geometry/vector { Vector }
import ./design { Motif, PatchDesign, SerpentDesign, classic }
import ./footprint { Footprint }
import ./plate { Glaze }

pub const plot_count = 12
pub const plot_width = 260.0
pub const length = plot_width * F64(plot_count)
pub const half_height = 72.0

// The curved top and bottom of a plot are each made of this many straight runs.
const runs_per_plot = 6

// Kerbs reach this far, which is well beyond the park.
const far = 9000.0

// A sun is five sixths of a plot's height across. With this many sides, it passes for round.
pub const sun_radius = half_height * 5.0 / 6.0
const sun_sides = 48

// The y of the middle of the serpent's body.
pub fn spine(x: F64) -> F64 { 236.0 + 27.0 * (tau * (x - 60.0) / 693.0).sin() }

pub fn top(x: F64) -> Vector { Vector(x, spine(x) - half_height) }
pub fn bottom(x: F64) -> Vector { Vector(x, spine(x) + half_height) }

pub data Plot {
  rim: Polygon,
  // These are convex, and between them they cover everything outside the rim.
  kerbs: List<Footprint>,
  middle: Vector,
  design: PatchDesign,
  // What's meant to have the motif's glaze, in convex parts that don't overlap.
  motif_parts: List<Polygon>,
}

pub fn Plot.new(number: Int, design: SerpentDesign = classic) -> Plot {
  claim result.design == design[number]

  drawn(number, design[number])
}

// This isn't given the whole design, so that a proof can see that no other patch's matters.
pub fn drawn(number: Int, design: PatchDesign) -> Plot {
  xs = List.filled_by(
    runs_per_plot + 1,
    i => plot_width * (F64(number) + F64(i) / F64(runs_per_plot)),
  )
  x = plot_width * (F64(number) + 0.5)
  middle = Vector(x, spine(x))
  Plot {
    rim: Polygon(xs.map(top) + xs.reversed().map(bottom)),
    kerbs: kerbs_around(xs).map(Footprint.under),
    middle,
    design,
    motif_parts: parts_of(design.motif, xs, middle),
  }
}

fn parts_of(motif: Motif, xs: [F64], middle: Vector) -> List<Polygon> {
  (left, right) = (middle.x - 88.0, middle.x + 88.0)
  half = runs_per_plot / 2
  match motif {
    :diamond => [Polygon([top(middle.x), on_spine(right), bottom(middle.x), on_spine(left)])]
    :sun => [Polygon.regular(sun_sides, sun_radius).moved(middle)]
    :ribbon => band(xs, -half_height / 3.0, half_height / 3.0)
    :checks => band(xs[..=half], -half_height, 0.0) + band(xs[half..], 0.0, half_height)
    :plain => []
  }
}

fn on_spine(x: F64, drop: F64 = 0.0) -> Vector { Vector(x, spine(x) + drop) }

// What lies between two curves that keep this far below the spine, with a part for each run.
fn band(xs: [F64], from: F64, to: F64) -> List<Polygon> {
  List.filled_by(xs.size - 1, i => {
    (left, right) = (xs[i], xs[i + 1])
    Polygon([
      on_spine(left, drop: from),
      on_spine(right, drop: from),
      on_spine(right, drop: to),
      on_spine(left, drop: to),
    ])
  })
}

fn kerbs_around(xs: [F64]) -> List<Polygon> {
  var kerbs: List<Polygon> = [
    Polygon.box(-far, -far, xs[0], far),
    Polygon.box(xs[runs_per_plot], -far, far, far),
  ]
  for i in 0..runs_per_plot {
    (left, right) = (xs[i], xs[i + 1])
    kerbs.push(Polygon([Vector(left, -far), Vector(right, -far), top(right), top(left)]))
    kerbs.push(Polygon([bottom(left), bottom(right), Vector(right, far), Vector(left, far)]))
  }

  kerbs
}

// How much of a shape on this plot lies where this glaze is wanted.
pub fn Plot.area_in_color(self, shape: Polygon, glaze: Glaze) -> F64 {
  if glaze == @design.motif_glaze { return @area_on_motif(shape) }
  if glaze == @design.ground_glaze { return shape.area() - @area_on_motif(shape) }
  0.0
}

fn Plot.area_on_motif(self, shape: Polygon) -> F64 {
  @motif_parts.sum(part => shape.shared_with(part).area())
}

// The ground that lies above and below a ribbon, or a pair of checks, in convex parts.
pub fn Plot.ground_beside_motif(self) -> List<Polygon> {
  @motif_parts.flat_map(part => {
    [upper_left, upper_right, lower_right, lower_left] = part.corners else panic("it's a band")
    (left, right) = (upper_left.x, upper_right.x)
    above = Polygon([top(left), top(right), upper_right, upper_left])
    below = Polygon([lower_left, lower_right, bottom(right), bottom(left)])
    [above, below].filter(it => it.area() > 1.0)
  })
}
