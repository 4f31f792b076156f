// The architect's drawing: the shape of the bench, and the colors that each plot of it asks for.
// The plots run from the serpent's neck, where x is 0, to the root of its tail.
import math { tau }
import ../geometry/polygon { Polygon }
import ../geometry/vector { Vector }
import ./footprint { Footprint }
import ./plate { Glaze }

pub const plot_count = 12
pub const plot_width = 260.0
pub const length = plot_width * F64(plot_count)
pub const half_height = 72.0

// The curved top and bottom of a plot are each made of this many straight runs.
const runs_per_plot = 6

// Kerbs reach this far, which is well beyond the park.
const far = 9000.0

// Each plot's ground color, and the color of the diamond in its middle.
const colors: List<(Glaze, Glaze)> = [
  (:green, :saffron), (:turquoise, :coral), (:cobalt, :saffron), (:turquoise, :coral),
  (:green, :plum), (:saffron, :cobalt), (:coral, :turquoise), (:saffron, :cobalt),
  (:coral, :green), (:plum, :saffron), (:cobalt, :coral), (:plum, :saffron),
]

// The y of the middle of the serpent's body.
pub fn spine(x: F64) -> F64 { 236.0 + 27.0 * (tau * (x - 60.0) / 693.0).sin() }

pub fn top(x: F64) -> Vector { Vector(x, spine(x) - half_height) }
pub fn bottom(x: F64) -> Vector { Vector(x, spine(x) + half_height) }

pub data Plot {
  rim: Polygon,
  // These are convex, and between them they cover everything outside the rim.
  kerbs: List<Footprint>,
  middle: Vector,
  diamond: Polygon,
  ground_glaze: Glaze,
  diamond_glaze: Glaze,
}

pub fn Plot.new(number: Int) -> Plot {
  xs = List.filled_by(
    runs_per_plot + 1,
    i => plot_width * (F64(number) + F64(i) / F64(runs_per_plot)),
  )
  x = plot_width * (F64(number) + 0.5)
  (left, right) = (x - 88.0, x + 88.0)
  (ground_glaze, diamond_glaze) = colors[number]
  Plot {
    rim: Polygon(xs.map(top) + xs.reversed().map(bottom)),
    kerbs: kerbs_around(xs).map(Footprint.under),
    middle: Vector(x, spine(x)),
    diamond: Polygon([top(x), Vector(right, spine(right)), bottom(x), Vector(left, spine(left))]),
    ground_glaze,
    diamond_glaze,
  }
}

fn kerbs_around(xs: [F64]) -> List<Polygon> {
  var kerbs: List<Polygon> = [
    Polygon.box(-far, -far, xs[0], far),
    Polygon.box(xs[runs_per_plot], -far, far, far),
  ]
  for i in 0..runs_per_plot {
    (left, right) = (xs[i], xs[i + 1])
    kerbs.push(Polygon([Vector(left, -far), Vector(right, -far), top(right), top(left)]))
    kerbs.push(Polygon([bottom(left), bottom(right), Vector(right, far), Vector(left, far)]))
  }

  kerbs
}

// How much of a shape on this plot lies where this glaze is wanted.
pub fn Plot.area_in_color(self, shape: Polygon, glaze: Glaze) -> F64 {
  if glaze == @diamond_glaze { return shape.shared_with(@diamond).area() }
  if glaze == @ground_glaze { return shape.area() - shape.shared_with(@diamond).area() }
  0.0
}
