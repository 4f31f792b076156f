// The ground in front of the bench, with the tarp and the cart.
import ../geometry/polygon { Polygon }
import ../geometry/vector { Vector }
import ../rules/plate { Glaze }
import ./patterns { cream, inks }
import ./pen { Pen }

pub const sand = "#e3c491"

pub fn tarp(pen: Pen, size: Vector) {
  pen.box(-9.0, -6.0, size.x + 22.0, size.y + 21.0, "rgb(90 55 20 / 0.25)", radius: 14.0)
  pen.box(-11.0, -11.0, size.x + 22.0, size.y + 22.0, "#54453c", radius: 12.0)
  for fold in 0..4 {
    y = if fold % 2 == 0 { 0.0 } else { size.y / 2.0 }
    pen.box(size.x * F64(fold) / 4.0, y, size.x / 4.0, size.y / 2.0, "#584940")
  }

  hem = Polygon.box(-3.0, -3.0, size.x + 3.0, size.y + 3.0).corners
  pen.dashed(() => pen.outline(hem, "#9b8570", 1.2))
  for corner in hem {
    pen.disc(corner.x, corner.y, 5.0, "#d9b25f")
    pen.disc(corner.x, corner.y, 2.5, "#362b25")
  }
}

// The origin is where its wheel meets the ground. `rolled` is how far it is from its stand.
pub fn cart(pen: Pen, rolled: F64) {
  pen.oval(4.0, 0.0, 86.0, 9.0, "rgb(90 55 20 / 0.22)")
  pen.curve("M-60 -56 L-150 -78 M60 -52 L66 -3", "#6d4223", 7.0)
  for stack, height in [8, 11, 7] {
    for level in 0..height {
      x = 48.0 * F64(stack - 1) + 2.5 * F64(level * 5 + stack).sin()
      y = -96.0 - 6.0 * F64(level)
      pen.oval(x, y + 1.8, 24.0, 5.5, cream)
      pen.oval(x, y, 24.0, 5.0, inks(Glaze.all[(level * 5 + stack * 2) % Glaze.all.size]).main)
    }
  }

  pen.shape("M-82 -104 H82 L72 -48 H-72Z", "#b0733c")
  pen.curve("M-78 -85 H78 M-75 -67 H75", "#8a5429", 1.6)
  pen.curve("M-83 -104 H83 M-58 -104 L-52 -49 M58 -104 L52 -49", "#7c4a25", 6.0)
  pen.at(Vector(0.0, -39.0), angle: rolled / 39.0, () => {
    pen.around(10, () => pen.curve("M0 0 H34", "#ecc05c", 3.5))
    pen.ring(0.0, 0.0, 35.0, "#c9402c", 6.0)
    pen.ring(0.0, 0.0, 38.5, "#41312a", 2.5)
    pen.disc(0.0, 0.0, 7.0, "#41312a")
  })
}
