// The patterns on the plates. Each is mostly its own glaze, so even a chip shows what color it is.
import math { tau }
import ../geometry/polygon { Polygon }
import ../geometry/vector { Vector }
import ../rules/plate { Glaze, Plate }
import ./pen { Pen }

pub const cream = "#fdf6e3"

pub data Inks { dark: Literal, main: Literal, light: Literal }

fn Inks.new(dark: Literal, main: Literal, light: Literal) -> Inks { Inks { dark, main, light } }

pub table inks(glaze: Glaze) -> Inks {
  :cobalt    => Inks("#122a78", "#1f4fc0", "#86aef2")
  :turquoise => Inks("#0a7f91", "#1fbccb", "#a2ebec")
  :green     => Inks("#1b5a22", "#3c9632", "#addb6c")
  :saffron   => Inks("#c9720a", "#f8b719", "#ffe486")
  :coral     => Inks("#981f19", "#e2462f", "#fba384")
  :plum      => Inks("#4a1a62", "#87399f", "#d6a3e0")
}

// Paints a whole plate's face about the origin, and a little beyond its rim.
pub fn paint(pen: Pen, plate: Plate) {
  ink = inks(plate.glaze)
  pen.disc(0.0, 0.0, 90.0, ink.main)
  match plate.pattern {
    :rosette => rosette(pen, ink)
    :sunburst => sunburst(pen, ink)
    :scales => scales(pen, ink)
    :garland => garland(pen, ink)
    :star => star(pen, ink)
    :lattice => lattice(pen, ink)
  }
}

fn flower(pen: Pen, petals: Int, size: F64, color: Str, heart: Str) {
  pen.around(petals, () => pen.oval(size * 0.6, 0.0, size * 0.4, size * 1.2 / F64(petals), color))
  pen.disc(0.0, 0.0, size * 0.2, heart)
}

fn rosette(pen: Pen, ink: Inks) {
  pen.around(20, () => {
    pen.disc(60.0, 0.0, 9.0, ink.dark)
    pen.ring(60.0, 0.0, 9.4, ink.light, 1.4)
    pen.disc(43.0, 6.8, 2.2, cream)
  })

  pen.ring(0.0, 0.0, 36.0, ink.dark, 2.5)
  flower(pen, 10, 32.0, ink.light, ink.dark)
  flower(pen, 10, 20.0, cream, ink.dark)
}

fn sunburst(pen: Pen, ink: Inks) {
  pen.around(12, () => {
    pen.shape("M17 -4 Q30 -10 36 -3 T51 0 Q42 9 33 3 T17 4Z", ink.light)
    pen.curve("M23 6.2 L44 11.8", ink.dark, 2.0)
  })

  pen.ring(0.0, 0.0, 58.0, ink.dark, 7.0)
  pen.around(36, () => pen.disc(57.0, 0.0, 1.2, cream))
  pen.disc(0.0, 0.0, 15.0, ink.dark)
  pen.ring(0.0, 0.0, 10.0, cream, 2.0)
  pen.disc(0.0, 0.0, 4.5, ink.light)
}

fn scales(pen: Pen, ink: Inks) {
  for row in -6..=6 {
    for column in -3..=3 {
      (x, y) = (24.0 * F64(column) + 12.0 * F64(row.floor_mod(2)), 11.0 * F64(row))
      pen.disc(x, y, 13.0, ink.main)
      pen.ring(x, y, 13.0, ink.dark, 1.8)
      pen.ring(x, y, 8.5, ink.light, 1.6)
      pen.disc(x, y - 1.0, 2.2, cream)
    }
  }

  pen.ring(0.0, 0.0, 59.0, ink.main, 12.0)
  pen.ring(0.0, 0.0, 53.0, cream, 1.8)
}

fn garland(pen: Pen, ink: Inks) {
  pen.ring(0.0, 0.0, 40.0, ink.dark, 1.8)
  pen.around(14, () => {
    pen.oval(46.0, 4.0, 7.5, 3.0, ink.light, angle: 0.8)
    pen.oval(34.5, 4.0, 6.5, 2.6, ink.dark, angle: -0.8)
    pen.disc(40.0, -4.0, 2.3, cream)
  })

  pen.ring(0.0, 0.0, 56.5, cream, 1.6)
  pen.ring(0.0, 0.0, 23.0, ink.light, 1.6)
  flower(pen, 5, 18.0, cream, ink.dark)
}

fn star(pen: Pen, ink: Inks) {
  pen.outline(Polygon.regular(8, 60.0).corners, ink.dark, 8.0)
  pen.outline(Polygon.regular(8, 55.0).corners, cream, 1.4)
  points = List.filled_by(16, i => {
    Vector.at_angle(tau * F64(i) / 16.0) * (if i % 2 == 0 { 0.68 } else { 1.0 })
  })

  for (size, color) in [(50.0, ink.light), (43.0, ink.main), (29.0, ink.dark), (15.0, cream)] {
    pen.fill(points.map(point => point * size), color)
  }

  pen.around(8, () => pen.disc(43.0, 0.0, 2.8, cream))
  pen.disc(0.0, 0.0, 5.0, ink.main)
}

fn lattice(pen: Pen, ink: Inks) {
  for row in -1..=1 {
    for column in -1..=1 {
      pen.at(Vector(F64(column), F64(row)) * 34.4, () => {
        pen.ring(0.0, 0.0, 24.3, ink.dark, 2.0)
        flower(pen, 4, 8.5, if (row + column) % 2 == 0 { cream } else { ink.light }, ink.dark)
        pen.around(4, () => pen.oval(17.2, 0.0, 1.8, 6.0, ink.light))
      })
    }
  }
}
