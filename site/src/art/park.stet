// The view from the terrace. It's morning at the serpent's head and sunset at its tail.
import browser
import random
import ../geometry/vector { Vector }
import ../rules/serpent
import ./pen { Pen }
import ./yard { sand }

const horizon = 128.0
const terrace_edge = 262.0
const haze = "rgb(112 104 150 / 0.3)"

// The part of the park that's in view, along the bench.
pub data View { left: F64, right: F64 }

// The numbers of the things in an endless, evenly spaced row that are in view or nearly so.
pub fn View.numbers(self, spacing: F64) -> List<Int> {
  first = (@left / spacing).floor().to_int_clamped() - 1
  last = (@right / spacing).ceil().to_int_clamped() + 1
  List.filled_by(last - first + 1, i => first + i)
}

pub fn draw(pen: Pen, seen: View) {
  sky(pen, seen)
  for number in seen.numbers(370.0) { cloud(pen, number) }
  pen.box(seen.left, horizon, seen.right - seen.left, 200.0, "rgb(50 130 185 / 0.35)")
  for x in [800.0, 2340.0] { pen.at(Vector(x, 170.0), () => basilica(pen)) }
  for number in seen.numbers(21.0) { house(pen, number) }
  for number in seen.numbers(520.0) { palm(pen, number) }
  for number in seen.numbers(46.0) { bush(pen, number) }
  pen.box(seen.left, terrace_edge, seen.right - seen.left, 400.0, sand)
}

fn sky(pen: Pen, seen: View) {
  hours = pen.context.create_linear_gradient(0, 0, serpent.length + 300.0, 0)
  for (share, color) in [(0.0, "#9bd3f0"), (0.45, "#72bcee"), (0.72, "#e9c6b4"), (1.0, "#f2906f")] {
    hours.add_color_stop(share, color)
  }

  glow = pen.context.create_linear_gradient(0, -60, 0, horizon)
  glow.add_color_stop(0, "rgb(255 244 214 / 0)")
  glow.add_color_stop(1, "rgb(255 244 214 / 0.75)")
  for wash in [hours, glow] {
    pen.context.fill_style = wash
    pen.context.fill_rect(seen.left, -2000, seen.right - seen.left, 2000.0 + terrace_edge)
  }

  for radius in [62.0, 46.0, 33.0, 32.0] {
    pen.disc(serpent.length + 130.0, 62.0, radius, "rgb(255 243 190 / 0.4)")
  }
}

fn cloud(pen: Pen, number: Int) {
  var rng = random.new(number)
  place = Vector(370.0 * F64(number) + 160.0 * rng.float(), 85.0 - 55.0 * rng.float())
  pen.at(place, scale: 0.7 + 0.7 * rng.float(), () => {
    pen.shape(
      "M-60 0 a14 14 0 0 1 18 -15 a24 24 0 0 1 44 -9 a18 18 0 0 1 30 9 a15 15 0 0 1 22 15Z",
      "rgb(255 255 255 / 0.6)",
    )
  })
}

fn basilica(pen: Pen) {
  spires = [(-38, 72), (-24, 92), (-8, 128), (9, 100), (24, 92), (38, 72)]
  path = spires.map(
    ((
      x,
      height,
    )) => "M{x - 7} 0 Q{x - 6} {-height * 3 / 4} {x} {-height} Q{x + 6} {-height * 3 / 4} {x + 7} 0Z"
  )
  pen.shape(path.join(" "), haze)
}

fn house(pen: Pen, number: Int) {
  var rng = random.new(number)
  walls = ["#f1dfc8", "#e6cbb6", "#d9c2b8", "#f5e9d6"]
  for street in [140.0, 162.0] {
    (x, y) = (21.0 * F64(number) + 8.0 * rng.float(), street + 18.0 * rng.float())
    pen.box(x, y, 22.0, 60.0, walls[rng.below(walls.size)])
    pen.box(x - 1.0, y - 2.0, 24.0, 3.5, "#d9a088")
    pen.box(x + 4.0 + 10.0 * rng.float(), y + 6.0, 3.0, 5.0, haze)
  }
}

fn palm(pen: Pen, number: Int) {
  var rng = random.new(number)
  lean = rng.between(-22, 22)
  pen.at(Vector(520.0 * F64(number) + 12.0, 30.0 + 36.0 * rng.float()), () => {
    pen.curve("M0 0 Q{lean} 90 {lean} 220", "#b39873", 7.0)
    for frond in 0..9 {
      tip = Vector.at_angle(0.42 * F64(frond) - 3.25) * 58.0
      bend = Vector(tip.x * 0.55, tip.y * 0.6 - 18.0)
      color = if frond % 2 == 0 { "#6da57c" } else { "#8aba8a" }
      pen.shape(
        "M0 0 Q{bend.x} {bend.y} {tip.x} {tip.y + 20.0} Q{bend.x * 0.7 + 6.0} {bend.y + 19.0} 0 4Z",
        color,
      )
    }
  })
}

fn bush(pen: Pen, number: Int) {
  var rng = random.new(number)
  x = 46.0 * F64(number)
  pen.disc(x, 222.0 + 14.0 * rng.float(), 36.0, "#86b184")
  pen.disc(x - 30.0, 250.0 + 10.0 * rng.float(), 32.0, "#699a70")
}
