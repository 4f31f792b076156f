// The serpent's head and tail, which were tiled before today's crew came.
import browser
import random { Rng }
import ../geometry/polygon { Polygon }
import ../geometry/pose { Pose }
import ../geometry/vector { Vector }
import ../rules/piece { crack_across }
import ../rules/plate { Pattern, Glaze, Plate }
import ../rules/serpent
import ./crockery
import ./patterns { cream }
import ./pen { Pen }
import ./sheets

pub const stone = "#f6ecd6"
pub const stone_shade = "#b99f78"

// In both outlines, the origin is the end of the serpent's spine.
const head_outline = "M0 -72 C-25 -78 -45 -98 -85 -94 C-125 -90 -158 -60 -186 -42 "
  + "C-204 -30 -204 -8 -190 -2 C-165 10 -125 10 -92 12 C-118 32 -150 38 -172 40 "
  + "C-182 44 -180 56 -168 61 C-135 76 -90 84 -55 76 C-35 71 -20 68 0 72"

const tail_outline = "M0 -72 C60 -86 110 -70 160 -30 C200 2 250 10 268 -30 "
  + "C280 -58 262 -88 276 -120 C282 -134 292 -140 300 -142 C286 -110 330 -70 322 -10 "
  + "C312 62 230 88 150 68 C100 56 50 60 0 72"

const picture_size = Vector(360.0, 260.0)

pub table End | x: F64         | corner: Vector {
  head        | 0.0            | Vector(-360.0, -160.0)
  tail        | serpent.length | Vector(0.0, -160.0)
}

pub fn End.outline(self) -> Str {
  if self is :head { head_outline } else { tail_outline }
}

pub fn draw(pen: Pen, end: End) {
  place = Vector(end.x, serpent.spine(end.x)) + end.corner
  pen.context.draw_image(picture(end), place.x, place.y, picture_size.x, picture_size.y)
}

fn picture(end: End) -> HTMLCanvasElement {
  sheet = sheets.get(:end(end), picture_size, pen => {
    pen.at(-end.corner, () => if end is :head { head(pen) } else { tail(pen) })
  })

  sheet.pen.context.canvas
}

fn head(pen: Pen) {
  eye = Vector(-104.0, -42.0)
  pen.shape("M-180 0 L-80 5 L-168 44 Q-158 22 -180 0Z", "#6b1d22")
  pen.curve("M-112 18 C-150 16 -165 32 -204 22 L-224 10 M-204 22 L-226 27", "#e2462f", 5.0)
  pen.shape("M-178 2 L-170 24 L-162 4Z M-152 6 L-146 20 L-139 7Z", cream)
  mosaic(pen, :head, head_outline, point => {
    if point.distance_to(eye) < 38.0 { return :cobalt }
    if point.y > 22.0 { return :saffron }
    if point.x > -26.0 { :coral } else { :green }
  })

  pen.disc(eye.x, eye.y, 23.0, cream)
  pen.disc(eye.x, eye.y, 19.0, "#f8b719")
  pen.oval(eye.x + 2.0, eye.y + 1.0, 8.0, 15.0, "#231a24")
  pen.disc(eye.x - 3.0, eye.y - 7.0, 4.0, "white")
  pen.oval(-176.0, -26.0, 6.0, 3.5, "#231a24", angle: -0.5)
}

fn tail(pen: Pen) {
  bands: [Glaze] = [:coral, :saffron, :green, :turquoise, :cobalt, :plum, :coral]
  mosaic(pen, :tail, tail_outline, point => {
    bands[((point.x - 0.4 * point.y) / 56.0).to_int_clamped(low: 0, high: bands.size - 1)]
  })
}

fn mosaic(pen: Pen, end: End, outline: Str, glaze_at: fn(Vector) -> Glaze) {
  var rng = random.new(7)
  far_corner = end.corner + picture_size
  pen.curve(outline, stone_shade, 19.0)
  pen.curve(outline, stone, 16.0)
  pen.context.save()
  pen.context.clip(Path2D(outline), :nonzero)
  for chip in chips(Polygon.box(end.corner.x, end.corner.y, far_corner.x, far_corner.y), edit rng) {
    plate = Plate {
      glaze: glaze_at(chip.center()),
      pattern: Pattern.all[rng.below(Pattern.all.size)],
    }

    on_plate = Vector.at_angle(7.0 * rng.float()) * 30.0
    crockery.glaze(
      pen,
      chip.corners,
      plate,
      Pose.putting(on_plate, chip.center(), 7.0 * rng.float()),
    )
    pen.outline(chip.corners, "#e4d8bf", 2.6)
  }

  pen.context.restore()
}

fn chips(sheet: Polygon, edit rng: Rng) -> List<Polygon> {
  if sheet.area() < 620.0 { return [sheet] }
  crack = crack_across(sheet, edit rng)
  chips(sheet.clipped(crack), edit rng) + chips(sheet.clipped(crack, keeps_front: false), edit rng)
}
