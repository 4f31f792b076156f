// Brief flourishes. Each is drawn from nothing but its age, so there's no state to keep.
import browser
import math { pi, tau }
import random
import ../geometry/vector { Vector }
import ../rules/patch { Patch, Tile }
import ../rules/serpent
import ../rules/shard { Shard }
import ./easing { progress }
import ./patterns { cream, inks }
import ./pen { Pen }

const water = "#4db8ff"
const drop_outline = "M0 -16 Q7 -5 7 0 A7 7 0 0 1 -7 0 Q-7 -5 0 -16Z"

pub fn dust(pen: Pen, broken: Shard, age_ms: Int) {
  left = 1.0 - progress(age_ms, 480)
  if left == 0.0 { return }
  var rng = random.new(broken.id)
  for speck in 0..(broken.reach / 2.5).to_int_clamped() {
    distance = broken.reach * (0.5 + 1.2 * rng.float()) * (1.0 - left * left * left)
    place = broken.position + Vector.at_angle(tau * rng.float()) * distance
    color: Str = if speck % 2 == 0 { cream } else { inks(broken.piece.plate.glaze).light }
    pen.disc(place.x, place.y, (1.0 + 2.5 * rng.float()) * left, color)
  }
}

pub fn glint(pen: Pen, tile: Tile, age_ms: Int) {
  share = progress(age_ms, 450)
  if share == 1.0 { return }
  shape = tile.footprint.polygon()
  pen.faded(0.7 * (1.0 - share), () => pen.fill(shape.corners, "white"))
  pen.at(shape.center(), angle: share, scale: (pi * share).sin(), () => {
    pen.shape("M0 -16 Q1 -1 16 0 Q1 1 0 16 Q-1 1 -16 0 Q-1 -1 0 -16Z", "white")
  })
}

// A band of light that crosses a patch as it hardens.
pub fn polish(pen: Pen, patch: Patch, age_ms: Int) {
  place = patch.plot.middle + Vector(500.0 * progress(age_ms, 900) - 250.0, 0.0)
  slant = Vector(50.0, -130.0)
  pen.inside(patch.plot.rim.corners, () => {
    pen.line([place - slant, place + slant], "rgb(255 255 255 / 0.55)", 50.0)
  })
}

// Drops of water fall on a patch one after another, and each leaves a ripple.
pub fn drops(pen: Pen, patch: Patch, age_ms: Int) {
  for drop in 0..5 {
    x = patch.plot.middle.x + 46.0 * F64(drop * 2 % 5 - 2)
    y = serpent.spine(x) + 40.0 * (2.4 * x).sin()
    since_landing = age_ms - 450 - 110 * drop
    if -450 <= since_landing < 0 {
      share = progress(450 + since_landing, 450)
      pen.at(Vector(x, y - 150.0 * (1.0 - share * share)), () => {
        pen.shape(drop_outline, water)
        pen.curve(drop_outline, "white", 1.5)
      })
    } else if 0 <= since_landing < 600 {
      share = progress(since_landing, 600)
      pen.faded(1.0 - share, () => pen.ring(x, y, 5.0 + 20.0 * share, water, 3.0))
    }
  }
}

// What a setter who leans on the bench at `spot` calls out.
pub fn shout(pen: Pen, spot: Vector, words: Str, age_ms: Int) {
  place = spot + Vector(-70.0, -66.0 - 10.0 * progress(age_ms, 200))
  pen.faded(progress(1400 - age_ms, 300), () => {
    pen.box(place.x - 42.0, place.y - 14.0, 84.0, 28.0, "#b02718", radius: 14.0)
    pen.context.font = "bold 15px system-ui, sans-serif"
    pen.context.text_align = :center
    pen.context.fill_style = "white"
    pen.context.fill_text(words, place.x, place.y + 5.0, max_width: 72)
  })
}
