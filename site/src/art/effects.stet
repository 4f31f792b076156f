// Brief flourishes. Each is drawn from nothing but its age, so there's no state to keep.
import browser
import math { pi, tau }
import random
import ../geometry/vector { Vector }
import ../rules/patch { Patch, Tile }
import ../rules/shard { Shard }
import ./easing { progress }
import ./patterns { cream, inks }
import ./pen { Pen }

pub fn dust(pen: Pen, broken: Shard, age_ms: Int) {
  left = 1.0 - progress(age_ms, 480)
  if left == 0.0 { return }
  var rng = random.new(broken.id)
  for speck in 0..(broken.reach / 2.5).to_int_clamped() {
    distance = broken.reach * (0.5 + 1.2 * rng.float()) * (1.0 - left * left * left)
    place = broken.position + Vector.at_angle(tau * rng.float()) * distance
    color: Str = if speck % 2 == 0 { cream } else { inks(broken.piece.plate.glaze).light }
    pen.disc(place.x, place.y, (1.0 + 2.5 * rng.float()) * left, color)
  }
}

pub fn glint(pen: Pen, tile: Tile, age_ms: Int) {
  share = progress(age_ms, 450)
  if share == 1.0 { return }
  shape = tile.footprint.polygon()
  pen.faded(0.7 * (1.0 - share), () => pen.fill(shape.corners, "white"))
  pen.at(shape.center(), angle: share, scale: (pi * share).sin(), () => {
    pen.shape("M0 -16 Q1 -1 16 0 Q1 1 0 16 Q-1 1 -16 0 Q-1 -1 0 -16Z", "white")
  })
}

// A band of light that crosses a patch as it hardens.
pub fn polish(pen: Pen, patch: Patch, age_ms: Int) {
  place = patch.plot.middle + Vector(500.0 * progress(age_ms, 900) - 250.0, 0.0)
  slant = Vector(50.0, -130.0)
  pen.inside(patch.plot.rim.corners, () => {
    pen.line([place - slant, place + slant], "rgb(255 255 255 / 0.55)", 50.0)
  })
}

// What a setter who leans on the bench at `spot` calls out.
pub fn shout(pen: Pen, spot: Vector, words: Str, age_ms: Int) {
  place = spot + Vector(-70.0, -66.0 - 10.0 * progress(age_ms, 200))
  pen.faded(progress(1400 - age_ms, 300), () => {
    pen.box(place.x - 42.0, place.y - 14.0, 84.0, 28.0, "#b02718", radius: 14.0)
    pen.context.font = "bold 15px system-ui, sans-serif"
    pen.context.text_align = :center
    pen.context.fill_style = "white"
    pen.context.fill_text(words, place.x, place.y + 5.0, max_width: 72)
  })
}
