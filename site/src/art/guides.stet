// Marks that show the player what they're about to do.
import ../geometry/line { Segment }
import ../geometry/vector { Vector }
import ../rules/patch { Patch, Tile }
import ../rules/shard { Shard }
import ./bench
import ./pen { Pen }

const gold = "#ffe9a8"

pub fn halo(pen: Pen, shard: Shard, width: F64) {
  pen.outline(shard.outline().corners, gold, width)
}

// Draws a stroke, and the crack that it would make in each shard.
pub fn stroke(pen: Pen, path: Segment, shards: [Shard]) {
  pen.line([path.from, path.to], "rgb(255 233 168 / 0.25)", 9.0)
  pen.line([path.from, path.to], gold, 1.5)
  for shard in shards {
    line = shard.crack_from(path) else continue
    if shard.piece.snapped(line) is none { continue }
    chord = shard.piece.outline.chord(line) else continue
    crack = [shard.pose().apply(chord.from), shard.pose().apply(chord.to)]
    pen.line(crack, "white", 6.0)
    pen.line(crack, "#231a24", 2.0)
  }
}

// A fingertip that crosses a plate again and again, until the player does the same.
pub fn demonstration(pen: Pen, plate: Shard, clock_ms: F64) {
  beat = (clock_ms / 1000.0).floor_mod(1.7)
  (from, to) = (plate.position + Vector(-72.0, -48.0), plate.position + Vector(72.0, 48.0))
  tip = from.toward(to, min(beat / 0.7, 1.0))
  pen.faded(3.0 * (1.7 - beat), () => {
    pen.line([from, tip], "rgb(35 26 36 / 0.5)", 7.0)
    pen.line([from, tip], "white", 3.5)
    pen.disc(tip.x, tip.y, 16.0, "rgb(255 255 255 / 0.35)")
    pen.disc(tip.x, tip.y, 8.0, "white")
  })
}

// Lights up the patch that a shard is held over, with a ghost of it where it would go.
pub fn offer(pen: Pen, patch: Patch, place: Tile?) {
  tile = place else return pen.outline(patch.plot.rim.corners, "#c22a17", 4.0)
  pen.outline(patch.plot.rim.corners, "#ffd24d", 4.0)
  pen.faded(0.7, () => bench.tile(pen, tile))
  pen.outline(tile.footprint.polygon().corners, "white", 2.5)
}
