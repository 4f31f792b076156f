// Shards of known sizes, for the other tests.
import ../geometry/line { Line }
import ../geometry/polygon { Polygon }
import ../geometry/pose { Pose }
import ../geometry/vector { Vector }
import ./cabinet { Finished }
import ./day { crew_size }
import ./design { Motif, PatchDesign, SerpentDesign }
import ./footprint { Footprint }
import ./patch { Tile }
import ./piece { Piece }
import ./plate { Glaze, Plate }
import ./record { PatchRecord, Record }
import ./serpent { Plot, bottom, plot_count, plot_width, top }

// A rectangle that has been snapped out of the middle of a square plate.
pub fn slab(glaze: Glaze, width: F64, height: F64) -> Piece {
  var piece = Piece.whole(Plate { glaze, pattern: :lattice })
  for (x, y, size) in [
    (1.0, 0.0, width),
    (-1.0, 0.0, width),
    (0.0, 1.0, height),
    (0.0, -1.0, height),
  ] {
    line = Line { normal: Vector(x, y), offset: size / 2.0 }
    (_, inner) = piece.snapped(line) else panic("the slab is larger than a plate")
    piece = inner
  }

  piece
}

pub fn square_tile(glaze: Glaze, size: F64, middle: Vector) -> Tile {
  Tile(slab(glaze, size, size), Pose { shift: middle })
}

// Twelve patches that are all alike.
pub fn all_over(motif_glaze: Glaze, motif: Motif, ground_glaze: Glaze) -> SerpentDesign {
  List.filled(plot_count, PatchDesign { ground_glaze, motif, motif_glaze })
}

// Upright strips that cover a plot, but for a slit of about this width down its middle.
pub fn strips(plot: Plot, slit: F64) -> List<Tile> {
  (width, joint) = (plot_width / 6.0, Vector(0.0, 1.0))
  List.filled_by(6, i => {
    start = plot.middle.x + width * F64(i - 3)
    left = start + 0.5 + if i == 3 { slit / 2.0 } else { 0.0 }
    right = start + width - 0.5 - if i == 2 { slit / 2.0 } else { 0.0 }
    outline =
      Polygon([top(left) + joint, top(right) + joint, bottom(right) - joint, bottom(left) - joint])
    Tile {
      plate: Plate { glaze: :plum, pattern: :lattice },
      pose: Pose { shift: outline.center() },
      footprint: Footprint.under(outline),
    }
  })
}

// This many hard stretches, with a square in each of the first few patches.
pub fn hard_record(stretches: Int, shards: Int, glaze: Glaze = :plum) -> Record {
  patches = List.filled_by(stretches * crew_size, i => {
    tiles = List.filled(if i < shards { 1 } else { 0 }, square_tile(glaze, 60.0, Plot(i).middle))
    PatchRecord { tiles, wet_ms: 0 }
  })

  Record { pace: :steady, patches }
}

// This many hard stretches, with a square in every patch.
pub fn tiled(stretches: Int, glaze: Glaze = :plum) -> Record {
  hard_record(stretches, stretches * crew_size, glaze: glaze)
}

// A bench with no shards, whose last stretch has these clocks.
pub fn bare_record(wet_ms: [Size], hard_stretches: Int = 0) -> Record {
  last = wet_ms.map(it => PatchRecord { tiles: [], wet_ms: it })
  Record { pace: :steady, patches: hard_record(hard_stretches, 0).patches + last }
}

pub fn finished(shards: Int) -> Finished { hard_record(3, shards) }

// A finished serpent in this design, with a plum square in the middle of each patch.
pub fn finished_in(design: SerpentDesign) -> Finished { Record { ..hard_record(3, 12), design } }

pub fn shard_count(record: Record) -> Int { record.patches.sum(patch => patch.tiles.size) }
