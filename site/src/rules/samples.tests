// Shards of known sizes, for the other tests.
import ../geometry/line { Line }
import ../geometry/pose { Pose }
import ../geometry/vector { Vector }
import ./patch { Tile }
import ./piece { Piece }
import ./plate { Glaze, Plate }

// A rectangle that has been snapped out of the middle of a square plate.
pub fn slab(glaze: Glaze, width: F64, height: F64) -> Piece {
  var piece = Piece.whole(Plate { glaze, design: :lattice })
  for (x, y, size) in [
    (1.0, 0.0, width),
    (-1.0, 0.0, width),
    (0.0, 1.0, height),
    (0.0, -1.0, height),
  ] {
    line = Line { normal: Vector(x, y), offset: size / 2.0 }
    (_, inner) = piece.snapped(line) else panic("the slab is larger than a plate")
    piece = inner
  }

  piece
}

pub fn square_tile(glaze: Glaze, size: F64, middle: Vector) -> Tile {
  Tile(slab(glaze, size, size), Pose { shift: middle })
}
