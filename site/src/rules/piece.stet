// A piece of crockery is a plate together with the cuts that led to it. It stays in its plate's
// coordinates for good, so each of its points keeps the paint that it had on the whole plate.
import random { Rng }
import ../geometry/line { Line }
import ../geometry/polygon { Polygon, corners_beside }
import ../geometry/vector { Vector }
import ./plate { Plate }

// A blow goes on cracking pieces until none has more area than this.
pub const largest_shard = 2700.0

// A break that would leave a part with less area than this doesn't happen.
pub const smallest_shard = 70.0

type Cut { line: Line, keeps_front: Bool }

fn Cut.keeps(self, point: Vector) -> Bool { (@line.height_of(point) >= 0.0) == @keeps_front }

pub type Piece { pub readonly plate: Plate, cuts: List<Cut>, pub readonly outline: Polygon }
  // What's drawn, fitted and set is the plate's rim, trimmed by just the cuts that `covers` goes
  // by.
  claim identical(@outline.corners, trimmed(@plate.rim().corners, @cuts))

spec fn trimmed(rim: [Vector], cuts: [Cut]) -> [Vector] {
  last = cuts.last() else return rim
  corners_beside(trimmed(rim, cuts[..cuts.size - 1]), last.line, last.keeps_front)
}

pub fn Piece.whole(plate: Plate) -> Piece { Piece { plate, cuts: [], outline: plate.rim() } }

pub fn Piece.is_whole(self) -> Bool { @cuts.is_empty() }

pub fn Piece.is_too_small_to_break(self) -> Bool { @outline.area() <= 2.0 * smallest_shard }

// Whether this point of the plate is in this piece. A point on a cut belongs to just one side.
pub fn Piece.covers(self, point: Vector) -> Bool {
  @plate.rim().contains(point) and @cuts.all(cut => cut.keeps(point))
}

// The parts all have the piece's pattern. Each of its points is in exactly one of them, and no
// other point is in any. Every corner of its outline is still a corner of one of theirs.
pub spec fn make_up(parts: [Piece], piece: Piece) -> Bool {
  parts.all(part => part.plate == piece.plate)
    and (every point: Vector {
      parts.count(part => part.covers(point)) == if piece.covers(point) { 1 } else { 0 }
    })
    and every corner in piece.outline.corners {
      any part in parts { part.outline.has_corner(corner) }
    }
}

// No corner of the whole is lost, and the two have the very same new corners, to the last bit.
spec fn fit_together(one: Polygon, other: Polygon, whole: Polygon) -> Bool {
  (every corner in whole.corners { one.has_corner(corner) or other.has_corner(corner) })
    and (every corner in one.corners { whole.has_corner(corner) or other.has_corner(corner) })
    and every corner in other.corners { whole.has_corner(corner) or one.has_corner(corner) }
}

fn Piece.after(self, cut: Cut) -> Piece {
  outline = @outline.clipped(cut.line, keeps_front: cut.keeps_front)
  Piece { plate: @plate, cuts: @cuts + [cut], outline }
}

// The parts in front of a line and behind it, or none if either would be a mere crumb.
pub fn Piece.snapped(self, line: Line) -> (Piece, Piece)? {
  claim if result is some((front, back)) { make_up([front, back], self) }
  claim if result is some((front, back)) { fit_together(front.outline, back.outline, @outline) }
  claim (result is none)
    == (min(@outline.clipped(line).area(), @outline.clipped(line, keeps_front: false).area())
      < smallest_shard)

  ahead = @after(Cut { line, keeps_front: true })
  behind = @after(Cut { line, keeps_front: false })
  if min(ahead.outline.area(), behind.outline.area()) < smallest_shard { return none }
  (ahead, behind)
}

// What a stroke along this line leaves. A shard snaps cleanly in two, while anything larger cracks
// further. A stroke that misses or only grazes it leaves the piece itself.
pub fn Piece.broken(self, line: Line, edit rng: Rng) -> List<Piece> {
  claim make_up(result, self)
  claim (result.size >= 2) == (@snapped(line) is not none) and result.size >= 1

  (front, back) = @snapped(line) else return [self]
  front.shattered(edit rng) + back.shattered(edit rng)
}

fn Piece.shattered(self, edit rng: Rng) -> List<Piece> {
  claim make_up(result, self) and result.size >= 1

  if @outline.area() <= largest_shard { return [self] }
  @broken(crack_across(@outline, edit rng), edit rng)
}

// Where it gives way without a stroke. A small piece goes in halves, rather than leave a crumb.
pub fn Piece.weak_line(self, edit rng: Rng) -> Line {
  line = crack_across(@outline, edit rng)
  if @snapped(line) is none { @outline.line_halving(line.normal) } else { line }
}

// Crockery gives way somewhere near its middle, and roughly across its length.
pub fn crack_across(outline: Polygon, edit rng: Rng) -> Line {
  axis = outline.diameter().direction().turned(rng.float() - 0.5)
  outline.line_across(axis, 0.38 + 0.24 * rng.float())
}
