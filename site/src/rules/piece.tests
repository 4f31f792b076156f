import random
import ../geometry/line { Segment }

const square = Piece.whole(Plate { glaze: :cobalt, pattern: :lattice })

fn upright(x: F64) -> Line { Line { normal: Vector(1.0, 0.0), offset: x } }

test "a snap parts a piece along the line" {
  (right, left) = square.snapped(upright(10.0)) else panic("it should snap")
  expect right.outline.span(Vector(1.0, 0.0)).0.is_near(10.0, 1e-9)
  expect left.outline.span(Vector(1.0, 0.0)).1.is_near(10.0, 1e-9)
  expect square.is_whole() and not left.is_whole()

  // Not even a rounding error comes between the two sides of a crack.
  expect left.outline.corners.count(corner => right.outline.corners.has(corner)) == 2
}

test "a line that misses or grazes a piece leaves it as it was" {
  var rng = random.new(1)
  expect square.broken(upright(each(-200.0, -51.3, 51.3, 200.0)), edit rng) == [square]
}

test "a plate shatters into shards, and a shard snaps in two" (plate: Plate, seed: u16) {
  var rng = random.new(seed)
  shards = Piece.whole(plate).broken(upright(5.0), edit rng)
  expect 4 <= shards.size <= 12
  for shard in shards {
    expect smallest_shard <= shard.outline.area() <= largest_shard
    expect shard.broken(upright(shard.outline.center().x), edit rng).size == 2
  }
}

test "after many breaks, the outlines that are drawn still tile the plate" (
  plate: Plate,
  seed: u16,
) {
  var rng = random.new(seed)
  var pieces: List<Piece> = [Piece.whole(plate)]
  for _ in 0..4 {
    line = Line { normal: Vector.at_angle(7.0 * rng.float()), offset: 60.0 * rng.float() }
    pieces = pieces.flat_map(piece => piece.broken(line, edit rng))
  }

  expect pieces.sum(piece => piece.outline.area()).is_near(plate.rim().area(), 1e-8)
  for _ in 0..40 {
    point = Vector(rng.float() - 0.5, rng.float() - 0.5) * 140.0
    expect pieces.all(piece => piece.outline.contains(point) == piece.covers(point))
  }
}

test "a crack that runs right through corners leaves sound outlines" (plate: Plate, seed: u16) {
  var rng = random.new(seed)
  var pieces: List<Piece> = [Piece.whole(plate)]
  for _ in 0..3 {
    pieces = pieces.flat_map(piece => {
      ends = rng.sample(piece.outline.corners, 2)
      piece.broken(Segment { from: ends[0], to: ends[1] }.line(), edit rng)
    })
  }

  expect pieces.sum(piece => piece.outline.area()).is_near(plate.rim().area(), 1e-8)
  for piece in pieces {
    middle = piece.outline.center()
    expect piece.covers(middle) and piece.outline.contains(middle)
    expect pieces.count(other => other.outline.contains(middle)) == 1
  }
}
