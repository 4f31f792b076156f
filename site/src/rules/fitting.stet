// How a setter decides where a shard goes.
import ../geometry/polygon { Polygon }
import ./footprint { GridPoint }
import ./gaps { Gap }
import ./patch { Patch, Tile }
import ./piece { Piece }
import ./wedging

// A setter feels for neighbors this far outside a shard's edge, and about this often along it.
const feeler_reach = 4.5
const feeler_spacing = 8.0

// Where a setter would put this piece, or none if they'd hand it back.
pub fn place(piece: Piece, patch: Patch, gaps: [Gap]) -> Tile? {
  // What's put down is this very piece, only turned and moved.
  claim if result is some(tile) {
    patch.has_room_for(tile) and identical(tile, Tile(piece, tile.pose))
  }

  poses = gaps.flat_map(gap => wedging.poses(piece.outline, gap))
  best_of(poses.map(pose => Tile(piece, pose)), patch)
}

fn best_of(tries: [Tile], patch: Patch) -> Tile? {
  claim (result is none) == every tile in tries { not patch.has_room_for(tile) }
  claim if result is some(chosen) {
    patch.has_room_for(chosen)
      and (any tile in tries { identical(tile, chosen) })
      and every tile in tries {
        if patch.has_room_for(tile) { fit(tile, patch) <= fit(chosen, patch) }
      }
  }

  tries.filter(tile => patch.has_room_for(tile)).max_by(tile => fit(tile, patch))
}

// A score from 0 to 1000, in which being on the right color counts for more than being snug.
fn fit(tile: Tile, patch: Patch) -> Int {
  shape = tile.footprint.polygon()
  in_color = patch.plot.area_in_color(shape, tile.plate.glaze) / shape.area()
  (600.0 * in_color + 400.0 * snugness(shape, patch)).to_int_clamped(low: 0, high: 1000)
}

// The share of a shape's edge that runs close by a tile, or by the rim of the patch.
fn snugness(shape: Polygon, patch: Patch) -> F64 {
  var snug = 0.0
  for edge in shape.edges() {
    outward = edge.line().normal * -feeler_reach
    feelers = (edge.length() / feeler_spacing).ceil()
    for i in 0..feelers.to_int_clamped() {
      point = edge.from.toward(edge.to, (F64(i) + 0.5) / feelers) + outward
      if is_taken(GridPoint.nearest(point), patch) { snug += edge.length() / feelers }
    }
  }

  snug / shape.edges().sum(edge => edge.length())
}

fn is_taken(point: GridPoint, patch: Patch) -> Bool {
  patch.tiles.any(tile => tile.footprint.covers(point))
    or patch.plot.kerbs.any(kerb => kerb.covers(point))
}
