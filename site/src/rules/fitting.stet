// How a setter decides where a shard goes.
import ../geometry/polygon { Polygon }
import ./footprint { GridPoint }
import ./gaps { Gap }
import ./patch { Patch, Tile }
import ./piece { Piece }
import ./serpent { Plot }
import ./wedging

// A setter feels for neighbors this far outside a shard's edge, and about this often along it.
const feeler_reach = 4.5
const feeler_spacing = 8.0

// The tile is this very piece, only turned and moved to one of the poses that are tried. It has
// room, and none of the others that have room is a better fit.
pub spec fn is_best_place(tile: Tile, piece: Piece, patch: Patch, gaps: [Gap]) -> Bool {
  patch.has_room_for(tile)
    and (any gap in gaps {
      any pose in wedging.poses(piece.outline, gap) { identical(tile, Tile(piece, pose)) }
    })
    and every gap in gaps {
      every pose in wedging.poses(piece.outline, gap) {
        if patch.has_room_for(Tile(piece, pose)) {
          fit(Tile(piece, pose), patch) <= fit(tile, patch)
        }
      }
    }
}

// The piece would overlap something in every pose that's tried.
pub spec fn has_no_place(piece: Piece, patch: Patch, gaps: [Gap]) -> Bool {
  every gap in gaps {
    every pose in wedging.poses(piece.outline, gap) { not patch.has_room_for(Tile(piece, pose)) }
  }
}

// Where a setter would put this piece, or none if they'd hand it back.
pub fn place(piece: Piece, patch: Patch, gaps: [Gap]) -> Tile? {
  claim (result is none) == has_no_place(piece, patch, gaps)
  claim if result is some(tile) { is_best_place(tile, piece, patch, gaps) }

  poses = gaps.flat_map(gap => wedging.poses(piece.outline, gap))
  best_of(poses.map(pose => Tile(piece, pose)), patch)
}

fn best_of(tries: [Tile], patch: Patch) -> Tile? {
  claim (result is none) == every tile in tries { not patch.has_room_for(tile) }
  claim if result is some(chosen) {
    patch.has_room_for(chosen)
      and (any tile in tries { identical(tile, chosen) })
      and every tile in tries {
        if patch.has_room_for(tile) { fit(tile, patch) <= fit(chosen, patch) }
      }
  }

  tries.filter(tile => patch.has_room_for(tile)).max_by(tile => fit(tile, patch))
}

// A score from 0 to 1000, in which being on the right color counts for more than being snug.
fn fit(tile: Tile, patch: Patch) -> Int { fit_among(tile, patch.tiles, patch.plot) }

// This isn't given the patch, so that a proof can see that drying doesn't change a score.
fn fit_among(tile: Tile, neighbors: [Tile], plot: Plot) -> Int {
  shape = tile.footprint.polygon()
  in_color = plot.area_in_color(shape, tile.plate.glaze) / shape.area()
  (600.0 * in_color + 400.0 * snugness(shape, neighbors, plot)).to_int_clamped(low: 0, high: 1000)
}

// The share of a shape's edge that runs close by a tile, or by the rim of the patch.
fn snugness(shape: Polygon, neighbors: [Tile], plot: Plot) -> F64 {
  var snug = 0.0
  for edge in shape.edges() {
    outward = edge.line().normal * -feeler_reach
    feelers = (edge.length() / feeler_spacing).ceil()
    for i in 0..feelers.to_int_clamped() {
      point = edge.from.toward(edge.to, (F64(i) + 0.5) / feelers) + outward
      if is_taken(GridPoint.nearest(point), neighbors, plot) { snug += edge.length() / feelers }
    }
  }

  snug / shape.edges().sum(edge => edge.length())
}

fn is_taken(point: GridPoint, neighbors: [Tile], plot: Plot) -> Bool {
  neighbors.any(tile => tile.footprint.covers(point)) or plot.kerbs.any(kerb => kerb.covers(point))
}
