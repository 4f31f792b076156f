// A patch of mortar. `set` is the only way to get a shard onto the bench.
import json { Json }
import ../geometry/pose { Pose }
import ./footprint { Footprint, GridPoint }
import ./piece { Piece }
import ./plate { Plate }
import ./serpent { Plot }

// How much longer a sprinkle of water keeps mortar wet.
pub const sprinkle_ms = 15_000

// A shard in a place on the bench. The pose says where its whole plate would lie, pattern and all.
pub data Tile is Json { plate: Plate, pose: Pose, footprint: Footprint }

pub fn Tile.new(piece: Piece, pose: Pose) -> Tile {
  // It has the piece's pattern, and its corners are those of the piece's outline, on the grid.
  claim result.plate == piece.plate and identical(result.pose, pose)
  claim every corner in result.footprint.corners {
    any exact in pose.place(piece.outline).corners { corner == GridPoint.nearest(exact) }
  }

  Tile { plate: piece.plate, pose, footprint: Footprint.under(pose.place(piece.outline)) }
}

pub type Refusal = hardened | no_room

pub type Patch {
  pub readonly plot: Plot,
  pub readonly tiles: List<Tile>,
  pub readonly wet_ms: Size,
}
  // No two tiles overlap.
  claim every later in 0..@tiles.size {
    every earlier in 0..later {
      @tiles[earlier].footprint.is_clear_of(@tiles[later].footprint)
    }
  }
  // No tile hangs over the edge.
  claim every tile in @tiles {
    every kerb in @plot.kerbs { kerb.is_clear_of(tile.footprint) }
  }
  claim every method except [sprinkle] { @follows(old self, added_ms: 0) }

// All that can ever happen to a patch is that it dries, and that while it's wet it gains tiles, and
// any time that a sprinkle has added.
pub spec fn Patch.follows(self, earlier: Patch, added_ms: Int) -> Bool {
  identical(@plot, earlier.plot)
    and @wet_ms <= earlier.wet_ms + added_ms
    and @tiles.size >= earlier.tiles.size
    and identical(@tiles[..earlier.tiles.size], earlier.tiles)
    and if earlier.is_hard() { identical(self, earlier) }
}

pub fn Patch.new(take plot: Plot, wet_ms: Size) -> Patch { Patch { plot, tiles: [], wet_ms } }

pub fn Patch.is_hard(self) -> Bool { @wet_ms == 0 }

pub fn Patch.has_room_for(self, tile: Tile) -> Bool {
  @tiles.all(other => other.footprint.is_clear_of(tile.footprint))
    and @plot.kerbs.all(kerb => kerb.is_clear_of(tile.footprint))
}

pub fn Patch.set(edit self, tile: Tile) fails Refusal {
  claim succeeds == (old @wet_ms > 0 and old @has_room_for(tile))
  claim if succeeds { identical(@tiles, old @tiles + [tile]) } else { identical(self, old self) }
  claim @wet_ms == old @wet_ms and identical(@plot, old @plot)

  // Nothing can be added to hardened mortar.
  claim if old @is_hard() { identical(self, old self) }

  if @is_hard() { fail Refusal.hardened }
  if not @has_room_for(tile) { fail Refusal.no_room }
  @tiles.push(tile)
}

pub fn Patch.dry(edit self, ms: Size) {
  claim @wet_ms == max(old @wet_ms - ms, 0)
  claim identical(@tiles, old @tiles) and identical(@plot, old @plot)

  @wet_ms -= min(ms, @wet_ms)
}

// Water keeps mortar workable, but doesn't soften it once it's hard.
pub fn Patch.sprinkle(edit self) {
  claim @wet_ms == if old @is_hard() { 0 } else { old @wet_ms + 15_000 }
  claim identical(@tiles, old @tiles) and identical(@plot, old @plot)

  if not @is_hard() { @wet_ms += sprinkle_ms }
}

// Sets the tiles that another copy of this patch has gained, and gets as dry as that one.
pub fn Patch.catch_up(edit self, other: Patch) {
  for tile in other.tiles[min(@tiles.size, other.tiles.size)..] {
    @set(tile) catch :no_room | :hardened { break }
  }

  @dry(max(@wet_ms - other.wet_ms, 0))
}

// The share of the patch that's under tiles.
pub fn Patch.covered(self) -> F64 {
  @tiles.sum(tile => tile.footprint.polygon().area()) / @plot.rim.area()
}

// The share of the patch that's under the color that was asked for there.
pub fn Patch.true_to_color(self) -> F64 {
  @tiles.sum(tile => @plot.area_in_color(tile.footprint.polygon(), tile.plate.glaze))
    / @plot.rim.area()
}

// Patches all have the same area, so this turns a share of each into a share of the lot.
pub fn average(patches: [Patch], share: fn(Patch) -> F64) -> F64 {
  patches.sum(share) / F64(patches.size)
}
