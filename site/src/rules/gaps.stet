// Finds the gaps in a patch, as a setter sees them: convex stretches of bare mortar, each about as
// large as it can be. They may overlap each other.
import ../geometry/line { Line }
import ../geometry/polygon { Polygon }
import ../geometry/vector { Vector }
import ./patch { Patch, Tile }
import ./plate { Glaze }
import ./serpent { Plot, plot_width, sun_radius }

// The width of the joint that's left around each shard.
pub const grout = 1.6

// Gaps are grown from a grid of seeds, leaving out those that have next to no room.
const seed_spacing = 10.0
const least_clearance = 4.5

// A plot reaches less than this far above and below its middle.
const plot_reach = 110.0

// The glaze is none for a gap that may take in both of the plot's colors.
pub data Gap { outline: Polygon, area: F64, glaze: Glaze? }

// The largest comes first.
pub fn find(patch: Patch) -> List<Gap> { find_among(patch.tiles, patch.plot) }

// This isn't given the patch, so that a proof can see that drying doesn't change the gaps.
fn find_among(tiles: [Tile], plot: Plot) -> List<Gap> {
  obstacles = (tiles.map(tile => tile.footprint) + plot.kerbs).map(it => it.polygon())
  open = spaces_among(obstacles, plot)
  on_ground = spaces_among(obstacles + plot.motif_parts, plot)
  gaps = open.map(space => gap(space, none))
    + on_motif(open, obstacles, plot).map(space => gap(space, plot.design.motif_glaze))
    + on_ground.map(space => gap(space, plot.design.ground_glaze))
  gaps.filter(it => it.area > 0.0).sorted_by(it => -it.area)
}

fn on_motif(open: [Polygon], obstacles: [Polygon], plot: Plot) -> List<Polygon> {
  match plot.design.motif {
    :diamond | :plain => within(open, plot.motif_parts)
    :sun => within(open, plot.motif_parts + straight_edged(plot))
    // These bend, so a gap that's to span several of their parts has to be grown like any other.
    :ribbon | :checks => spaces_among(obstacles + plot.ground_beside_motif(), plot)
  }
}

fn within(spaces: [Polygon], zones: [Polygon]) -> List<Polygon> {
  zones.flat_map(zone => spaces.map(space => space.shared_with(zone)))
}

// A shard is laid along one of a gap's edges, and a sun has none, so these shapes inside it stand
// in.
fn straight_edged(plot: Plot) -> List<Polygon> {
  [3, 4].map(sides => Polygon.regular(sides, sun_radius - 0.2).moved(plot.middle))
}

fn gap(take outline: Polygon, glaze: Glaze?) -> Gap { Gap { area: outline.area(), outline, glaze } }

fn spaces_among(obstacles: [Polygon], plot: Plot) -> List<Polygon> {
  reach = Vector(plot_width / 2.0, plot_reach)
  (low, high) = (plot.middle - reach, plot.middle + reach)
  var spaces = List<Polygon>()
  for seed in seeds_among(obstacles, low, high) {
    if spaces.any(space => space.contains(seed)) { continue }
    spaces.push(space_around(seed, obstacles, Polygon.box(low.x, low.y, high.x, high.y)))
  }

  spaces
}

// The bare points of the grid, with the roomiest first.
fn seeds_among(obstacles: [Polygon], low: Vector, high: Vector) -> List<Vector> {
  size = (high - low) / seed_spacing
  var seeds = List<(Vector, F64)>()
  for column in 1..size.x.to_int_clamped() {
    for row in 1..size.y.to_int_clamped() {
      point = low + Vector(F64(column), F64(row)) * seed_spacing
      if clearance(point, obstacles) is some(room) { seeds.push((point, room)) }
    }
  }

  seeds.sorted_by(((_, room)) => -room).map(((point, _)) => point)
}

fn clearance(point: Vector, obstacles: [Polygon]) -> F64? {
  if obstacles.any(obstacle => obstacle.contains(point)) { return none }
  room = try obstacles.map(obstacle => obstacle.distance_to(point)).min()
  if room < least_clearance { none } else { room }
}

// Fences off each obstacle that's in the way, starting with the nearest.
fn space_around(seed: Vector, obstacles: [Polygon], take bounds: Polygon) -> Polygon {
  var space = bounds
  for obstacle in obstacles.sorted_by(it => it.distance_to(seed)) {
    if is_beyond_an_edge(obstacle, space) { continue }
    choices = fences(obstacle, seed).map(fence => space.clipped(fence))
    space = choices.max_by(it => it.area()) else panic("a seed is clear of every obstacle")
  }

  space
}

fn is_beyond_an_edge(obstacle: Polygon, space: Polygon) -> Bool {
  space.walls().any(wall => obstacle.corners.all(corner => wall.height_of(corner) <= -grout))
}

// Lines that run a joint's width from the obstacle, with it behind them and the seed in front.
fn fences(obstacle: Polygon, seed: Vector) -> List<Line> {
  axes = obstacle.walls().map(wall => -wall.normal)
    + obstacle.corners.map(corner => (seed - corner).unit())
  lines = axes.map(axis => obstacle.line_across(axis, 1.0).advanced(grout))
  lines.filter(line => line.height_of(seed) > 0.0)
}
