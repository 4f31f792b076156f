// The state of the game that's being played.
import router
import ./geometry/line { Segment }
import ./geometry/vector { Vector }
import ./layout { Layout }
import ./rules/day { Day, Pace }

pub var layout = Layout(Vector(1300.0, 730.0))
pub var day = Day(:steady, @layout.tarp_size, seed())

// An address that ends in "?seed=7" always starts with the same cartload.
fn seed() -> Int {
  router.query("seed")?.to_int() else Random.below(1_000_000_000)
}

pub fn start(pace: Pace) { @day = Day(pace, @layout.tarp_size, seed()) }

pub fn resize(pixels: Vector) {
  @layout = Layout(pixels)

  // The first cartload is dealt again for the new tarp, as long as nobody has touched it.
  if @day.has_begun() { @day.resize_tarp(@layout.tarp_size) } else { start(@day.pace) }
}

pub fn advance(ms: Size) { @day.advance(ms) }
pub fn strike(stroke: Segment) { @day.strike(stroke) }
pub fn snap(id: Int) { @day.snap(id) }
pub fn toss(id: Int, setter: Int, from: Vector? = none) { @day.toss(id, setter, from: from) }
pub fn move_shard(id: Int, position: Vector) { @day.move_shard(id, position) }
