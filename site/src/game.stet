// The state of the game that's being played.
import ./geometry/vector { Vector }
import ./layout { Layout }
import ./rules/day { Day }

pub var layout = Layout(Vector(1300.0, 730.0))
pub var day = Day(:steady, @layout.tarp_size, Random.below(1_000_000_000))

pub fn resize(pixels: Vector) {
  @layout = Layout(pixels)
  @day.resize_tarp(@layout.tarp_size)
}

pub fn advance(ms: Size) { @day.advance(ms) }
