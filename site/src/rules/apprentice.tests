// A simple player, for tests that need a whole day's work.
import ../geometry/line { Segment }
import ../geometry/vector { Vector }
import ./day { Day, Pace, crew_size }
import ./shard { Shard }

pub fn new_day(pace: Pace, seed: Int = 1) -> Day {
  var day = Day(pace, Vector(1050.0, 280.0), seed)
  day.advance(2000)
  day
}

pub fn stroke_through(shard: Shard) -> Segment {
  across = shard.outline().diameter().direction().turned_right() * shard.reach
  Segment { from: shard.position - across, to: shard.position + across }
}

// Tosses one setter the largest shard that should suit them, or else breaks one of their color.
pub fn take_turn(edit day: Day, turn: Int) {
  setter = turn % crew_size
  wish = day.setters[setter].wish() else return
  shards = day.tarp.shards.filter(it => it.flight is none and it.piece.plate.glaze == wish.glaze)
  suitable = shards.filter(it => not it.piece.is_whole() and it.area() < 0.5 * wish.area)
  if suitable.max_by(it => it.area()) is some(shard) {
    day.toss(shard.id, setter)
  } else if shards.min_by(it => it.area()) is some(shard) {
    day.strike(stroke_through(shard))
  }
}

pub fn play(edit day: Day, turns: Int) {
  for turn in 0..turns {
    take_turn(edit day, turn)
    day.advance(500)
  }
}
