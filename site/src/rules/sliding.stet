// Shards slide to a stop, and nudge each other apart so that each can be seen and picked up.
import ../geometry/vector { Vector }
import ./shard { Shard }

// These two are rates of decay per second, for speeds and for overlaps.
const friction = 7.0
const stiffness = 14.0

const breathing_room = 5.0

pub fn advance(edit shards: [Shard], bounds: Vector, seconds: F64) {
  for edit shard in shards { slide(edit shard, seconds) }
  strength = (1.0 - (-stiffness * seconds).exp()) / 2.0
  for later in 0..shards.size {
    for earlier in 0..later {
      push = (overlap(shards[earlier], shards[later]) else continue) * strength
      shards[earlier].position -= push
      shards[later].position += push
    }
  }

  for edit shard in shards { keep_within(edit shard, bounds) }
}

fn slide(edit shard: Shard, seconds: F64) {
  kept = (-friction * seconds).exp()
  shard.position += shard.velocity * ((1.0 - kept) / friction)
  shard.angle += shard.spin * (1.0 - kept) / friction
  shard.velocity = shard.velocity * kept
  shard.spin *= kept
}

// How far a shard sticks out from its middle in a direction.
fn extent(shard: Shard, direction: Vector) -> F64 {
  axis = direction.turned(-shard.angle)
  shard.piece.outline.span(axis).1 - axis.dot(shard.center)
}

// How far the second would have to move straight away from the first, to be clear of it.
fn overlap(one: Shard, other: Shard) -> Vector? {
  distance = one.position.distance_to(other.position)
  if distance > one.reach + other.reach + breathing_room { return none }
  away = (other.position - one.position).unit()
  depth = extent(one, away) + extent(other, -away) + breathing_room - distance
  if depth > 0.0 { away * depth } else { none }
}

fn keep_within(edit shard: Shard, bounds: Vector) {
  for axis in [Vector(1.0, 0.0), Vector(0.0, 1.0)] {
    along = axis.dot(shard.position)
    past_start = extent(shard, -axis) - along
    past_end = along + extent(shard, axis) - axis.dot(bounds)
    shard.position += axis * (max(past_start, 0.0) - max(past_end, 0.0))
  }
}
