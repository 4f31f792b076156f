import random
import ./piece { smallest_shard }
import ./samples { slab }

const size = Vector(1000.0, 300.0)
const blue_plate = Plate { glaze: :cobalt, pattern: :rosette }

// Each slab is 60 wide and 40 high, and its middle is at this x and a y of 100.
fn with_slabs(xs: [F64]) -> Tarp {
  shards = List.filled_by(xs.size, i => {
    Shard(i, slab(:green, 60.0, 40.0), Pose { shift: Vector(xs[i], 100.0) })
  })

  Tarp { size, shards, next_id: xs.size }
}

fn downward(x: F64, from: F64, to: F64) -> Segment {
  Segment { from: Vector(x, from), to: Vector(x, to) }
}

fn areas_after(take tarp: Tarp, stroke: Segment) -> List<F64> {
  var rng = random.new(1)
  _ = tarp.strike(stroke, edit rng)
  tarp.shards.map(shard => shard.area().round()).sorted()
}

test "a stroke breaks a shard where it crosses it" {
  expect areas_after(with_slabs([100.0]), downward(85.0, 50.0, 150.0)) == [600.0, 1800.0]
}

test "half a stroke is enough, but a nick, a near miss or a dot does nothing" {
  expect areas_after(with_slabs([100.0]), downward(100.0, 50.0, 100.0)) == [1200.0, 1200.0]
  stroke = each(
    downward(100.0, 50.0, 90.0),
    downward(100.0, 0.0, 70.0),
    downward(131.0, 50.0, 150.0),
    downward(129.0, 50.0, 150.0),
    downward(100.0, 100.0, 100.0),
  )
  expect areas_after(with_slabs([100.0]), stroke) == [2400.0]
}

test "a long stroke breaks every shard that it reaches, once each" {
  stroke = Segment { from: Vector(0.0, 90.0), to: Vector(250.0, 90.0) }
  expect areas_after(with_slabs([100.0, 300.0, 200.0]), stroke)
    == [600.0, 600.0, 1800.0, 1800.0, 2400.0]
}

test "a stroke near a chalk line follows it, and one further off doesn't" {
  var tarp = with_slabs([100.0])
  tarp.shards[0].chalk = Line { normal: Vector(1.0, 0.0), offset: 10.0 }
  expect areas_after(tarp, downward(103.0, 50.0, 150.0)) == [800.0, 1600.0]
  expect areas_after(tarp, downward(85.0, 50.0, 150.0)) == [600.0, 1800.0]
}

test "a stroke at right angles to a short chalk line isn't pulled onto it" {
  var shard = Shard(0, slab(:green, 20.0, 90.0), Pose {})
  shard.chalk = Line { normal: Vector(0.0, 1.0), offset: 15.0 }
  tarp = Tarp { size, shards: [shard], next_id: 1 }
  expect areas_after(tarp, downward(0.0, -60.0, 60.0)) == [900.0, 900.0]
}

test "a crack runs the way that its stroke went, wherever the chalk is" (seed: u16) {
  var rng = random.new(seed)
  piece = slab(:green, 15.0 + 40.0 * rng.float(), 15.0 + 40.0 * rng.float())
  var shard = Shard(0, piece, Pose { angle: 7.0 * rng.float() })
  shard.chalk = piece.outline.line_across(Vector.at_angle(7.0 * rng.float()), 0.55)
  way = Vector.at_angle(7.0 * rng.float())
  crack = shard.crack_from(Segment { from: way * -60.0, to: way * 60.0 }) else panic("it's reached")
  across = crack.normal.turned(shard.angle)
  expect across.dot(way).abs() <= across.dot(way.turned_right()).abs()
}

test "a snap follows the chalk line too, and breaks nothing else" {
  var tarp = with_slabs([100.0, 200.0]), rng = random.new(1)
  tarp.shards[1].chalk = Line { normal: Vector(1.0, 0.0), offset: 20.0 }
  expect tarp.snap(1, edit rng) is not none
  expect tarp.snap(1, edit rng) is none
  expect tarp.shards.map(shard => shard.area().round()) == [2400.0, 400.0, 2000.0]
}

test "a small shard snaps at the first try" {
  shard = Shard(0, slab(:green, 15.0, 10.0), Pose {})
  var tarp = Tarp { size, shards: [shard], next_id: 1 }, rng = random.new(each(0..5))
  expect tarp.snap(0, edit rng) is not none
}

test "a snap breaks every piece that has enough in it for two shards" (plate: Plate, seed: u16) {
  var tarp = Tarp { size, shards: [Shard(0, Piece.whole(plate), Pose {})], next_id: 1 }
  var rng = random.new(seed), id = 0
  while tarp.shard(id) is some(shard) {
    expect (tarp.snap(id, edit rng) is not none) == (shard.area() > 2.0 * smallest_shard)
    id += 1
  }
}

test "the parts of a turned plate start just where they were in it" (plate: Plate, seed: u16) {
  var rng = random.new(seed)
  pose = Pose { angle: 7.0 * rng.float(), shift: Vector(300.0, 150.0) }
  var tarp = Tarp { size, shards: [Shard(0, Piece.whole(plate), pose)], next_id: 1 }
  expect tarp.strike(downward(310.0, 0.0, 300.0), edit rng).size == 1
  expect tarp.snap(1, edit rng) is not none
  expect tarp.shards.sum(shard => shard.area()).is_near(plate.rim().area(), 1e-8)
  for shard in tarp.shards {
    expect shard.angle == pose.angle and shard.pose().shift.distance_to(pose.shift) < 1e-9
    (left, right) = shard.outline().span(Vector(1.0, 0.0))
    expect right < 310.0 + 1e-9 or left > 310.0 - 1e-9
  }
}

test "a plate can't be touched until it has landed" {
  var tarp = Tarp(size), rng = random.new(1)
  tarp.unload([blue_plate], edit rng)
  spot = tarp.shards[0].position
  expect tarp.shard_near(spot, 0.0) is none
  expect areas_after(tarp, downward(spot.x, 0.0, 300.0)).size == 1
  tarp.advance(flight_ms)
  expect tarp.shard_near(spot, 0.0) is not none
}

test "broken plates settle on the tarp, with no shard on top of another" {
  var tarp = Tarp(size), rng = random.new(each(0..5))
  tarp.unload(List.filled(6, blue_plate), edit rng)
  tarp.advance(2000)
  for y in [80.0, 150.0, 220.0] {
    _ = tarp.strike(Segment { from: Vector(0.0, y), to: Vector(1000.0, y) }, edit rng)
    for _ in 0..100 { tarp.advance(16) }
  }

  expect tarp.shards.size > 30
  for i, shard in tarp.shards {
    expect shard.outline().corners.all(it => -0.1 < it.x < 1000.1 and -0.1 < it.y < 300.1)
    for other in tarp.shards[..i] {
      expect other.id != shard.id and other.outline().shared_with(shard.outline()).area() == 0.0
    }
  }
}

test "making room throws out the oldest, and no more than it has to" {
  var tarp = Tarp(size), rng = random.new(1)
  tarp.unload(List.filled(10, blue_plate), edit rng)
  expect tarp.room_for_plates() == 1
  tarp.make_room(4)
  expect tarp.shards.map(shard => shard.id) == [3, 4, 5, 6, 7, 8, 9]
}

test "shards stay spread out when the tarp changes shape" {
  var tarp = with_slabs([100.0, 900.0])
  tarp.resize(Vector(500.0, 600.0))
  expect tarp.shards.map(shard => shard.position) == [Vector(50.0, 200.0), Vector(450.0, 200.0)]
}
