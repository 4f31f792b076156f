import ../geometry/polygon { Polygon }
import ../geometry/pose { Pose }
import ./footprint { Footprint }
import ./samples { slab, strips }
import ./serpent { Plot }

fn square(id: Int, size: F64) -> Shard { Shard(id, slab(:green, size, size), Pose {}) }

fn work(edit setter: Setter, ms: Int) -> List<Outcome> {
  var outcomes = List<Outcome>()
  for _ in 0..ms by 50 {
    if setter.advance(50) is some(outcome) { outcomes.push(outcome) }
  }

  outcomes
}

test "a shard is set once it has been caught and turned" {
  var setter = Setter(Patch(Plot(0), 60_000))
  setter.receive(square(1, 30.0))
  expect work(edit setter, 1050).is_empty()
  [:set(tile)] = work(edit setter, 50) else panic("it should be set")
  expect setter.patch.tiles == [tile] and setter.jobs.is_empty()
  expect tile.plate == square(1, 30.0).piece.plate
  expect tile.footprint.polygon().edges().all(edge => edge.length().is_near(30.0, 0.15))
}

test "shards that come together are dealt with in order, and the one too many is chalked" {
  var setter = Setter(Patch(Plot(0), 60_000))
  for id in 1..=3 { setter.receive(square(id, 95.0)) }
  [:set(_), :set(_), :handed_back(shard, :no_room)] =
    work(edit setter, 5000) else panic("there's room for just two")
  expect shard.id == 3 and shard.piece == square(3, 95.0).piece
  expect shard.chalk is not none
}

test "mortar that hardens before a shard is down sends it back" {
  var setter = Setter(Patch(Plot(0), each(0, 200, 800, 1100)))
  setter.receive(square(1, 30.0))
  expect work(edit setter, 5000) == [Outcome.handed_back(square(1, 30.0), :hardened)]
  expect setter.patch.tiles.is_empty() and setter.wish() is none
}

test "a setter asks for the diamond first, and for the ground once that's the larger gap" {
  var setter = Setter(Patch(Plot(0), 60_000))
  expect setter.wish()?.glaze == :saffron
  for id in 1..=3 {
    setter.receive(Shard(id, slab(:saffron, 50.0, 50.0), Pose {}))
  }

  _ = work(edit setter, 5000)
  expect setter.wish()?.glaze == :green
}

test "a setter whose patch is full still sets a chip that fits" {
  var patch = Patch(Plot(0), 60_000)
  (x, y) = (patch.plot.middle.x, patch.plot.middle.y)
  for tile in strips(patch.plot, 15.0) { patch.set(tile) }
  for (from, to) in [(y - 68.0, y - 8.0), (y + 8.0, y + 68.0)] {
    footprint = Footprint.under(Polygon.box(x - 7.0, from, x + 7.0, to))
    patch.set(Tile { ..patch.tiles[0], footprint })
  }

  var setter = Setter(patch)
  expect setter.is_full()
  setter.receive(square(1, 11.0))
  expect work(edit setter, 1500) is [:set(_)]
}

test "each shard goes to the best place that the one before has left" {
  var setter = Setter(Patch(Plot(0), 60_000)), expected = Patch(Plot(0), 60_000)
  for id, size in [50.0, 20.0, 35.0] {
    setter.receive(square(id, size))
    best = fitting.place(square(id, size).piece, expected, gaps.find(expected))
    expected.set(best else panic("there's room"))
  }

  _ = work(edit setter, 5000)
  expect setter.patch.tiles == expected.tiles
}
