import ./apprentice { new_day, play, stroke_through, take_turn }
import ./plate { Glaze, Plate }

fn wet_seconds(day: Day) -> List<Int> { day.setters.map(setter => setter.patch.wet_ms / 1000) }

test "the mortar waits for the first break, and then dries at four different times" {
  var day = new_day(:steady)
  day.advance(10_000)
  expect wet_seconds(day) == [90, 110, 130, 150]
  day.strike(stroke_through(day.tarp.shards[0]))
  day.advance(100_000)
  expect wet_seconds(day) == [0, 10, 30, 50]
  expect day.take_events().filter(event => event is :hardened(_)) == [Event.hardened(0)]
}

fn begun(pace: Pace) -> Day {
  var day = new_day(pace)
  day.strike(stroke_through(day.tarp.shards[0]))
  day
}

test "a sprinkle gives every clock 15 seconds, once, at any pace" {
  var day = begun(Pace.all[each(0..3)])
  day.advance(2000)
  expected = wet_seconds(day).map(seconds => seconds + 15)
  for _ in 0..2 {
    day.sprinkle()
    expect wet_seconds(day) == expected and not day.can_sprinkle() and day.begun_count() == 4
  }

  expect day.take_events().count(event => event is :sprinkled) == 1
}

test "a sprinkle saves mortar in its very last moment, but doesn't soften any that's hard" {
  var day = begun(:frantic)
  day.advance(49_999)
  day.sprinkle()
  expect day.setters.map(it => it.patch.wet_ms) == [0, 15_001, 25_001, 35_001]
}

test "each stretch has one can, from its first break until it's hard, whether or not it's used" {
  var day = new_day(:steady)
  for is_used in [each(true, false), true, each(true, false)] {
    day.sprinkle()
    expect wet_seconds(day) == [90, 110, 130, 150] and not day.can_sprinkle()
    day.strike(stroke_through(day.tarp.shards[0]))
    expect day.can_sprinkle()
    if is_used {
      for _ in 0..2 { day.sprinkle() }
      expect wet_seconds(day) == [105, 125, 145, 165]
    }

    day.move_on()
    for _ in 0..16 {
      expect not day.can_sprinkle()
      day.advance(500)
    }
  }
}

test "a sprinkle leaves every shard where it is, whether it's set, loose or in a setter's hands" {
  var day = new_day(:steady)
  play(edit day, 20)
  before = copy day
  expect before.setters.any(it => it.jobs.size > 0)
    and before.setters.any(it => it.patch.tiles.size > 0)
  day.sprinkle()
  expect day.is_sprinkled and day.tarp == before.tarp
  expect day.setters.map(it => (it.jobs, it.patch.tiles))
    == before.setters.map(it => (it.jobs, it.patch.tiles))
}

test "the first cartload has every color of the first stretch, and no other" {
  day = new_day(:steady, seed: each(0..5))
  expect day.tarp.shards.size == 8
  expect Glaze.all.filter(glaze => cart.stock(day.tarp, glaze) == 0.0) == [Glaze.plum]
  expect Glaze.all.all(glaze => day.tarp.shards.count(it => it.piece.plate.glaze == glaze) <= 2)
}

test "the cart comes by itself when a color that's asked for runs out" {
  var day = new_day(:steady)
  day.strike(stroke_through(day.tarp.shards[0]))
  for shard in copy day.tarp.shards {
    if shard.piece.plate.glaze == :coral { _ = day.tarp.lift(shard.id) }
  }

  day.advance(cart_trip_ms)
  expect cart.stock(day.tarp, :coral) > 0.0
}

test "a tarp that's full of an unwanted color is only cleared when the cart is called" {
  var day = new_day(:steady)
  day.tarp.clear()
  day.tarp.unload(List.filled(11, Plate { glaze: :plum, pattern: :star }), edit day.rng)
  day.advance(cart_trip_ms)
  day.strike(stroke_through(day.tarp.shards[0]))
  day.advance(100)
  expect day.missing_glaze() == :saffron
  day.call_cart()
  expect day.missing_glaze() is none
}

// A day that has just got to this stretch, counting from 0.
fn at_stretch(stretch: Int, tarp_size: Vector, seed: Int) -> Day {
  done = stretch * crew_size
  patches = List.filled_by(done + crew_size, i => Patch(Plot(i), if i < done { 0 } else { 90_000 }))
  Day.resume(:steady, patches, tarp_size, seed)
}

test "on a phone, the cart brings the turquoise that the second stretch asks for" {
  var day = at_stretch(1, Vector(504.0, 300.0), 1)
  expect day.setters[2].wish()?.glaze == :turquoise
  day.advance(cart_trip_ms)
  day.call_cart()
  expect cart.stock(day.tarp, :turquoise) > 0.0
}

test "on any tarp, a call for the cart leaves some of each color that's asked for" (seed: u16) {
  set_time_limit(2m)
  var rng = random.new(seed)
  tarp_size = Vector(504.0 + F64(rng.below(3)) * 270.0 * rng.float(), 300.0)
  var day = at_stretch(rng.below(3), tarp_size, seed)
  for _ in 0..3 {
    play(edit day, rng.below(16))
    while not day.can_call_cart() and day.is_in_play() { day.advance(500) }
    day.call_cart()
    for wish in day.setters.filter_map(setter => setter.wish()) {
      expect day.tarp.shards.any(shard => shard.piece.plate.glaze == wish.glaze)
    }
  }
}

test "calling the cart again and again never overfills the tarp" {
  var day = new_day(:steady)
  for _ in 0..20 {
    day.call_cart()
    day.advance(1000)
  }

  expect 8 < day.tarp.shards.size <= 11
}

test "a whole plate can't be tossed, and nor can one shard twice" {
  var day = new_day(:steady)
  day.toss(day.tarp.shards[0].id, 0)
  expect day.tarp.shards.size == 8 and day.phase == :ready
  day.strike(stroke_through(day.tarp.shards[0]))
  id = day.tarp.shards.last()?.id else panic("there are shards")
  day.toss(id, 1)
  day.toss(id, 2)
  expect day.setters.map(setter => setter.jobs.size) == [0, 1, 0, 0]
}

test "tosses are taken until the last patch is hard, and after that the shards stay on the tarp" {
  patches = List.filled_by(crew_size, i => Patch(Plot(i), if i < 3 { 0 } else { 2000 }))
  var day = Day.resume(:steady, patches, Vector(1050.0, 280.0), 1)
  day.advance(2000)
  for plate in copy day.tarp.shards { day.strike(stroke_through(plate)) }
  shards = copy day.tarp.shards
  for turn in 0..8 {
    day.toss(shards[turn].id, 0)
    expect (day.tarp.shard(shards[turn].id) is none) == (turn < 4)
    day.advance(500)
  }

  expect day.take_events().count(event => event is :handed_back(0, :hardened, _)) == 4
  expect day.tarp.shards.size == shards.size and day.phase is :admiring(_)
}

test "with all four at work, every shard that's tossed is either set or comes back" {
  var day = new_day(:steady)
  for plate in copy day.tarp.shards { day.strike(stroke_through(plate)) }
  tossed = copy day.tarp.shards
  for i, shard in tossed { day.toss(shard.id, i % crew_size) }
  day.advance(3000)
  day.move_on()
  while day.phase is :working { day.advance(50) }
  tiles = day.patches().sum(patch => patch.tiles.size)
  expect tiles == 12
  expect tiles + tossed.count(shard => day.tarp.shard(shard.id) is not none) == tossed.size
}

test "whatever is done, no shard is in two places, and the page hears once of each toss's end" (
  seed: u16,
) {
  set_time_limit(2m)
  var day = new_day(:frantic, seed: seed), rng = random.new(seed), owed = [0; 4]
  for _ in 0..60 {
    if not day.tarp.shards.is_empty() {
      shard = copy day.tarp.shards[rng.below(day.tarp.shards.size)]
      match rng.below(24) {
        0 => day.move_on()
        1 => day.call_cart()
        2 => day.move_shard(shard.id, Vector(500.0, 100.0))
        3..=5 => day.snap(shard.id)
        6..=8 => day.strike(stroke_through(shard))
        9 => day.sprinkle()
        else => day.toss(shard.id, rng.below(crew_size))
      }
    }

    day.advance(rng.below(600))
    for event in day.take_events() {
      if event is :tossed(setter) { owed[setter] += 1 }
      if event is :set(setter, _) | :handed_back(setter, _, _) { owed[setter] -= 1 }
    }

    expect day.setters.map(setter => setter.jobs.size) == owed
    loose = day.tarp.shards + day.setters.flat_map(setter => setter.jobs.map(job => job.shard))
    expect Set.of(loose.map(shard => shard.id)).size == loose.size
  }
}

test "through a whole day, no hardened patch changes, and no two tiles on the bench overlap" {
  var day = new_day(:frantic, seed: each(0..3))
  var turn = 0
  while day.phase is not :finished {
    before = day.patches()
    take_turn(edit day, turn)
    if day.tarp.shards.last() is some(stray) and turn % 3 == 0 { day.toss(stray.id, 0) }
    day.advance(500)
    turn += 1
    after = day.patches()
    for i, patch in before {
      expect after[i].tiles[..patch.tiles.size] == patch.tiles
      if patch.is_hard() { expect after[i] == patch }
    }
  }

  expect day.patches().count(patch => patch.is_hard() and patch.tiles.size > 3) == plot_count
  shapes = day.patches().flat_map(patch => patch.tiles).map(tile => tile.footprint.polygon())
  for i, shape in shapes {
    expect shapes[..i].all(other => other.shared_with(shape).area() == 0.0)
  }
}
