import random { Rng }
import ./apprentice { new_day, play, stroke_through }
import ./day { crew_size }
import ./design { Motif, PatchDesign }
import ./patch { Patch }
import ./plate { Glaze }
import ./samples { all_over, finished, hard_record, shard_count }

const tarp_size = Vector(1050.0, 280.0)

fn tile_counts(day: Day) -> List<Int> { day.patches().map(patch => patch.tiles.size) }

// Breaks the oldest piece, and tosses the newest.
fn feed(edit day: Day, setter: Int) {
  if day.tarp.shards.first() is some(piece) { day.strike(stroke_through(piece)) }
  if day.tarp.shards.last() is some(shard) { day.toss(shard.id, setter) }
}

test "a tab that's behind is refused, and then adds the other's work to its own" {
  var kept = Kept(), one = new_day(:steady), other = new_day(:steady, seed: 2)
  feed(edit one, 0)
  one.advance(5000)
  feed(edit other, 1)
  other.advance(2000)
  loose = other.tarp.shards
  expect kept.keep(one) and not kept.keep(other)
  expect kept.update(edit other) and kept.keep(other)
  expect tile_counts(other) == [1, 1, 0, 0] and other.tarp.shards == loose
  expect other.setters[0].patch.wet_ms == 85_000
}

test "a setter finds another place if a second tab takes the one that they had in mind" {
  var kept = Kept(), one = new_day(:steady)
  feed(edit one, 0)
  var other = copy one
  one.advance(2000)
  other.advance(800)
  expect kept.keep(one) and kept.update(edit other)
  other.advance(1000)
  expect tile_counts(other) == [2, 0, 0, 0]
}

test "a day is given up if it set a shard in mortar that another tab had let harden" {
  var kept = Kept(), one = new_day(:steady)
  feed(edit one, 0)
  var other = copy one
  one.move_on()
  other.advance(2000)
  expect kept.keep(one)
  expect not kept.update(edit other) and not kept.keep(other)
}

fn clocks(day: Day) -> List<Int> { day.setters.map(setter => setter.patch.wet_ms) }

// Each has broken a plate and tossed a shard, at Frantic, and these many milliseconds have passed.
fn two_tabs(one_ms: Size, other_ms: Size) -> (Day, Day) {
  var one = new_day(:frantic), other = new_day(:frantic, seed: 2)
  feed(edit one, 2)
  feed(edit other, 3)
  one.advance(one_ms)
  other.advance(other_ms)
  (one, other)
}

test "a sprinkle counts once for two tabs, whichever saves first, and even if both sprinkle" {
  var kept = Kept()
  var (one, other) = two_tabs(2000, 500)
  (loose, in_hand) = (copy other.tarp, copy other.setters[3].jobs)
  (in_one, in_other) = each((true, false), (false, true), (true, true))
  if in_one { one.sprinkle() }
  if in_other { other.sprinkle() }
  expect kept.keep(one) and kept.update(edit other) and kept.keep(other) and kept.update(edit one)
  for day in [one, other, kept.day(:steady, tarp_size, 1)] {
    expect clocks(day) == [53_000, 63_000, 73_000, 83_000] and not day.can_sprinkle()
  }

  expect other.tarp == loose and other.setters[3].jobs == in_hand and in_hand.size == 1
}

test "a tab that hasn't heard of a sprinkle can't save over it, and one that's overwritten is missed" {
  var kept = Kept()
  var (one, other) = two_tabs(100, 200)
  var overwritten = Kept()
  expect overwritten.keep(other)
  one.sprinkle()
  expect kept.keep(one) and not kept.keep(other) and not kept.lacks_work_of(one)
  expect overwritten.update(edit one) and overwritten.lacks_work_of(one) and overwritten.keep(one)
  expect clocks(one) == [54_800, 64_800, 74_800, 84_800]
}

test "a patch that hardened in one tab stays hard, though another sprinkled it just in time" {
  var kept = Kept()
  var (one, other) = two_tabs(39_900, 40_000)
  one.sprinkle()
  if each(true, false) { expect kept.keep(other) and kept.update(edit one) }
  expect kept.keep(one) and kept.update(edit other) and kept.keep(other) and kept.update(edit one)
  for day in [one, other] { expect clocks(day) == [0, 25_000, 35_000, 45_000] }
}

test "the last stretch's sprinkle isn't taken for the next one's, by a reload or by another tab" {
  var kept = Kept(), one = new_day(:steady)
  feed(edit one, 0)
  one.sprinkle()
  one.move_on()
  expect kept.keep(one)
  var next = kept.day(:steady, tarp_size, 1)
  next.advance(6000)
  feed(edit next, 0)
  expect kept.update(edit next) and kept.keep(next) and next.can_sprinkle()
  expect clocks(next) == [90_000, 110_000, 130_000, 150_000]
}

test "a stretch is fixed from its first break, before it has dried at all, for every tab" {
  var kept = Kept(), one = new_day(:steady), other = new_day(:steady, seed: 2)
  for fixed in [0, 4, 8] {
    expect one.begun_count() == fixed and Record(one).begun_count() == fixed
    one.strike(stroke_through(one.tarp.shards[0]))
    expect kept.keep(one) and kept.record?.begun_count() == fixed + 4
    expect kept.day(:steady, tarp_size, 1).begun_count() == fixed + 4
    if fixed == 0 { expect kept.update(edit other) and other.begun_count() == 4 }
    one.move_on()
    one.advance(8000)
  }
}

test "a tab that began a stretch in another design than the one that's kept is refused" {
  var kept = Kept(), one = new_day(:steady)
  var other = Day(:steady, tarp_size, 1, design: all_over(:coral, :sun, :plum))
  other.advance(2000)
  feed(edit one, 0)
  feed(edit other, 1)
  other.advance(100)
  expect kept.keep(one) and not kept.keep(other) and not kept.update(edit other)
}

test "a change to the stretch at hand needs a new day, and one to a later stretch is taken in" {
  var kept = Kept(), day = new_day(:steady)
  tarp = copy day.tarp
  kept.redesign(day, :motif(4, :sun))
  expect kept.update(edit day) and day.tarp == tarp and day.design[4].motif is :sun
  kept.redesign(day, :motif(3, :checks))
  expect not kept.update(edit day)
  expect kept.day(:frantic, tarp_size, 1).setters[3].patch.plot.design.motif is :checks
}

test "a tab that hasn't heard of a break can't change that stretch, and a save undoes no change" {
  var kept = Kept(), playing = new_day(:steady)
  designing = new_day(:steady)
  feed(edit playing, 0)
  expect kept.keep(playing)
  kept.redesign(designing, :motif(3, :sun))
  expect kept.design() == classic
  suns = all_over(:coral, :sun, :plum)
  kept.redesign(designing, :same_as(suns))
  expect kept.keep(playing) and kept.design() == classic[..4] + suns[4..]
}

test "a break outranks a change that overwrote its save" {
  var kept = Kept(), playing = new_day(:steady)
  suns = all_over(:coral, :sun, :plum)
  kept.redesign(playing, :same_as(suns))
  feed(edit playing, 0)
  expect kept.update(edit playing) and kept.lacks_work_of(playing) and kept.keep(playing)
  expect kept.design() == classic[..4] + suns[4..]
}

test "starting over keeps the design and opens it, and a finished serpent leads to a surprise" {
  design = all_over(:coral, :sun, :plum)
  stretches = each(1, 2, 3)
  var kept = Kept { record: Record { ..hard_record(stretches, 2), design } }
  kept.start_anew(kept.day(:steady, tarp_size, 1).serpent, 9)
  expect kept.design() == if stretches == 3 { surprise(9) } else { design }
  expect kept.begun_count() == 0
}

test "an old serpent doesn't come back, whether or not the new one has been begun" {
  var kept = Kept(), stale = new_day(:steady)
  play(edit stale, 8)
  expect kept.keep(stale)
  kept.start_anew(stale.serpent, 1)
  if each(true, false) { expect kept.keep(kept.day(:steady, tarp_size, 1)) }
  expect not kept.update(edit stale) and not kept.keep(stale)
}

test "every finished serpent outlasts those that come after it, even if none can be filed" {
  var kept = Kept(), expected = Serpents()
  for seed, stretches in [1, 3, 2, 0, 3, 1] {
    var day = kept.day(:frantic, tarp_size, seed)
    for _ in 0..stretches {
      day.advance(8000)
      feed(edit day, 0)
      day.advance(2000)
      day.move_on()
      expect kept.keep(day)
    }

    if stretches == 3 { expected[seed] = Record(day) }
    expect kept.finished() == expected
    kept.start_anew(day.serpent, seed)
    expect json.decode<Kept>(json.encode(kept)).finished() == expected
  }
}

// Each serpent's number, and how many shards it has.
fn summary(serpents: Serpents) -> List<(Int, Int)> {
  serpents.map((number, serpent) => (number, shard_count(serpent))).sorted()
}

fn cabinet_with(number: Int, shards: Int) -> Cabinet {
  Cabinet { filed: Map.of([number], it => (it, finished(shards))) }
}

test "a finished serpent only stops waiting once the cabinet has it on disk" {
  var kept = Kept { record: finished(3) }
  kept.start_anew(kept.day(:steady, tarp_size, 1).serpent, 7)
  kept.settle(Cabinet { ..cabinet_with(0, 3), is_saved: false }, Map())
  expect summary(kept.finished()) == [(0, 3)]
  kept.settle(cabinet_with(0, 3), Map())
  expect kept == Kept { serpent: 1, draft: surprise(7) }
}

test "a save's fields have the names that browsers already hold" {
  whole = Kept {
    record: finished(1),
    draft: classic,
    awaiting_file: Map.of([1], it => (it, finished(0))),
    numberless: finished(0),
  }

  pieces = json.encode(whole).split_text(`":`).list()
  names = pieces[..pieces.size - 1].map(it => Text(it.cut_last('"').1 else ""))
  expect Set.of(names).keys() == [
    "serpent", "record", "pace", "patches", "tiles", "plate", "glaze", "design", "pose", "angle",
    "shift", "x", "y", "footprint", "corners", "wet_ms", "added_ms", "ground_glaze", "motif",
    "motif_glaze", "is_cracked", "is_sprinkled", "draft", "waiting", "earlier", "is_damaged",
  ]
}

fn expect_only_added_to(before: [Patch], after: [Patch]) {
  for i, patch in before {
    expect after[i].wet_ms <= patch.wet_ms and after[i].tiles[..patch.tiles.size] == patch.tiles
    if patch.is_hard() { expect after[i] == patch }
  }
}

// A tab may hear of another's save late, or never.
test "however three tabs take turns, nothing that has been kept is undone" (seed: u16) {
  set_time_limit(2m)
  var rng = random.new(seed), kept = Kept()
  var days = List.filled_by(3, i => new_day(:frantic, seed: i))
  for _ in 0..40 {
    before = kept.record?.rebuilt() else []
    edit day = days[rng.below(days.size)]
    match rng.below(14) {
      0..=3 => feed(edit day, rng.below(crew_size))
      4..=7 => day.advance(1500)
      8..=10 => _ = kept.keep(day)
      11 => day.move_on()
      else => {
        if not kept.update(edit day) { day = kept.day(:frantic, tarp_size, seed) }
        expect_only_added_to(before, day.patches())
        expect kept.keep(day)
      }
    }

    kept = json.decode<Kept>(json.encode(kept))
    expect_only_added_to(before, kept.record?.rebuilt() else [])
  }
}

// No clock runs here, so all that a clock has gained can be seen. A save may also be overwritten.
test "however three tabs sprinkle and reload, a stretch gains 15 seconds or nothing" (seed: u16) {
  set_time_limit(2m)
  var rng = random.new(seed), kept = Kept(), first = new_day(:frantic)
  first.strike(stroke_through(first.tarp.shards[0]))
  expect kept.keep(first)
  unsprinkled = copy kept
  var days = List.filled(3, first)
  for _ in 0..16 {
    edit day = days[rng.below(days.size)]
    match rng.below(8) {
      0 | 1 => day.sprinkle()
      2 | 3 => _ = kept.keep(day)
      4 => day = kept.day(:frantic, tarp_size, seed)
      5 => kept = copy unsprinkled
      else => {
        (tarp, is_used) = (copy day.tarp, day.is_sprinkled or kept.record?.is_sprinkled == true)
        expect kept.update(edit day) and kept.keep(day)
        expect day.tarp == tarp and day.is_sprinkled == is_used
      }
    }

    kept = json.decode<Kept>(json.encode(kept))
    gain = if day.can_sprinkle() { 0 } else { 15_000 }
    expect clocks(day) == [40_000, 50_000, 60_000, 70_000].map(ms => ms + gain)
  }
}

fn any_change(edit rng: Rng) -> Change {
  match rng.below(4) {
    0 => :motif(rng.below(12), Motif.all[rng.below(5)])
    1 => :ground_glaze(rng.below(12), Glaze.all[rng.below(6)])
    2 => :use_for_all(rng.below(12))
    else => :surprise(rng.below(1000))
  }
}

// Like the page, a tab here looks at what's kept before it breaks anything, and saves afterward.
test "however three tabs design and play, a patch keeps the design that it had at its first break" (
  seed: u16,
) {
  set_time_limit(2m)
  var rng = random.new(seed), kept = Kept(), settled = List<PatchDesign>()
  var days = List.filled_by(3, i => new_day(:frantic, seed: i))
  for _ in 0..24 {
    edit day = days[rng.below(days.size)]
    before = copy kept.design()
    step = rng.below(8)
    match step {
      0..=2 => kept.redesign(day, any_change(edit rng))
      3 | 4 => {
        if not kept.update(edit day) { day = kept.day(:frantic, tarp_size, seed) }
        day.advance(6000)
        feed(edit day, 0)
        if day.phase is :working {
          settled.extend(day.patches()[settled.size..].map(it => it.plot.design))
        }

        if day.is_serpent_begun() { expect kept.keep(day) }
      }
      5 => day.move_on()
      else => if day.is_serpent_begun() { _ = kept.keep(day) }
    }

    kept = json.decode<Kept>(json.encode(kept))
    expect kept.begun_count() == settled.size and kept.design()[..settled.size] == settled
    if step > 2 { expect kept.design() == before }
  }
}

test "a tab that's by itself is never refused, from the first break to the last" {
  var kept = Kept(), day = new_day(:frantic)
  while day.phase is not :finished {
    play(edit day, crew_size)
    expect kept.keep(day)
    kept = json.decode<Kept>(json.encode(kept))
    expect kept.record?.rebuilt() == day.patches()
  }
}
