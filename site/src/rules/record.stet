// What's kept of a day's work. The loose crockery isn't, since the cart can always bring more.
import json { Json }
import ./day { Day, Pace, crew_size, is_bench }
import ./design { SerpentDesign, classic }
import ./patch { Patch, Tile, sprinkle_ms }
import ./serpent { Plot, drawn, plot_count }

// The defaults here and in PatchRecord are for the older forms in kept/old_saves.stet.
pub data Record {
  pace: Pace,
  patches: List<PatchRecord>,
  // One that's there but damaged makes the whole record unreadable, and doesn't pass for Classic.
  design: SerpentDesign = classic,
  // Whether the last stretch has had its first break.
  is_stretch_begun: Bool = false,
  // Whether the last stretch's can of water has been used.
  is_sprinkled: Bool = false,
}

pub Record is Json { is_stretch_begun as "is_cracked" }

// The time from a sprinkle is kept apart, so that a page from before the can, in a tab that's still
// open, doesn't give up the serpent as damaged.
pub data PatchRecord is Json { tiles: List<Tile>, wet_ms: Size, added_ms: Size = 0 }

fn PatchRecord.of(patch: Patch, is_sprinkled: Bool) -> PatchRecord {
  added_ms = if is_sprinkled and not patch.is_hard() {
    min(sprinkle_ms, patch.wet_ms - 1)
  } else {
    0
  }

  PatchRecord { tiles: patch.tiles, wet_ms: patch.wet_ms - added_ms, added_ms }
}

fn PatchRecord.ms_left(self) -> Int {
  if @wet_ms == 0 { 0 } else { @wet_ms + @added_ms }
}

// It has just these patches' tiles, and just the time that they have left.
pub spec fn Record.describes(self, patches: [Patch]) -> Bool {
  @patches.size == patches.size and every i, patch in patches { @patches[i].describes(patch) }
}

spec fn PatchRecord.describes(self, patch: Patch) -> Bool {
  identical(@tiles, patch.tiles) and @ms_left() == patch.wet_ms
}

spec fn PatchRecord.is_convex(self) -> Bool { @tiles.all(tile => tile.footprint.is_convex()) }

pub fn Record.new(day: Day) -> Record {
  claim result.describes(day.patches()) and result.pace == day.pace and result.design == day.design
  claim result.begun_count() == day.begun_count() and result.is_sprinkled == day.is_sprinkled

  // These are the only clocks that a page from before the can accepts.
  claim every i, patch in result.patches { patch.wet_ms <= day.pace.wet_ms(i % crew_size) }

  patches = day.patches().map(it => PatchRecord.of(it, day.is_sprinkled))
  Record {
    pace: day.pace,
    patches,
    design: day.design,
    is_stretch_begun: day.is_stretch_begun,
    is_sprinkled: day.is_sprinkled,
  }
}

pub fn Record.is_complete(self) -> Bool { @patches.count(it => it.wet_ms == 0) == plot_count }

// How many patches, from the head on, are in a stretch that's begun.
pub fn Record.begun_count(self) -> Int {
  count = min(@patches.size, plot_count)
  if count < crew_size { return 0 }

  // That's all that a save from before designs has to show for its first break.
  has_dried = @patches[count - crew_size].wet_ms < @pace.wet_ms(0)
  if @is_stretch_begun or has_dried { count } else { count - crew_size }
}

// This goes up with each first break, each tile that's set and each patch that hardens, but not as
// the clocks run.
pub fn Record.work_done(self) -> Int {
  @begun_count() + @patches.sum(it => it.tiles.size) + @patches.count(it => it.wet_ms == 0)
}

// No patch has gone or lost a tile, and none that was hard has changed. None has got wetter, except
// by 15 seconds for a can that was full and is now empty, and no stretch's can has been refilled.
// No patch that was fixed is open again, or has another design.
pub spec fn Record.undoes_nothing_in(self, earlier: Record) -> Bool {
  added_ms = if @is_sprinkled and not earlier.is_sprinkled { 15_000 } else { 0 }
  @begun_count() >= earlier.begun_count()
    and (if earlier.is_sprinkled and @patches.size == earlier.patches.size { @is_sprinkled })
    and (every i in 0..earlier.begun_count() { @design[i] == earlier.design[i] })
    and every i, was in earlier.patches {
      @patches.get(i) is some(now)
        and now.ms_left() <= was.ms_left() + added_ms
        and (every k, tile in was.tiles { now.tiles.get(k) == tile })
        and if was.wet_ms == 0 { now.wet_ms == 0 and now.tiles.size == was.tiles.size }
    }
}

// Whether more work, more time and a sprinkle could have turned an earlier record into this one.
pub fn Record.follows(self, earlier: Record) -> Bool {
  claim result == (@pace == earlier.pace and @undoes_nothing_in(earlier))

  fixed = earlier.begun_count()
  added_ms = if @is_sprinkled and not earlier.is_sprinkled { sprinkle_ms } else { 0 }
  @pace == earlier.pace
    and @begun_count() >= fixed
    and @design[..fixed] == earlier.design[..fixed]
    and @patches.size >= earlier.patches.size
    and (@is_sprinkled or not earlier.is_sprinkled or @patches.size > earlier.patches.size)
    and every i, patch in earlier.patches { @patches[i].follows(patch, added_ms) }
}

fn PatchRecord.follows(self, earlier: PatchRecord, added_ms: Int) -> Bool {
  count = earlier.tiles.size
  wettest = if earlier.wet_ms == 0 { 0 } else { earlier.ms_left() + added_ms }
  @ms_left() <= wettest
    and (@tiles.size == count or (@tiles.size > count and earlier.wet_ms > 0))
    and @tiles[..count] == earlier.tiles
}

// Every tile is set again under the same rules, so this is none for a record that breaks them.
pub fn Record.rebuilt(self) -> List<Patch>? {
  claim if result is some(patches) {
    @describes(patches) and is_bench(patches, @pace, @design, @is_sprinkled)
  }

  // A true record isn't refused, which would put a fresh bench in place of the hardened one.
  claim every patches: List<Patch> {
    if @describes(patches)
        and is_bench(patches, @pace, @design, @is_sprinkled)
        and @patches.all(it => it.is_convex()) {
      result is not none
    }
  }

  count = @patches.size
  if count == 0 or count > plot_count or count % crew_size != 0 { return none }
  added_ms = if @is_sprinkled { sprinkle_ms } else { 0 }
  var patches = List<Patch>()
  for number, kept in @patches {
    invariant every i, patch in patches { identical(patch.plot, drawn(i, @design[i])) }

    wettest = if number < count - crew_size {
      0
    } else {
      @pace.wet_ms(number % crew_size) + added_ms
    }

    if kept.ms_left() > wettest { return none }
    patches.push(try kept.rebuilt(Plot(number, design: @design)))
  }

  patches
}

fn PatchRecord.rebuilt(self, plot: Plot) -> Patch? {
  claim if result is some(patch) { @describes(patch) and identical(patch.plot, plot) }
  claim every patch: Patch {
    if @describes(patch) and identical(patch.plot, plot) and @is_convex() { result is not none }
  }

  // The extra millisecond lets the tiles go in before the patch is as dry as it was.
  var patch = Patch(plot, @ms_left() + 1)
  for tile in @tiles {
    if not tile.footprint.is_convex() { return none }
    patch.set(tile) catch :no_room | :hardened { return none }
  }

  patch.dry(1)
  patch
}
