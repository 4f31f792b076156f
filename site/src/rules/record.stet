// What's kept of a day's work. The loose crockery isn't, since the cart can always bring more.
import json { Json }
import ./day { Day, Pace, crew_size, is_bench }
import ./design { SerpentDesign, classic }
import ./patch { Patch, Tile }
import ./serpent { Plot, drawn, plot_count }

pub data Record is Json {
  pace: Pace,
  patches: List<PatchRecord>,
  // Earlier versions saved none. One that's there but damaged makes the whole record unreadable.
  design: SerpentDesign = classic,
  // Whether the last stretch has had its first break. Earlier versions only saved that it had
  // dried.
  is_cracked: Bool = false,
}

pub data PatchRecord is Json { tiles: List<Tile>, wet_ms: Size }

// It has just these patches' tiles, and just the time that they have left.
pub spec fn Record.describes(self, patches: [Patch]) -> Bool {
  @patches.size == patches.size and every i, patch in patches { @patches[i].describes(patch) }
}

spec fn PatchRecord.describes(self, patch: Patch) -> Bool {
  identical(@tiles, patch.tiles) and @wet_ms == patch.wet_ms
}

spec fn PatchRecord.is_convex(self) -> Bool { @tiles.all(tile => tile.footprint.is_convex()) }

pub fn Record.new(day: Day) -> Record {
  claim result.describes(day.patches()) and result.pace == day.pace and result.design == day.design
  claim result.fixed_count() == day.fixed_count()

  patches = day.patches().map(it => PatchRecord { tiles: it.tiles, wet_ms: it.wet_ms })
  Record { pace: day.pace, patches, design: day.design, is_cracked: day.is_cracked }
}

pub fn Record.is_complete(self) -> Bool { @patches.count(it => it.wet_ms == 0) == plot_count }

// How many patches, from the head on, are in a stretch that has had its first break.
pub fn Record.fixed_count(self) -> Int {
  count = min(@patches.size, plot_count)
  if count < crew_size { return 0 }
  has_dried = @patches[count - crew_size].wet_ms < @pace.wet_ms(0)
  if @is_cracked or has_dried { count } else { count - crew_size }
}

// This goes up with each first break, each tile that's set and each patch that hardens, but not as
// the clocks run.
pub fn Record.work_done(self) -> Int {
  @fixed_count() + @patches.sum(it => it.tiles.size) + @patches.count(it => it.wet_ms == 0)
}

// No patch has gone, got wetter or lost a tile, and none that was hard has gained one. None that
// was fixed is open again, or has another design.
pub spec fn Record.undoes_nothing_in(self, earlier: Record) -> Bool {
  @fixed_count() >= earlier.fixed_count()
    and (every i in 0..earlier.fixed_count() { @design[i] == earlier.design[i] })
    and every i, was in earlier.patches {
      @patches.get(i) is some(now)
        and now.wet_ms <= was.wet_ms
        and (every k, tile in was.tiles { now.tiles.get(k) == tile })
        and if was.wet_ms == 0 { now.tiles.size == was.tiles.size }
    }
}

// Whether more work and more time could have turned an earlier record into this one.
pub fn Record.follows(self, earlier: Record) -> Bool {
  claim result == (@pace == earlier.pace and @undoes_nothing_in(earlier))

  fixed = earlier.fixed_count()
  @pace == earlier.pace
    and @fixed_count() >= fixed
    and @design[..fixed] == earlier.design[..fixed]
    and @patches.size >= earlier.patches.size
    and every i, patch in earlier.patches { @patches[i].follows(patch) }
}

fn PatchRecord.follows(self, earlier: PatchRecord) -> Bool {
  count = earlier.tiles.size
  @wet_ms <= earlier.wet_ms
    and (@tiles.size == count or (@tiles.size > count and earlier.wet_ms > 0))
    and @tiles[..count] == earlier.tiles
}

// Every tile is set again under the same rules, so this is none for a record that breaks them.
pub fn Record.rebuilt(self) -> List<Patch>? {
  claim if result is some(patches) { @describes(patches) and is_bench(patches, @pace, @design, false) }

  // A true record isn't refused, which would put a fresh bench in place of the hardened one.
  claim every patches: List<Patch> {
    if @describes(patches)
        and is_bench(patches, @pace, @design, false)
        and @patches.all(it => it.is_convex()) {
      result is not none
    }
  }

  count = @patches.size
  if count == 0 or count > plot_count or count % crew_size != 0 { return none }
  var patches = List<Patch>()
  for number, kept in @patches {
    invariant every i, patch in patches { identical(patch.plot, drawn(i, @design[i])) }

    wettest = if number < count - crew_size { 0 } else { @pace.wet_ms(number % crew_size) }
    if kept.wet_ms > wettest { return none }
    patches.push(try kept.rebuilt(Plot(number, design: @design)))
  }

  patches
}

fn PatchRecord.rebuilt(self, plot: Plot) -> Patch? {
  claim if result is some(patch) { @describes(patch) and identical(patch.plot, plot) }
  claim every patch: Patch {
    if @describes(patch) and identical(patch.plot, plot) and @is_convex() { result is not none }
  }

  // The extra millisecond lets the tiles go in before the patch is as dry as it was.
  var patch = Patch(plot, @wet_ms + 1)
  for tile in @tiles {
    if not tile.footprint.is_convex() { return none }
    patch.set(tile) catch :no_room | :hardened { return none }
  }

  patch.dry(1)
  patch
}
