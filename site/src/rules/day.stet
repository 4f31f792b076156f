// A day's work. Four setters do the bench a stretch at a time, from the serpent's head to its tail.
import json { Json }
import random { Rng }
import ../geometry/line { Segment }
import ../geometry/vector { Vector }
import ./cart
import ./design { SerpentDesign, classic, joined }
import ./patch { Patch, Refusal, Tile }
import ./plate { Glaze }
import ./serpent { Plot, drawn, plot_count }
import ./setter { Outcome, Setter }
import ./shard { Flight, Shard }
import ./tarp { Tarp }

pub const crew_size = 4
pub const admiring_ms = 2200
pub const walking_ms = 3200
pub const cart_trip_ms = 4000
const longest_step_ms = 50

// How long the first setter's mortar stays wet, and how much longer each of the others' does.
pub table Pace | label: Str  | first_ms: Size | stagger_ms: Size {
  unhurried    | "Unhurried" | 300_000        | 40_000
  steady       | "Steady"    | 90_000         | 20_000
  frantic      | "Frantic"   | 40_000         | 10_000
}

pub Pace is Json

// The mortar only dries while they're `working`, which starts with the first stroke or toss.
pub type Phase = ready | working | admiring(ms_left: Int) | walking(ms_left: Int) | finished

// Something that has happened, for the page to show and sound. Setters are numbered from 0.
pub type Event =
  | cracked(Shard)
  | tossed(setter: Int)
  | set(setter: Int, tile: Tile)
  | handed_back(setter: Int, refusal: Refusal, is_chalked: Bool)
  | hardened(setter: Int)
  | cart_came
  | sprinkled

pub type Day {
  // Which of the browser's serpents this is.
  pub readonly serpent: Int,
  pub readonly pace: Pace,
  pub readonly design: SerpentDesign,
  pub readonly phase: Phase = :ready,
  // A stretch is begun at its first break, in any tab. The mortar dries a moment later.
  pub readonly is_stretch_begun: Bool = false,
  // Whether this stretch's can of water has been used, in any tab.
  pub readonly is_sprinkled: Bool = false,
  // The patches of earlier stretches.
  pub readonly done: List<Patch> = [],
  pub readonly setters: List<Setter>,
  pub readonly tarp: Tarp,
  pub readonly cart_away_ms: Int = 0,
  events: List<Event> = [],
  rng: Rng,
  // These have a setter's number and a shard's id for each toss, and for each setting or return.
  tossed: ProofOnly<List<(Int, Int)>> = proof_only([]),
  dealt_with: ProofOnly<List<(Int, Int)>> = proof_only([]),
}
  claim is_bench(@patches(), @pace, @design, @is_sprinkled) and @setters.size == crew_size
  // The crew only leave a stretch once all of it is hard, and their hands are empty.
  claim if @phase is :admiring(_) | :finished { @is_stretch_over() }
  // Each shard that's been tossed has either been dealt with exactly once, or is still in line.
  claim every number, setter in @setters {
    every id: Int {
      @tossed.count(it => it == (number, id))
        == @dealt_with.count(it => it == (number, id)) + setter.line().count(it => it.id == id)
    }
  }
  claim every method except [toss] { @tossed == old @tossed }
  // Once all of a stretch is hard, no line gets longer, so nothing can keep the crew there.
  claim every method {
    if old @is_stretch_hard() { @tossed == old @tossed }
  }
  claim every pub method except [advance, move_on] { @dealt_with == old @dealt_with }
  // Nobody has a shard in line unless they're at work, so none is left waiting.
  claim @phase is :working or @setters.all(setter => setter.jobs.is_empty())
  // Whatever is done, no patch is lost or loses a tile, and a hard one doesn't change. None gets
  // wetter, except by 15 seconds as the can is emptied.
  claim every method {
    added_ms = if @is_sprinkled and not old @is_sprinkled { 15_000 } else { 0 }
    @patches().size >= (old @patches()).size
      and every i, earlier in old @patches() { @patches()[i].follows(earlier, added_ms: added_ms) }
  }
  // A stretch that's been sprinkled is begun, though its clocks may not show that.
  claim if @is_sprinkled { @is_stretch_begun }
  // The can stays empty for the rest of its stretch, and the next one has a full can.
  claim every method {
    if @done.size > old @done.size { not @is_sprinkled } else if old @is_sprinkled { @is_sprinkled }
  }
  claim every pub method except [sprinkle, catch_up] { old @is_sprinkled or not @is_sprinkled }
  // No stretch that's begun is ever open again, and none that's been spread gets another design.
  claim every method { @begun_count() >= old @begun_count() }
  claim every method {
    every i in 0..(old @patches()).size { @design[i] == old @design[i] }
  }
  claim every method { @serpent == old @serpent and @pace == old @pace }

// These are whole stretches, from the head on, and only the last of them can still be wet.
pub spec fn is_bench(
  patches: [Patch],
  pace: Pace,
  design: SerpentDesign,
  is_sprinkled: Bool,
) -> Bool {
  0 < patches.size <= plot_count and patches.size % crew_size == 0 and every i, patch in patches {
    identical(patch.plot, drawn(i, design[i]))
      and patch.wet_ms <= pace.wet_ms(i % crew_size) + (if is_sprinkled { 15_000 } else { 0 })
      and if i < patches.size - crew_size { patch.is_hard() }
  }
}

pub fn Day.new(
  pace: Pace,
  tarp_size: Vector,
  seed: Int,
  serpent: Int = 0,
  design: SerpentDesign = classic,
) -> Day {
  var day = Day {
    serpent,
    pace,
    design,
    setters: crew(0, pace, design),
    tarp: Tarp(tarp_size),
    rng: random.new(seed),
  }

  day.unload_cart()
  day
}

// Takes up the work where it was left. The last four patches are the current stretch.
pub fn Day.resume(
  pace: Pace,
  patches: [Patch],
  tarp_size: Vector,
  seed: Int,
  serpent: Int = 0,
  design: SerpentDesign = classic,
  is_sprinkled: Bool = false,
) -> Day {
  proved require is_bench(patches, pace, design, is_sprinkled)
  claim result.patches().size >= patches.size
    and identical(result.patches()[..patches.size], patches)
  claim result.pace == pace and result.serpent == serpent and result.design == design
  claim result.is_sprinkled == (is_sprinkled and result.patches().size == patches.size)

  start = patches.size - crew_size
  setters = patches[start..].map(it => Setter(it))
  var day = Day {
    serpent,
    pace,
    design,
    is_stretch_begun: is_sprinkled,
    is_sprinkled,
    done: patches[..start],
    setters,
    tarp: Tarp(tarp_size),
    rng: random.new(seed),
  }

  if patches.all(it => it.is_hard()) { day.leave_stretch() } else { day.unload_cart() }
  day
}

fn crew(first_plot: Int, pace: Pace, design: SerpentDesign) -> List<Setter> {
  List.filled_by(crew_size, i => {
    Setter(Patch(Plot(first_plot + i, design: design), pace.wet_ms(i)))
  })
}

pub fn Pace.wet_ms(self, setter: Int) -> Size { @first_ms + setter * @stagger_ms }

// Every patch that has been spread so far, from the head on.
pub fn Day.patches(self) -> List<Patch> { @done + @setters.map(setter => setter.patch) }

pub fn Day.is_serpent_begun(self) -> Bool { @begun_count() > 0 }

// How many patches, from the head on, are in a stretch that's begun, and so have a fixed design.
// A record has to go by the clock too, for the sake of saves from before designs. A day does the
// same, so that it always agrees with its own record.
pub fn Day.begun_count(self) -> Int {
  has_dried = @setters[0].patch.wet_ms < @pace.wet_ms(0)
  @done.size + if @is_stretch_begun or has_dried { crew_size } else { 0 }
}

// How long it is until all of this stretch is hard.
pub fn Day.ms_left(self) -> Int { @setters.map(setter => setter.patch.wet_ms).max() else 0 }

// The crew aren't between stretches, or past the last one.
pub fn Day.is_in_play(self) -> Bool { @phase is :ready | :working }

pub fn Day.take_events(edit self) -> List<Event> { replace(edit @events, []) }

pub fn Day.resize_tarp(edit self, size: Vector) { @tarp.resize(size) }

pub fn Day.strike(edit self, stroke: Segment) {
  claim if old @is_in_play() {
    @tarp.is_struck(old @tarp, stroke)
  } else {
    identical(self, old self)
  }

  claim identical(@tarp.shards, old @tarp.shards) or @begun_count() == @patches().size

  if not @is_in_play() { return }
  for at, shard in @tarp.strike(stroke, edit @rng) {
    invariant at == 0 or @is_stretch_begun

    @note_crack(shard)
  }
}

pub fn Day.snap(edit self, id: Int) {
  claim @tarp.is_snapped(old @tarp, id) or identical(@tarp, old @tarp)
  claim identical(@tarp, old @tarp) or @begun_count() == @patches().size

  if @is_in_play() and @tarp.snap(id, edit @rng) is some(shard) { @note_crack(shard) }
}

fn Day.note_crack(edit self, shard: Shard) {
  @phase = :working
  @is_stretch_begun = true
  @events.push(:cracked(shard))
}

// Nobody will catch a whole plate, or anything once all four patches are hard, so it stays put.
pub fn Day.toss(edit self, id: Int, setter: Int, from: Vector? = none) {
  spec is_in_time = old @is_in_play() and any it in old @setters { not it.patch.is_hard() }
  claim if is_in_time and old @tarp.shard(id) is some(shard) and not shard.piece.is_whole() {
    identical(@setters[setter].line(), (old @setters)[setter].line() + [shard])
      and @tarp.is_without(shard, old @tarp)
      and @tossed == old @tossed + [(setter, id)]
  } else {
    identical(self, old self)
  }

  if not @is_in_play() or @is_stretch_hard() or (@tarp.shard(id)?.piece.is_whole() else true) {
    return
  }

  @setters[setter].receive(@tarp.lift(id) else panic("it's on the tarp"), from: from)
  @phase = :working
  @events.push(:tossed(setter))
  @tossed = proof_only(@tossed + [(setter, id)])
}

pub fn Day.move_shard(edit self, id: Int, position: Vector) {
  claim if old @tarp.shard(id) is some(moved) {
    any i, shard in old @tarp.shards {
      others = (old @tarp.shards)[..i] + (old @tarp.shards)[i + 1..]
      identical(shard, moved) and identical(@tarp.shards, others + [Shard { ..moved, position }])
    }
  } else {
    identical(self, old self)
  }

  shard = @tarp.lift(id) else return
  @tarp.put_back(Shard { ..shard, position })
}

pub fn Day.can_call_cart(self) -> Bool { @is_in_play() and @cart_away_ms == 0 }

// A cart that comes by itself never throws anything out, but one that's called for makes room.
pub fn Day.call_cart(edit self) {
  if not @can_call_cart() { return }
  @tarp.make_room(cart.capacity / 2)
  @unload_cart()
}

fn Day.unload_cart(edit self) {
  count = min(cart.capacity, @tarp.room_for_plates())
  if count == 0 { return }
  patches = @setters.map(setter => setter.patch)
  plates = cart.load(count, @missing_glazes(), patches, @tarp, edit @rng)
  @tarp.unload(plates, edit @rng)
  @cart_away_ms = cart_trip_ms
  @events.push(:cart_came)
}

pub fn Day.can_sprinkle(self) -> Bool {
  spec is_begun = @begun_count() == @patches().size
  spec is_wet = any it in @setters { not it.patch.is_hard() }
  claim result == (@phase is :ready | :working and is_begun and is_wet and not @is_sprinkled)

  @is_in_play() and @begun_count() > @done.size and not @is_sprinkled and not @is_stretch_hard()
}

pub fn Day.sprinkle(edit self) {
  claim if old @can_sprinkle() {
    @is_sprinkled and every i, earlier in old @setters { @setters[i].is_sprinkled_from(earlier) }
  } else {
    identical(self, old self)
  }

  // No shard is moved or lost, whether it's set, loose or in a setter's hands.
  claim identical(@done, old @done) and identical(@tarp, old @tarp)
  claim every i, earlier in old @setters {
    identical(@setters[i].patch.tiles, earlier.patch.tiles)
      and identical(@setters[i].jobs, earlier.jobs)
  }

  // Clocks that are waiting go on waiting.
  claim @phase == old @phase

  if not @can_sprinkle() { return }
  @empty_can()
  @events.push(:sprinkled)
}

fn Day.empty_can(edit self) {
  proved require not @is_sprinkled
  claim @is_sprinkled
  claim every i, earlier in old @setters { @setters[i].is_sprinkled_from(earlier) }

  @is_stretch_begun = true
  @is_sprinkled = true
  for edit setter in @setters { setter.sprinkle() }
}

// Gives up on this stretch, and lets all of its mortar harden now.
pub fn Day.move_on(edit self) {
  claim if old @phase is :working { @setters.all(setter => setter.patch.is_hard()) }

  if @phase is not :working { return }
  for setter in 0..crew_size { @work(setter, @setters[setter].patch.wet_ms) }
}

// Takes in what another tab has done to this stretch, given all of that tab's patches, and whether
// the last four have been sprinkled.
pub fn Day.catch_up(edit self, patches: [Patch], is_sprinkled: Bool) {
  // No loose shard is moved or lost, and clocks that are waiting go on waiting.
  claim identical(@tarp, old @tarp) and @phase == old @phase
  claim every i, earlier in old @setters { identical(@setters[i].line(), earlier.line()) }

  // The can is empty if either tab has used it on this stretch.
  spec is_theirs_used = is_sprinkled and patches.size == (old @patches()).size
  claim @is_sprinkled == (old @is_sprinkled or is_theirs_used)

  // A sprinkle in either tab counts for both, so that their clocks can be compared.
  is_same_stretch = patches.size == @done.size + crew_size
  if is_same_stretch and is_sprinkled and not @is_sprinkled { @empty_can() }
  for setter in 0..crew_size {
    var patch = copy (patches.get(@done.size + setter) else continue)
    if @is_sprinkled and not is_sprinkled { patch.sprinkle() }
    @setters[setter].catch_up(patch)
  }
}

// Takes in a save's `begun_count`.
pub fn Day.note_begun(edit self, count: Int) {
  if count > @done.size { @is_stretch_begun = true }
}

// Takes up a design for the stretches that are still to come. Mortar that's spread keeps its stain.
pub fn Day.plan_ahead(edit self, design: SerpentDesign) {
  claim identical(self, Day { ..old self, design: @design })
  claim every i in @patches().size..plot_count { @design[i] == design[i] }

  @design = joined(@design, design, @done.size + crew_size)
}

pub fn Day.advance(edit self, ms: Size) {
  for passed in 0..ms by longest_step_ms { @step(min(ms - passed, longest_step_ms)) }
}

fn Day.step(edit self, ms: Size) {
  // The mortar does dry, and all four patches at the same rate.
  claim if old @phase is :working {
    every i, earlier in old @setters {
      @setters[i].patch.wet_ms == max(earlier.patch.wet_ms - ms, 0)
    }
  }

  // The work ends as soon as the mortar is hard and the last shard has been dealt with.
  claim if old @phase is :working { (@phase is :admiring(_)) == @is_stretch_over() }

  @tarp.advance(ms)
  @cart_away_ms = max(@cart_away_ms - ms, 0)
  match copy @phase {
    :working => @work_together(ms)
    :admiring(ms_left) if ms_left > ms => @phase = :admiring(ms_left - ms)
    :admiring(_) => @leave_stretch()
    :walking(ms_left) if ms_left > ms => @phase = :walking(ms_left - ms)
    :walking(_) => {
      @phase = :ready
      @unload_cart()
    }
    :ready if @is_stretch_over() => @phase = :admiring(admiring_ms)
    :ready | :finished => {}
  }
}

fn Day.work_together(edit self, ms: Size) {
  for setter in 0..crew_size {
    invariant every i, earlier in old @setters {
      @setters[i].patch.wet_ms == max(earlier.patch.wet_ms - if i < setter { ms } else { 0 }, 0)
    }

    @work(setter, ms)
  }

  if @is_stretch_over() {
    @phase = :admiring(admiring_ms)
  } else if @can_call_cart() and @missing_glaze() is not none {
    @unload_cart()
  }
}

fn Day.is_stretch_hard(self) -> Bool { @setters.all(setter => setter.patch.is_hard()) }

fn Day.is_stretch_over(self) -> Bool {
  @setters.all(setter => setter.patch.is_hard() and setter.jobs.is_empty())
}

pub fn Day.missing_glaze(self) -> Glaze? { @missing_glazes().first() }

// The colors that setters are asking for, and that there's none of.
fn Day.missing_glazes(self) -> List<Glaze> {
  wishes = @setters.filter_map(setter => setter.wish()?.glaze)
  Glaze.all.filter(glaze => wishes.has(glaze) and cart.stock(@tarp, glaze) == 0.0)
}

fn Day.work(edit self, setter: Int, ms: Size) {
  // A shard that counts as dealt with is now either in the mortar or on the tarp, and not in both.
  spec was = (old @setters)[setter]
  claim if @dealt_with == old @dealt_with {
    identical(@setters[setter].patch.tiles, was.patch.tiles) and identical(@tarp, old @tarp)
  } else {
    was.line().first() is some(shard)
      and @dealt_with == old @dealt_with + [(setter, shard.id)]
      and (@has_set(shard, setter, old self) or @has_handed_back(shard, setter, old self))
  }

  was_hard = @setters[setter].patch.is_hard()
  outcome = @setters[setter].advance(ms)
  if outcome is not none {
    @dealt_with = proof_only(@dealt_with + [(setter, (old @setters)[setter].jobs[0].shard.id)])
  }

  match outcome {
    some(:set(tile)) => @events.push(:set(setter, tile))
    some(:handed_back(shard, refusal)) => {
      @events.push(:handed_back(setter, refusal, shard.chalk is not none))
      @tarp.put_back(Shard { ..shard, flight: Flight { from: :setter(setter) } })
    }
    none => {}
  }

  if @setters[setter].patch.is_hard() and not was_hard { @events.push(:hardened(setter)) }
}

spec fn Day.has_set(self, shard: Shard, setter: Int, before: Day) -> Bool {
  require 0 <= setter < crew_size

  (was, now) = (before.setters[setter].patch, @setters[setter].patch)
  identical(@tarp, before.tarp)
    and now.tiles.last() is some(tile)
    and identical(now.tiles, was.tiles + [tile])
    and Outcome.set(tile).is_due_to(shard, was, now.is_hard())
}

spec fn Day.has_handed_back(self, shard: Shard, setter: Int, before: Day) -> Bool {
  require 0 <= setter < crew_size

  identical(@setters[setter].patch.tiles, before.setters[setter].patch.tiles)
    and @tarp.shards.last() is some(back)
    and identical(@tarp.shards, before.tarp.shards + [back])
    and back.id == shard.id
    and identical(back.piece, shard.piece)
}

fn Day.leave_stretch(edit self) {
  proved require @is_stretch_over()

  @tarp.clear()
  if @done.size + crew_size == plot_count {
    @phase = :finished
    return
  }

  @done = @patches()
  @setters = crew(@done.size, @pace, @design)
  @is_stretch_begun = false
  @is_sprinkled = false
  @phase = :walking(walking_ms)
}
