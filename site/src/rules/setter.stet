// A setter catches shards, turns each in order, and then sets it or hands it back.
import ../geometry/vector { Vector }
import ./fitting { has_no_place, is_best_place }
import ./gaps { Gap }
import ./patch { Patch, Refusal, Tile }
import ./shard { Shard, flight_ms }
import ./wedging

pub const turning_ms = 650

// A setter doesn't ask for a gap with less area than this to be filled.
const least_wish = 220.0

// The tile is where the setter means to put the shard, or none if they can't find a place.
pub type Stage = in_the_air | waiting | turning(Tile?)

// `ms` is how long it has been at this stage. The shard keeps its place on the tarp, to go back to.
pub data Job { shard: Shard, tossed_from: Vector, stage: Stage = :in_the_air, ms: Int = 0 }

// At most how many more steps it takes, once it's first in line.
spec fn Job.wait_left(self) -> Int {
  match @stage {
    :in_the_air => max(flight_ms - @ms, 0) + turning_ms + 1
    :waiting => turning_ms + 1
    :turning(_) => max(turning_ms - @ms, 0)
  }
}

pub type Outcome = set(Tile) | handed_back(Shard, Refusal)

pub spec fn Outcome.is_due_to(self, shard: Shard, patch: Patch, is_too_late: Bool) -> Bool {
  match self {
    :set(tile) => not is_too_late and is_best_place(tile, shard.piece, patch, gaps.find(patch))
    :handed_back(back, :hardened) => is_too_late and identical(back, shard)
    :handed_back(back, :no_room) => not is_too_late
      and has_no_place(shard.piece, patch, gaps.find(patch))
      and identical(back, Shard { ..shard, chalk: back.chalk })
  }
}

pub type Setter {
  pub readonly patch: Patch,
  pub readonly gaps: List<Gap>,
  pub readonly jobs: List<Job> = [],
}
  claim every method except [sprinkle] { @patch.follows(old @patch, added_ms: 0) }
  // The gaps that they go by are never out of date.
  claim identical(@gaps, gaps.find(@patch))
  // They only turn the first shard, and the place that they have in mind for it is still the best.
  claim every i in 1..@jobs.size { @jobs[i].stage is not :turning(_) }
  claim if not @patch.is_hard() and @jobs.size > 0 and @jobs[0].stage is :turning(place) {
    match place {
      some(tile) => is_best_place(tile, @jobs[0].shard.piece, @patch, @gaps)
      none => has_no_place(@jobs[0].shard.piece, @patch, @gaps)
    }
  }

// The shards that are in their hands or on the way there, in the order that they were tossed.
pub spec fn Setter.line(self) -> List<Shard> { @jobs.map(job => job.shard) }

pub fn Setter.new(take patch: Patch) -> Setter { Setter { gaps: gaps.find(patch), patch } }

// The gap that they'd most like to fill, which is the largest that's all of one color.
pub fn Setter.wish(self) -> Gap? {
  if @patch.is_hard() { return none }
  @gaps.first_where(gap => gap.glaze is not none and gap.area >= least_wish)
}

// Their mortar is wet, but has no gap that's worth asking for. They still set whatever fits.
pub fn Setter.is_full(self) -> Bool { not @patch.is_hard() and @wish() is none }

pub fn Setter.place_for(self, shard: Shard) -> Tile? {
  claim (result is none) == (@patch.is_hard() or has_no_place(shard.piece, @patch, @gaps))
  claim if result is some(tile) { is_best_place(tile, shard.piece, @patch, @gaps) }

  if @patch.is_hard() { none } else { fitting.place(shard.piece, @patch, @gaps) }
}

pub fn Setter.receive(edit self, take shard: Shard, from: Vector? = none) {
  claim identical(@line(), old @line() + [shard])

  @jobs.push(Job { tossed_from: from else shard.position, shard })
}

pub fn Setter.sprinkle(edit self) {
  claim @is_sprinkled_from(old self)

  @patch.sprinkle()
}

// Mortar that was wet has 15 seconds more, and nothing else is different.
pub spec fn Setter.is_sprinkled_from(self, earlier: Setter) -> Bool {
  @patch.wet_ms == (if earlier.patch.is_hard() { 0 } else { earlier.patch.wet_ms + 15_000 })
    and identical(@patch.plot, earlier.patch.plot)
    and identical(@patch.tiles, earlier.patch.tiles)
    and identical(@jobs, earlier.jobs)
}

pub fn Setter.catch_up(edit self, other: Patch) {
  claim identical(@line(), old @line())

  count = @patch.tiles.size
  @patch.catch_up(other)
  if @patch.tiles.size == count { return }
  @gaps = gaps.find(@patch)

  // The place that they had in mind may have been taken.
  if @jobs.first()?.stage is some(:turning(_)) { @jobs[0].stage = :waiting }
}

// Lets time pass. At most one shard is dealt with, so keep the steps short.
pub fn Setter.advance(edit self, ms: Size) -> Outcome? {
  claim @patch.wet_ms == max(old @patch.wet_ms - ms, 0)
  claim if result is some(:set(tile)) {
    identical(@patch.tiles, old @patch.tiles + [tile])
  } else {
    identical(@patch.tiles, old @patch.tiles)
  }

  // Not even a shard that's already in the setter's hand goes in once the time is up.
  claim if @patch.is_hard() { identical(@patch.tiles, old @patch.tiles) }

  // What's set is the first shard in line, in the best place for it. A shard only comes back if it
  // has no place, or the mortar is hard.
  claim if result is some(outcome) {
    (old @jobs).size > 0
      and outcome.is_due_to((old @jobs)[0].shard, old @patch, is_too_late: @patch.is_hard())
  }

  // That shard then leaves the line, so it's dealt with once. No other shard leaves it.
  claim identical(@line(), (old @line())[if result is none { 0 } else { 1 }..])

  // Nor does it wait forever.
  claim if ms > 0 and result is none and (old @jobs).size > 0 {
    0 <= @jobs[0].wait_left() < (old @jobs)[0].wait_left()
  }

  @patch.dry(ms)
  for edit job in @jobs {
    job.ms += ms
    if job.stage is :in_the_air and job.ms >= flight_ms { job.stage = :waiting }
  }

  first = copy try @jobs.first()
  match first.stage {
    :waiting => @jobs[0] = Job { ..first, stage: :turning(@place_for(first.shard)), ms: 0 }
    :turning(place) if first.ms >= turning_ms => return @finish(@jobs.remove(0).shard, place)
    else => {}
  }

  none
}

fn Setter.finish(edit self, take shard: Shard, place: Tile?) -> Outcome {
  proved require every job in @jobs { job.stage is not :turning(_) }

  if @patch.is_hard() { return :handed_back(shard, :hardened) }
  tile = place else {
    shard.chalk = wedging.chalk_line(shard.piece, @gaps)
    return :handed_back(shard, :no_room)
  }

  @patch.set(tile) catch refusal { return :handed_back(shard, refusal) }
  @gaps = gaps.find(@patch)
  :set(tile)
}
