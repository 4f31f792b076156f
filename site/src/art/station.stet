// A setter at work, in the park's coordinates: what they're holding, and what they're asking for.
import math { pi, tau }
import ../crew { Worker }
import ../geometry/vector { Vector }
import ../rules/gaps { Gap }
import ../rules/serpent
import ../rules/setter { Job, Setter, turning_ms }
import ./crockery
import ./easing { eased }
import ./figure { Mood, Stance, resting_hand }
import ./patterns { cream, inks }
import ./pen { Pen }

// A setter starts to fret when their mortar has this long left.
pub const hurry_ms = 15_000

// This much of the time for a shard goes on turning it, and the rest on putting it down.
const twirl_ms = 380

// Shards wait their turn here, measured from where the setter leans.
const pile = Vector(-66.0, -16.0)

// `spot` is where they lean on the bench.
pub data Station { worker: Worker, setter: read Setter, spot: Vector, bob: F64 }

pub fn spot_at(x: F64) -> Vector { serpent.top(x) - Vector(0.0, 8.0) }

pub fn catching_point(setter: Setter) -> Vector { spot_at(setter.patch.plot.middle.x) + pile }

pub fn Station.draw_behind_bench(self, pen: Pen) {
  pen.at(@spot, () => figure.body(pen, @worker, @stance()))
}

pub fn Station.draw_over_bench(self, pen: Pen) {
  pen.at(@spot, () => figure.arms(pen, @worker, @stance()))
  for job in reverse @setter.jobs {
    if job.stage is :waiting { crockery.loose(pen, job.shard, @spot + pile) }
    if job.stage is :turning(_) { crockery.loose(pen, job.shard, @grip(job), turn: twirl(job)) }
  }
}

fn Station.stance(self) -> Stance {
  if @setter.jobs.first() is some(job) and job.stage is :turning(_) {
    hold = eased(job.ms, 80) * eased(turning_ms - job.ms, 110)
    return Stance { mood: :busy, reach: resting_hand.toward(@grip(job) - @spot, hold), bob: @bob }
  }

  Stance { mood: idle_mood(@setter.patch.wet_ms), reach: resting_hand, bob: @bob }
}

fn idle_mood(wet_ms: Int) -> Mood {
  if wet_ms == 0 { :resting } else if wet_ms <= hurry_ms { :worried } else { :content }
}

// Where the middle of a shard that's being turned has got to.
fn Station.grip(self, job: Job) -> Vector {
  held = @spot + pile.toward(Vector(-12.0, -8.0), eased(job.ms, 160))
  :turning(some(tile)) = job.stage else return held
  held.toward(tile.pose.apply(job.shard.center), eased(job.ms - twirl_ms, turning_ms - twirl_ms))
}

// How far it has been turned. One that has no place is tried this way and that.
fn twirl(job: Job) -> F64 {
  :turning(some(tile)) = job.stage else return 1.2 * (tau * eased(job.ms, turning_ms)).sin()
  ((tile.pose.angle - job.shard.angle + pi).floor_mod(tau) - pi) * eased(job.ms, twirl_ms)
}

// The gap is scratched in the mortar at its true size, and shown in its color in a bubble.
pub fn Station.draw_wish(self, pen: Pen) {
  gap = @setter.wish() else return
  pen.dashed(() => pen.outline(gap.outline.corners, "rgb(255 255 255 / 0.85)", 1.6))
  pen.at(@spot + Vector(80.0, -68.0 + @bob), () => bubble(pen, gap))
}

fn bubble(pen: Pen, gap: Gap) {
  ink = inks(gap.glaze else return)
  pen.box(-35.0, -29.0, 72.0, 64.0, "rgb(60 40 20 / 0.15)", radius: 18.0)
  pen.box(-36.0, -32.0, 72.0, 64.0, cream, radius: 18.0)
  pen.shape("M-35 -2 L-50 12 L-35 12Z", cream)
  center = gap.outline.center()
  reach = gap.outline.corners.map(corner => corner.distance_to(center)).max() else return
  outline = gap.outline.corners.map(corner => (corner - center) * min(28.0 / reach, 1.0))
  pen.fill(outline, ink.main)
  pen.outline(outline, ink.dark, 1.5)
}
