// The day that this tab is playing, and the player's moves in it.
import router
import ../geometry/line { Segment }
import ../geometry/vector { Vector }
import ../layout { Layout }
import ../rules/day { Day, Event, Pace }
import ../rules/design { Change }
import ../shelf/identity
import ../shelf/save
import ./clock
import ./sharing

pub var layout = Layout(Vector(1300.0, 730.0))
pub var day = save.current.day(:steady, @layout.tarp_size, seed())

// An address that ends in "?seed=7" always starts with the same cartload.
fn seed() -> Int { router.query("seed")?.to_int() else any_seed() }

pub fn any_seed() -> Int { Random.below(1_000_000_000) }

// Replaces the day with the one that's saved, and deals it a new cartload. The pace only counts if
// the serpent hasn't been begun.
pub fn load_day(pace: Pace) {
  @day = save.current.day(pace, @layout.tarp_size, seed())
  clock.forget_recent()
}

pub fn resize(pixels: Vector) {
  @layout = Layout(pixels)

  // The first cartload is dealt again for the new tarp, as long as nobody has touched it.
  if @day.is_serpent_begun() { @day.resize_tarp(@layout.tarp_size) } else { load_day(@day.pace) }
}

pub fn redesign(change: Change) {
  // If the day has to start again, that's then from this stretch, and not from the walk to it.
  sharing.keep()
  save.redesign(@day, change)
  _ = sharing.catch_up()
}

// The first break of a stretch fixes its design, so it goes by the newest, and is kept at once.
fn break_by(blow: fn(edit Day)) {
  if @day.phase is :ready {
    sharing.read_again()
    _ = sharing.catch_up()
  }

  begun = @day.begun_count()
  blow(edit @day)
  if @day.begun_count() == begun { return }
  if begun == 0 { identity.mark_beginning(any_seed()) }
  sharing.keep()
}

pub fn sprinkle() {
  if not clock.is_running or not @day.can_sprinkle() { return }
  @day.sprinkle()
  sharing.keep()
}

pub fn call_cart() { @day.call_cart() }
pub fn strike(stroke: Segment) { break_by(day => day.strike(stroke)) }
pub fn snap(id: Int) { break_by(day => day.snap(id)) }
pub fn toss(id: Int, setter: Int, from: Vector? = none) { @day.toss(id, setter, from: from) }
pub fn move_shard(id: Int, position: Vector) { @day.move_shard(id, position) }

// Only this file can change the day, so the clock, the questions and sharing go through these.
internal fn advance(ms: Size) -> List<Event> {
  @day.advance(ms)
  @day.take_events()
}

internal fn let_harden() { @day.move_on() }
internal fn take_in_save() -> Bool { save.current.update(edit @day) }
