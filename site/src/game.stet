// The state of the game that's being played.
import router
import widgets/dialog
import ./geometry/line { Segment }
import ./geometry/vector { Vector }
import ./layout { Layout }
import ./rules/cabinet
import ./rules/day { Day, Event, Pace }
import ./rules/design { Change }
import ./rules/patch { sprinkle_ms }
import ./shelf/files
import ./shelf/identity { Identity }
import ./shelf/save
import ./sound

// How long something that has happened is still shown or talked about.
const news_ms = 3000

pub data Recent { event: Event, age_ms: Int = 0 }

pub var layout = Layout(Vector(1300.0, 730.0))
pub var day = save.current.day(:steady, @layout.tarp_size, seed())
pub var recent: List<Recent> = []
pub var is_paused = false
pub var is_designing = false

// Time since the last frame that another tab has already taken off the clocks.
var ms_counted_elsewhere = 0

// The number of the finished serpent that the player has asked to see.
var visited: Int? = none

// Whether they left their work to do that, rather than coming to the end of it.
pub var has_left_work = false

// The serpent that's wanted on show, or none while the player is at the bench.
live wanted: Int? = @visited else if @day.phase is :finished { @day.serpent } else { none }
pub live is_at_work = @wanted is none

// Where the one that's on show comes among those that are kept, counting from 0.
pub live place_on_show = cabinet.nearest(files.numbers, try @wanted)

pub live is_running =
  not @is_paused and not @is_designing and not move_on.running and @visited is none

// An address that ends in "?seed=7" always starts with the same cartload.
fn seed() -> Int { router.query("seed")?.to_int() else any_seed() }

pub fn any_seed() -> Int { Random.below(1_000_000_000) }

// Takes up whatever work is kept, or else starts at this pace.
pub fn start(pace: Pace) {
  @day = save.current.day(pace, @layout.tarp_size, seed())
  @recent = []
}

pub fn resize(pixels: Vector) {
  @layout = Layout(pixels)

  // The first cartload is dealt again for the new tarp, as long as nobody has touched it.
  if @day.is_serpent_begun() { @day.resize_tarp(@layout.tarp_size) } else { start(@day.pace) }
}

pub fn advance(ms: Size) {
  if not @is_running { return }
  clocks_before = clocks()
  @day.advance(ms - min(ms, @ms_counted_elsewhere))
  @ms_counted_elsewhere = 0
  for edit it in @recent { it.age_ms += ms }
  @recent.retain(it => it.age_ms < news_ms)
  events = @day.take_events()
  for event in events {
    sound.play(event)
    @recent.push(Recent { event })
  }

  if clocks() != clocks_before or events.any(event => event is :set(_, _) | :hardened(_)) { keep() }
}

// The seconds that the setters' cards show. Saving in every frame would be too slow.
fn clocks() -> List<Int> {
  @day.setters.map(setter => setter.patch.wet_ms.ceil_div(1000))
}

task keep_on_leaving {
  loop {
    await Window.wait_for(["pagehide", "visibilitychange"])
    keep()
  }
}

fn keep() {
  if not @day.is_serpent_begun() or save.keep(@day) { return }
  if catch_up() { _ = save.keep(@day) }
}

task follow_other_tabs {
  restart on save.outside_changes, files.outside_changes, files.is_loading, save.current.serpent

  // Storage has no lock, so the other tab's save may have overwritten one of this tab's.
  if catch_up() and save.current.lacks_work_of(@day) { keep() }
}

// Takes in whatever another tab has saved, and this one has yet to hear of.
fn read_again() {
  save.read_again()
  identity.read_again()
}

// Returns false if this tab's day had to be given up for the one that's kept.
fn catch_up() -> Bool {
  ms_left = unsprinkled_ms_left()
  if not save.current.update(edit @day) {
    start(@day.pace)
    return false
  }

  if @is_running and @day.phase is :working {
    @ms_counted_elsewhere += ms_left - unsprinkled_ms_left()
  }

  true
}

// This only goes down, so it shows how much has dried, even if a sprinkle came at the same time.
fn unsprinkled_ms_left() -> Int {
  @day.ms_left() - if @day.is_sprinkled { sprinkle_ms } else { 0 }
}

pub action move_on() {
  skip if running

  detail = "All four patches will stay just as they are, and nothing more can be added to them."
  if await dialog.confirm("Finish this stretch?", detail: detail, accept: "Finish it") {
    @day.move_on()
  }
}

pub action start_over() {
  skip if running

  // Another tab may put another serpent in its place while the player decides.
  asked_about = identity.of(@day)
  detail = "The serpent that you’re working on will be lost."
  if await dialog.confirm(
    "Start a new serpent?",
    detail: detail,
    accept: "Start anew",
    is_destructive: true,
  ) {
    read_again()
    make_another(asked_about)
  }
}

// The help goes if another tab finishes the serpent, and would come back on top of the question.
task keep_question_on_top {
  run while start_over.running and not @is_at_work

  @is_paused = false
}

fn make_another(ending: Identity) {
  identity.start_anew(ending, any_seed())
  _ = catch_up()
  resume()
}

pub fn resume() {
  @is_paused = false
  @is_designing = false
  @visited = none
  @has_left_work = false
}

pub fn visit_last_serpent() {
  @visited = files.numbers.last()
  @has_left_work = true
}

pub fn show_serpent(place: Int) { @visited = files.numbers[place] }

pub action remove_serpent(place: Int) {
  skip if running

  // Another tab may change its place while the player decides.
  number = files.numbers[place]
  detail = "It will be gone for good. Your other serpents will stay."
  if await dialog.confirm(
    "Remove this serpent?",
    detail: detail,
    accept: "Remove it",
    is_destructive: true,
  ) {
    if not @is_at_work { @visited = number }
    files.remove(number)
  }
}

task leave_empty_gallery {
  run while not @is_at_work and not files.is_loading and @place_on_show is none

  leave_gallery()
}

// The next serpent may have been started while the player was looking at earlier ones.
pub fn leave_gallery() {
  if @day.phase is :finished and not @has_left_work {
    make_another(identity.of(@day))
  } else {
    resume()
  }
}

pub fn open_board() { @is_designing = true }

pub fn redesign(change: Change) {
  // If the day has to start again, that's then from this stretch, and not from the walk to it.
  keep()
  save.redesign(@day, change)
  _ = catch_up()
}

// The first break of a stretch fixes its design, so it goes by the newest, and is kept at once.
fn break_by(blow: fn(edit Day)) {
  if @day.phase is :ready {
    read_again()
    _ = catch_up()
  }

  begun = @day.begun_count()
  blow(edit @day)
  if @day.begun_count() == begun { return }
  if begun == 0 { identity.mark_beginning(any_seed()) }
  keep()
}

pub fn sprinkle() {
  if not @is_running or not @day.can_sprinkle() { return }
  @day.sprinkle()
  keep()
}

pub fn pause() { @is_paused = true }
pub fn call_cart() { @day.call_cart() }
pub fn strike(stroke: Segment) { break_by(day => day.strike(stroke)) }
pub fn snap(id: Int) { break_by(day => day.snap(id)) }
pub fn toss(id: Int, setter: Int, from: Vector? = none) { @day.toss(id, setter, from: from) }
pub fn move_shard(id: Int, position: Vector) { @day.move_shard(id, position) }
