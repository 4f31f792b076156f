// The passing of time: when it runs, how much counts, and what has just happened.
import ../rules/day { Event }
import ../sound
import ./game
import ./questions
import ./screen
import ./sharing

// How long something that has happened is still shown or talked about.
const news_ms = 3000

pub data Recent { event: Event, age_ms: Int = 0 }

pub var recent: List<Recent> = []

pub live is_running = not screen.has_stopped_work and not questions.let_harden.running

// Time since the last frame that another tab has already taken off the clocks.
var ms_counted_elsewhere = 0

// Another tab's save has just dried the mortar by this much, so the next frame mustn't do so again.
internal fn discount(ms: Int) {
  if @is_running and game.day.phase is :working { @ms_counted_elsewhere += ms }
}

pub fn advance(ms: Size) {
  if not @is_running { return }
  seconds_before = seconds_left()
  events = game.advance(ms - min(ms, @ms_counted_elsewhere))
  @ms_counted_elsewhere = 0
  for edit it in @recent { it.age_ms += ms }
  @recent.retain(it => it.age_ms < news_ms)
  for event in events {
    sound.play(event)
    @recent.push(Recent { event })
  }

  has_ticked = seconds_left() != seconds_before
  if has_ticked or events.any(event => event is :set(_, _) | :hardened(_)) { sharing.keep() }
}

// The seconds that the setters' cards show. Saving in every frame would be too slow.
fn seconds_left() -> List<Int> {
  game.day.setters.map(setter => setter.patch.wet_ms.ceil_div(1000))
}

internal fn forget_recent() { @recent = [] }
