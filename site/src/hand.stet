// What the player is doing with the pointer. Positions here are in the tarp's coordinates.
import extra/gestures { Flick, Motion }
import ./geometry/line { Segment }
import ./geometry/vector { Vector }
import ./rules/patch { Tile }
import ./rules/shard { Shard }
import ./state/clock
import ./state/game

// A press that moves by less than this many pixels is a tap.
const tap_pixels = 7.0

// A finger is less exact than a mouse, so it picks up a shard from this far away.
const finger_reach = 5.0

// The shard with this id is held at `grip` from its middle.
data Hold { id: Int, grip: Vector }

// A press on a shard picks it up. Any other press, even on a whole plate, starts a stroke.
data Gesture { pointer_id: Int, path: Segment, hold: Hold?, flick: Flick, is_tap: Bool = true }

// What a setter would do with the shard that's being held out to them.
pub data Offer { setter: Int, place: Tile? }

var gesture: Gesture? = none
var mouse: Vector? = none
var chosen_id: Int? = none
pub var offer: Offer? = none

// The setter whose card has the focus.
var faced: Int? = none

pub live stroke: Segment? = if @gesture is some(it) and it.hold is none { it.path } else { none }
pub live carried = carried_by(@gesture)
pub live chosen = game.day.tarp.shards.first_where(shard => shard.id == @chosen_id)
pub live hovered = if @mouse is some(point) { game.day.tarp.shard_near(point, 0.0) } else { none }

// The piece that a key acts on.
pub live in_hand: Shard? = @carried else @hovered else @chosen

live aimed_at = if @gesture is some(it) and @carried is not none {
  game.layout.setter_at(it.path.to + game.layout.tarp_origin)
} else {
  @faced
}

pub live held_out: Shard? = @carried else @chosen
live aimed_patch = @aimed_at.map(setter => game.day.setters[setter].patch)

// Finding a place is too slow to repeat in every frame, so it's only done when the answer may
// change.
task weigh_offer {
  restart on @held_out?.id, @aimed_at, @aimed_patch?.tiles.size, @aimed_patch?.is_hard()

  @offer = none
  (some(setter), some(shard)) = (@aimed_at, @held_out) else return
  if shard.piece.is_whole() { return }
  @offer = Offer { setter, place: game.day.setters[setter].place_for(shard) }
}

// A gesture doesn't outlast a pause, or the stretch in which it began.
task drop_everything {
  restart on clock.is_running, game.day.is_in_play()

  let_go()
}

// A carried shard stays on the tarp until it's let go, so an interrupted drag can't lose it.
fn carried_by(current: Gesture?) -> Shard? {
  Gesture { path, hold: some(hold), .. } = try current else return none
  Shard { ..try game.day.tarp.shard(hold.id), position: path.to - hold.grip }
}

fn position(event: PointerEvent) -> Vector {
  Vector(event.x, event.y) / game.layout.scale - game.layout.tarp_origin
}

fn shard_under(event: PointerEvent) -> Shard? {
  game.day.tarp.shard_near(position(event), if event.touch { finger_reach } else { 0.0 })
}

pub fn press(event: PointerEvent) {
  if event.button != 0 or (@gesture is some(it) and it.pointer_id != event.id) { return }
  point = position(event)
  var hold: Hold? = none
  if shard_under(event) is some(shard) and not shard.piece.is_whole() {
    hold = Hold { id: shard.id, grip: point - shard.position }
  }

  @mouse = none
  @gesture = Gesture {
    pointer_id: event.id,
    path: Segment { from: point, to: point },
    hold,
    flick: Flick(),
  }
}

pub fn move(event: PointerEvent) {
  if @gesture is none and not event.touch { @mouse = position(event) }
  if edit @gesture is some(it) and it.pointer_id == event.id {
    step = (position(event) - it.path.to) * game.layout.scale
    it.flick.add(
      Motion { x: event.x, y: event.y, dx: step.x, dy: step.y, pointer_count: 1 },
      event.time_stamp,
    )
    it.path.to = position(event)
    if it.path.length() * game.layout.scale >= tap_pixels { it.is_tap = false }
  }
}

pub fn release(event: PointerEvent) {
  if @gesture?.pointer_id != event.id { return }
  ended = @gesture.take() else return
  if ended.is_tap { return tap(event) }
  @chosen_id = none
  if ended.hold is none { return game.strike(ended.path) }
  shard = carried_by(ended) else return
  throw = ended.flick.speed(event.time_stamp).map(((x, y)) => Vector(x, y))
  match game.layout.catcher(ended.path.to + game.layout.tarp_origin, throw) {
    some(setter) => game.toss(shard.id, setter, from: shard.position)
    none => game.move_shard(shard.id, shard.position)
  }
}

pub fn interrupt(event: PointerEvent) {
  if @gesture?.pointer_id == event.id { let_go() }
}

pub fn leave() { @mouse = none }
pub fn face(setter: Int?) { @faced = setter }

fn let_go() {
  @gesture = none
  choose(none)
}

pub fn choose(id: Int?) {
  @mouse = none
  @chosen_id = id
}

// One tap chooses a piece. The next breaks it, or tosses it if it's on a setter's patch.
fn tap(event: PointerEvent) {
  if game.layout.setter_at(position(event) + game.layout.tarp_origin) is some(setter) {
    return toss_chosen(setter)
  }

  id = shard_under(event)?.id
  if id is some(again) and id == @chosen_id { game.snap(again) } else { choose(id) }
}

pub fn toss_chosen(setter: Int) {
  if @chosen is some(shard) { game.toss(shard.id, setter) }
}
