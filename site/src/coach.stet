// The line at the foot of the page, which says whatever is most useful just now.
import ./crew
import ./hand { Offer }
import ./rules/day { Event }
import ./rules/patch
import ./rules/shard { Shard }
import ./state/clock
import ./state/game
import ./words

const too_small = "It’s too small to snap."

pub live advice = current()

fn current() -> Text {
  if not game.day.is_in_play() { return between_stretches() }
  news = clock.recent.filter_map(it => about_event(it.event)).last()

  // A card can keep the focus all through a stretch, so only a carried shard comes before the news.
  if hand.offer is some(offer) and (hand.carried is not none or news is none) {
    return about_offer(offer)
  }

  if news is some(latest) { return latest }
  if hand.in_hand is some(shard) {
    return if shard.id == hand.chosen?.id { about_chosen(shard) } else { about_hovered(shard) }
  }

  if game.day.phase is :ready {
    return "Draw a stroke across a plate to break it. That starts the clock."
  }

  if game.day.can_call_cart() and game.day.missing_glaze() is some(glaze) {
    return "You’re out of {glaze.name}. Call for more plates, and the oldest pieces will make way."
  }

  "Drag or flick each shard to a setter who has a gap of its color."
}

fn between_stretches() -> Text {
  if game.day.phase is :walking(_) { return "On to the next stretch…" }
  covered = patch.average(game.day.setters.map(it => it.patch), it => it.covered())
  "This stretch has hardened, {words.percent(covered)} covered."
}

fn about_offer(offer: Offer) -> Text {
  name = crew.name(offer.setter)
  mortar = game.day.setters[offer.setter].patch
  if mortar.is_hard() { return "{name}’s mortar has hardened." }
  tile = offer.place else {
    if game.day.setters[offer.setter].is_full() { return "{name}’s patch is full." }
    is_chip = hand.held_out?.piece.is_too_small_to_break() == true
    return "{name} has no gap that this fits. {if is_chip { too_small } else { "Snap it smaller." }}"
  }

  shape = tile.footprint.polygon()
  if mortar.plot.area_in_color(shape, tile.plate.glaze) < shape.area() / 2.0 {
    return "{name} has room for it, but on the wrong color."
  }

  "{name} has just the place for it."
}

fn about_event(event: Event) -> Text? {
  match event {
    :handed_back(setter, :hardened, _) => "Too late: {crew.name(setter)}’s mortar has hardened."
    :handed_back(setter, :no_room, true) =>
      "{crew.name(setter)} can’t fit that. Snap it along the chalk line."
    :handed_back(setter, :no_room, false) if game.day.setters[setter].is_full() =>
      "{crew.name(setter)}’s patch is full."
    :handed_back(setter, :no_room, false) =>
      "{crew.name(setter)} can’t fit that. Try a much smaller piece."
    :hardened(setter) => "{crew.name(setter)}’s mortar has hardened."
    :sprinkled => "A sprinkle of water buys {patch.sprinkle_ms / 1000} seconds."
    else => none
  }
}

fn about_chosen(shard: Shard) -> Text {
  color = shard.piece.plate.glaze.name
  if shard.piece.is_whole() {
    return "A {color} plate. Tap it again or press B to break it."
  }

  if shard.piece.is_too_small_to_break() { return "A {color} shard. Pick a setter. {too_small}" }
  "A {color} shard. Pick a setter, or tap it again or press B to snap it."
}

fn about_hovered(shard: Shard) -> Text {
  color = shard.piece.plate.glaze.name
  if shard.piece.is_whole() { return "A {color} plate. Draw a stroke across it." }
  if shard.piece.is_too_small_to_break() {
    return "A {color} shard. Drag it to a setter, or press 1 to 4. {too_small}"
  }

  "A {color} shard. Drag it to a setter, or press 1 to 4. To snap it, start a stroke beside it."
}
