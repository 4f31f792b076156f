// Draws one frame of the day's work, from the back to the front.
import math { pi, tau }
import ../crew { Worker }
import ../geometry/polygon { Polygon }
import ../geometry/vector { Vector }
import ../hand
import ../layout { Layout, Row }
import ../rules/day { Day, cart_trip_ms, crew_size, walking_ms }
import ../rules/serpent { plot_width }
import ../rules/shard { Shard, Thrower, flight_ms }
import ../state/clock
import ./bench
import ./crockery
import ./easing { eased, progress }
import ./effects
import ./guides
import ./park { View }
import ./pen { Pen }
import ./station { Station }
import ./yard

pub data Scene { pen: Pen, day: read Day, layout: read Layout, clock_ms: F64 }

pub fn Scene.draw(self) {
  @pen.box(0.0, 0.0, @layout.size.x, @layout.size.y, yard.sand)
  for row in @layout.rows {
    frame = Polygon.box(0.0, row.top, @layout.size.x, row.bottom)
    @pen.inside(frame.corners, () => @pen.at(@park_origin(row), () => @draw_park(row)))
  }

  @draw_cart()
  @pen.at(@layout.tarp_origin, () => @draw_tarp())
  @draw_flights()
}

// How much further the crew has to walk to their stretch. The view follows them.
fn Scene.walk_left(self) -> F64 {
  :walking(ms_left) = @day.phase else return 0.0
  plot_width * F64(crew_size) * eased(ms_left, walking_ms)
}

fn Scene.park_origin(self, row: Row) -> Vector {
  row.origin + Vector(@walk_left() - plot_width * F64(@day.done.size), 0.0)
}

fn Scene.draw_park(self, row: Row) {
  left = -@park_origin(row).x
  seen = View { left, right: left + @layout.size.x }
  park.draw(@pen, seen)
  for setter in @layout.setters_in(row) { @station(setter).draw_behind_bench(@pen) }
  bench.draw(@pen, @day.patches(), seen)
  for setter in @layout.setters_in(row) {
    if @day.is_in_play() { @station(setter).draw_wish(@pen) }
    @station(setter).draw_over_bench(@pen)
  }

  @draw_news()
  if hand.offer is some(offer) {
    guides.offer(@pen, @day.setters[offer.setter].patch, offer.place)
  }
}

fn Scene.draw_news(self) {
  for news in clock.recent {
    match news.event {
      :set(_, tile) => effects.glint(@pen, tile, news.age_ms)
      :hardened(setter) => effects.polish(@pen, @day.setters[setter].patch, news.age_ms)
      :handed_back(setter, refusal, _) => {
        words = if refusal is :hardened { "Too late!" } else { "Too big!" }
        effects.shout(@pen, @station(setter).spot, words, news.age_ms)
      }
      :sprinkled => for setter in @day.setters {
        if not setter.patch.is_hard() { effects.drops(@pen, setter.patch, news.age_ms) }
      }
      else => {}
    }
  }
}

fn Scene.station(self, setter: Int) -> Station {
  x = @day.setters[setter].patch.plot.middle.x - @walk_left()
  breath = (@clock_ms / 520.0 + 2.0 * F64(setter)).sin()
  Station {
    worker: Worker.all[setter],
    setter: @day.setters[setter],
    spot: station.spot_at(x),
    bob: breath + 5.0 * (@walk_left() / 24.0).sin().abs(),
  }
}

// Once it has been unloaded, the cart rolls off for more and comes back.
fn Scene.draw_cart(self) {
  away_ms = @day.cart_away_ms
  share = min(eased(cart_trip_ms - 1200 - away_ms, 1200), eased(away_ms, 1200))
  rolled = -max(@layout.cart.x + 100.0, 0.0) * share
  @pen.at(@layout.cart + Vector(rolled, 0.0), () => yard.cart(@pen, rolled))
}

fn Scene.draw_tarp(self) {
  yard.tarp(@pen, @layout.tarp_size)
  if hand.hovered is some(shard) { guides.halo(@pen, shard, 5.0) }
  if hand.carried is none and hand.chosen is some(shard) { guides.halo(@pen, shard, 11.0) }
  lying = @day.tarp.shards.filter(shard => shard.flight is none and shard.id != hand.carried?.id)
  for shard in lying { crockery.loose(@pen, shard, shard.position) }
  for news in clock.recent {
    if news.event is :cracked(shard) { effects.dust(@pen, shard, news.age_ms) }
  }

  if hand.carried is some(shard) { crockery.loose(@pen, shard, shard.position, height: 10.0) }
  if hand.stroke is some(path) {
    guides.stroke(@pen, path, lying)
  } else if not @day.is_serpent_begun() and lying.first() is some(plate) {
    guides.demonstration(@pen, plate, @clock_ms)
  }
}

fn Scene.draw_flights(self) {
  for shard in @day.tarp.shards {
    if shard.flight is some(flight) and flight.ms_left <= flight_ms {
      @draw_in_the_air(shard, flight.from, progress(flight.ms_left, flight_ms))
    }
  }

  for number, setter in @day.setters {
    for job in setter.jobs.filter(job => job.stage is :in_the_air) {
      shard = Shard { ..job.shard, position: job.tossed_from }
      @draw_in_the_air(shard, :setter(number), progress(job.ms, flight_ms))
    }
  }
}

// Draws a shard this share of the way from its own position to someone's hands.
fn Scene.draw_in_the_air(self, shard: Shard, hands: Thrower, share: F64) {
  start = @layout.tarp_origin + shard.position
  end = match hands {
    :cart => @layout.cart - Vector(0.0, 130.0)
    :setter(number) =>
      @park_origin(@layout.row_of(number)) + station.catching_point(@day.setters[number])
  }

  height = (pi * share).sin() * (20.0 + start.distance_to(end) / 8.0)
  place = start.toward(end, share) - Vector(0.0, height)
  crockery.loose(@pen, shard, place, height: height / 2.0, turn: tau * share)
}
