// Draws one frame of the day's work, from the back to the front.
import ../geometry/polygon { Polygon }
import ../geometry/vector { Vector }
import ../layout { Layout, Row }
import ../rules/day { Day, crew_size, walking_ms }
import ../rules/serpent { plot_width }
import ./bench
import ./crockery
import ./easing { eased }
import ./park { View }
import ./pen { Pen }
import ./yard

pub fn draw(pen: Pen, day: Day, layout: Layout) {
  pen.box(0.0, 0.0, layout.size.x, layout.size.y, yard.sand)
  for row in layout.rows {
    frame = Polygon.box(0.0, row.top, layout.size.x, row.bottom)
    pen.inside(frame.corners, () => draw_row(pen, day, row, layout.size.x))
  }

  pen.at(layout.cart, () => yard.cart(pen, 0.0))
  pen.at(layout.tarp_origin, () => yard.tarp(pen, layout.tarp_size))
  for shard in day.tarp.shards {
    crockery.loose(pen, shard, layout.tarp_origin + shard.position)
  }
}

fn draw_row(pen: Pen, day: Day, row: Row, width: F64) {
  origin = row.origin - Vector(crew_x(day), 0.0)
  seen = View { left: -origin.x, right: width - origin.x }
  pen.at(origin, () => {
    park.draw(pen, seen)
    bench.draw(pen, day.patches(), seen)
  })
}

// How far along the bench the crew has come. The view follows them as they walk.
fn crew_x(day: Day) -> F64 {
  to_go = if day.phase is :walking(ms_left) { eased(ms_left, walking_ms) } else { 0.0 }
  plot_width * (F64(day.done.size) - F64(crew_size) * to_go)
}
