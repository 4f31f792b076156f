// Draws one frame of the day's work, from the back to the front.
import ../layout { Layout }
import ../rules/day { Day }
import ./crockery
import ./pen { Pen }
import ./yard

pub fn draw(pen: Pen, day: Day, layout: Layout) {
  pen.box(0.0, 0.0, layout.size.x, layout.size.y, yard.sand)
  pen.at(layout.cart, () => yard.cart(pen, 0.0))
  pen.at(layout.tarp_origin, () => yard.tarp(pen, layout.tarp_size))
  for shard in day.tarp.shards {
    crockery.loose(pen, shard, layout.tarp_origin + shard.position)
  }
}
