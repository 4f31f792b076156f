// The whole serpent in one picture, from its tongue to the tip of its tail.
import ../crew { Worker }
import ../geometry/vector { Vector }
import ../rules/patch { Patch }
import ../rules/serpent
import ./bench
import ./figure { Stance, resting_hand }
import ./park { View }
import ./pen { Pen }
import ./sheets
import ./station

// The point of the park that's at the picture's top left.
pub const corner = Vector(-280.0, -50.0)
pub const size = Vector(3800.0, 470.0)

// Returns false if the browser has lost any of it.
pub fn paint(pen: Pen, patches: [Patch]) -> Bool {
  sheets.draw_whole(pen, () => draw(pen, patches))
}

fn draw(pen: Pen, patches: [Patch]) {
  seen = View { left: corner.x, right: corner.x + size.x }
  stance = Stance { mood: :resting, reach: resting_hand, bob: 0.0 }
  pen.at(-corner, () => {
    park.draw(pen, seen)
    for worker in Worker.all { pen.at(spot(worker), () => figure.body(pen, worker, stance)) }
    bench.draw(pen, patches, seen)
    for worker in Worker.all { pen.at(spot(worker), () => figure.arms(pen, worker, stance)) }
  })
}

// The crew pose together by the tail.
fn spot(worker: Worker) -> Vector {
  station.spot_at(serpent.length - 370.0 + 105.0 * F64(Int(worker)))
}
