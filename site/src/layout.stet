// Where things go on the stage. Its units are those of the bench and the plates, so a shard on the
// tarp is drawn at just the size that it will be in the mortar.
import ./geometry/vector { Vector }
import ./rules/day { crew_size }
import ./rules/serpent { plot_width }

// A view of the park, between two heights on the stage. `origin` is where it shows the point of the
// park whose x is the start of the current stretch, and whose y is 0.
pub data Row { origin: Vector, top: F64, bottom: F64 }

pub data Layout {
  // Pixels for each unit.
  scale: F64,
  size: Vector,
  rows: List<Row>,
  tarp_origin: Vector,
  tarp_size: Vector,
  cart: Vector,
}

const row_height = 412.0
const bench_foot = 330.0
const least_wide = Vector(1300.0, 730.0)
const least_tall = Vector(540.0, 1140.0)

// A flick that climbs less steeply than this only moves a shard along the tarp.
const least_rise = 0.25

// Picks whichever arrangement draws things larger, in a space of this many pixels.
pub fn Layout.new(pixels: Vector) -> Layout {
  (if_wide, if_tall) = (scale_to_fit(least_wide, pixels), scale_to_fit(least_tall, pixels))
  if if_wide >= if_tall { wide(pixels / if_wide, if_wide) } else { tall(pixels / if_tall, if_tall) }
}

fn scale_to_fit(size: Vector, pixels: Vector) -> F64 { min(pixels.x / size.x, pixels.y / size.y) }

// All four setters are in one row, with room on the left for the serpent's head and the cart.
fn wide(size: Vector, scale: F64) -> Layout {
  spare = size - least_wide
  deeper = min(spare.y / 2.0, 120.0)
  origin = Vector(spare.x / 2.0 + 236.0, (spare.y - deeper) * 0.8)
  bottom = origin.y + row_height
  Layout {
    scale,
    size,
    rows: [Row { origin, top: 0.0, bottom }],
    tarp_origin: Vector(origin.x - 10.0, bottom + 14.0),
    tarp_size: Vector(1046.0, 280.0 + deeper),
    cart: Vector(origin.x - 126.0, bottom + 240.0),
  }
}

// The stretch is cut into two rows of two setters, and the cart stands out of sight.
fn tall(size: Vector, scale: F64) -> Layout {
  left = size.x / 2.0 - plot_width
  seam = row_height - 8.0
  bottom = 2.0 * seam
  Layout {
    scale,
    size,
    rows: [
      Row { origin: Vector(left, seam - row_height), top: 0.0, bottom: seam },
      Row { origin: Vector(left - 2.0 * plot_width, bottom - row_height), top: seam, bottom },
    ],
    tarp_origin: Vector(18.0, bottom + 14.0),
    tarp_size: Vector(size.x - 36.0, size.y - bottom - 32.0),
    cart: Vector(-200.0, bottom + 240.0),
  }
}

pub fn Layout.row_of(self, setter: Int) -> Row { @rows[setter * @rows.size / crew_size] }

// About where the middle of a setter's patch is.
pub fn Layout.station(self, setter: Int) -> Vector {
  @row_of(setter).origin + Vector(plot_width * (F64(setter) + 0.5), 220.0)
}

// The setter whose part of the bench a point is over.
pub fn Layout.setter_at(self, point: Vector) -> Int? {
  if point.y >= @front_row().bottom { return none }
  row = @rows.last_where(row => row.top <= point.y) else @rows[0]
  @setters_in(row).first_where(setter => (@station(setter).x - point.x).abs() <= plot_width / 2.0)
}

// Who gets a shard that's let go at a point. If it's flicked up at the bench from below, that's
// whoever it's heading for in the front row.
pub fn Layout.catcher(self, point: Vector, flick: Vector?) -> Int? {
  row = @front_row()
  heading = flick?.unit() else return @setter_at(point)
  if heading.y > -least_rise or point.y < row.origin.y + bench_foot { return @setter_at(point) }
  @setters_in(row).max_by(setter => (@station(setter) - point).unit().dot(heading))
}

fn Layout.front_row(self) -> Row { @rows[@rows.size - 1] }

pub fn Layout.setters_in(self, row: Row) -> List<Int> {
  List.filled_by(crew_size, i => i).filter(setter => @row_of(setter) == row)
}
