// The carter looks at what's still bare, and at what's on the tarp, and brings what's most lacking.
import random { Rng }
import ./patch { Patch }
import ./plate { Design, Glaze, Plate }
import ./tarp { Tarp, plate_area }

pub const capacity = 8

// A color that's wanted and isn't on the tarp at all comes before any other.
const urgency = 1e6

pub fn load(count: Int, patches: [Patch], tarp: Tarp, edit rng: Rng) -> List<Plate> {
  var plates = List<Plate>()
  var designs = Design.all.map(design => design)
  rng.shuffle(edit designs)
  for i in 0..count {
    glaze = Glaze.all.max_by(glaze => {
      loaded = plate_area * F64(plates.count(plate => plate.glaze == glaze))
      lack(patches.sum(patch => wanted(patch, glaze)), stock(tarp, glaze) + loaded)
    })

    plates.push(Plate {
      glaze: glaze else panic("there are glazes"),
      design: designs[i % designs.size],
    })
  }

  plates
}

fn lack(need: F64, supply: F64) -> F64 {
  if need == 0.0 {
    -urgency - supply
  } else if supply == 0.0 {
    urgency + need
  } else {
    need - supply
  }
}

pub fn stock(tarp: Tarp, glaze: Glaze) -> F64 {
  tarp.shards.sum(shard => if shard.piece.plate.glaze == glaze { shard.area() } else { 0.0 })
}

// The area of bare, wet mortar that's meant to have this color.
fn wanted(patch: Patch, glaze: Glaze) -> F64 {
  if patch.is_hard() { return 0.0 }
  patch.plot.area_in_color(patch.plot.rim, glaze)
    - patch.tiles.sum(tile => patch.plot.area_in_color(tile.footprint.polygon(), glaze))
}
