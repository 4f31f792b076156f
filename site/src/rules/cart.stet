// The carter looks at what's still bare, and at what's on the tarp, and brings what's most lacking.
import random { Rng }
import ./patch { Patch }
import ./plate { Pattern, Glaze, Plate }
import ./tarp { Tarp, plate_area }

pub const capacity = 8

// The last places are held for any `missing` colors that haven't been loaded by then.
pub fn load(
  count: Int,
  missing: [Glaze],
  patches: [Patch],
  tarp: Tarp,
  edit rng: Rng,
) -> List<Plate> {
  patterns = rng.sample(Pattern.all, Pattern.all.size)
  var plates = List<Plate>()
  for i in 0..count {
    owed = missing.filter(glaze => plates.all(plate => plate.glaze != glaze))
    choices: [Glaze] = if owed.size >= count - i { owed } else { Glaze.all }
    glaze = scarcest(choices, patches, tarp, plates)
    plates.push(Plate { glaze, pattern: patterns[i % patterns.size] })
  }

  plates
}

// A color that's wanted, and that there's none of at all, comes far ahead of the others.
fn scarcest(choices: [Glaze], patches: [Patch], tarp: Tarp, loaded: [Plate]) -> Glaze {
  found = choices.max_by(glaze => {
    supply = stock(tarp, glaze) + plate_area * F64(loaded.count(plate => plate.glaze == glaze))
    patches.sum(patch => wanted(patch, glaze)) / (supply + 1.0)
  })

  found else panic("there are glazes")
}

pub fn stock(tarp: Tarp, glaze: Glaze) -> F64 {
  tarp.shards.sum(shard => if shard.piece.plate.glaze == glaze { shard.area() } else { 0.0 })
}

// The area of bare, wet mortar that's meant to have this color.
fn wanted(patch: Patch, glaze: Glaze) -> F64 {
  if patch.is_hard() { return 0.0 }
  patch.plot.area_in_color(patch.plot.rim, glaze)
    - patch.tiles.sum(tile => patch.plot.area_in_color(tile.footprint.polygon(), glaze))
}
