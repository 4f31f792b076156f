// What the player has drawn: a motif and two glazes for each patch.
import json { Json }
import random { Rng }
import ./plate { Glaze }
import ./serpent { plot_count }

pub table Motif | label: Str {
  diamond       | "Diamond"
  sun           | "Sun"
  ribbon        | "Ribbon"
  checks        | "Checks"
  plain         | "Plain"
}

pub Motif is Json

// A plain patch has a second glaze too, which shows once it's given another motif.
pub data PatchDesign { ground_glaze: Glaze, motif: Motif, motif_glaze: Glaze }
  where ground_glaze != motif_glaze

pub PatchDesign is Json

// From the head to the tail.
pub type SerpentDesign = List<PatchDesign> where it.size == plot_count

// Serpents that were saved with no design have this one, so it can never change.
pub const classic: SerpentDesign = [
  diamond(:green, :saffron), diamond(:turquoise, :coral), diamond(:cobalt, :saffron),
  diamond(:turquoise, :coral), diamond(:green, :plum), diamond(:saffron, :cobalt),
  diamond(:coral, :turquoise), diamond(:saffron, :cobalt), diamond(:coral, :green),
  diamond(:plum, :saffron), diamond(:cobalt, :coral), diamond(:plum, :saffron),
]

fn diamond(ground_glaze: Glaze, motif_glaze: Glaze) -> PatchDesign {
  PatchDesign { ground_glaze, motif: :diamond, motif_glaze }
}

// What can be done at the drawing board. Patches are numbered from 0.
pub type Change =
  | motif(patch: Int, motif: Motif)
  | ground_glaze(patch: Int, glaze: Glaze)
  | motif_glaze(patch: Int, glaze: Glaze)
  | use_for_all(patch: Int)
  | same_as(SerpentDesign)
  | surprise(seed: Int)

spec fn PatchDesign.has_swapped_glazes_of(self, other: PatchDesign) -> Bool {
  @ground_glaze == other.motif_glaze and @motif_glaze == other.ground_glaze
}

pub spec fn PatchDesign.is_unlike(self, other: PatchDesign) -> Bool {
  @ground_glaze != other.ground_glaze and @motif != other.motif
}

// The first `fixed` patches stay as they are, whatever the change.
pub fn changed(design: SerpentDesign, change: Change, fixed: Int) -> SerpentDesign {
  require 0 <= fixed <= plot_count
  claim every i in 0..fixed { result[i] == design[i] }
  claim every i in fixed..plot_count {
    (was, now) = (design[i], result[i])
    match change {
      :motif(patch, motif) if i == patch => now == PatchDesign { ..was, motif }
      :ground_glaze(patch, glaze) if i == patch => now.motif == was.motif
        and now.ground_glaze == glaze
        and (now.motif_glaze == was.motif_glaze or now.has_swapped_glazes_of(was))
      :motif_glaze(patch, glaze) if i == patch => now.motif == was.motif
        and now.motif_glaze == glaze
        and (now.ground_glaze == was.ground_glaze or now.has_swapped_glazes_of(was))
      :use_for_all(patch) => now == design[patch]
      :same_as(other) => now == other[i]
      :surprise(_) => i == 0 or now.is_unlike(result[i - 1])
      else => now == was
    }
  }

  var wanted = copy design
  match change {
    :motif(patch, motif) => wanted[patch].motif = motif
    :ground_glaze(patch, glaze) => wanted[patch] = design[patch].with_ground_glaze(glaze)
    :motif_glaze(patch, glaze) => wanted[patch] = design[patch].with_motif_glaze(glaze)
    :use_for_all(patch) => wanted = List.filled(plot_count, design[patch])
    :same_as(other) => wanted = other
    :surprise(seed) => wanted = surprise(seed, after: design[..fixed])
  }

  joined(design, wanted, fixed)
}

// The first `count` patches of one design, and the rest of another.
pub fn joined(head: SerpentDesign, tail: SerpentDesign, count: Int) -> SerpentDesign {
  require 0 <= count <= plot_count

  List.filled_by(plot_count, i => if i < count { head[i] } else { tail[i] })
}

// In both of these, picking the glaze that the other part has swaps the two.
fn PatchDesign.with_ground_glaze(self, glaze: Glaze) -> PatchDesign {
  motif_glaze = if glaze == @motif_glaze { @ground_glaze } else { @motif_glaze }
  PatchDesign { ..self, ground_glaze: glaze, motif_glaze }
}

fn PatchDesign.with_motif_glaze(self, glaze: Glaze) -> PatchDesign {
  ground_glaze = if glaze == @ground_glaze { @motif_glaze } else { @ground_glaze }
  PatchDesign { ..self, ground_glaze, motif_glaze: glaze }
}

// Goes on at random from some patches, and gives none the ground or the motif of the one before it.
pub fn surprise(seed: Int, after: [PatchDesign] = []) -> SerpentDesign {
  require after.size <= plot_count
  claim result[..after.size] == after
  claim every i in max(after.size, 1)..plot_count { result[i].is_unlike(result[i - 1]) }

  var rng = random.new(seed), patches: List<PatchDesign> = after
  while patches.size < plot_count {
    ground_glaze = any_but(patches.last()?.ground_glaze, Glaze.all, edit rng)
    motif = any_but(patches.last()?.motif, Motif.all, edit rng)
    motif_glaze = any_but(ground_glaze, Glaze.all, edit rng)
    patches.push(PatchDesign { ground_glaze, motif, motif_glaze })
  }

  patches
}

fn any_but<T: Equal + Copy + Owned>(taken: T?, choices: [T], edit rng: Rng) -> T {
  others = choices.filter(it => it != taken)
  others[rng.below(others.size)]
}
