// What the player has drawn: a motif and two glazes for each patch.
import json { Json }
import ./plate { Glaze }
import ./serpent { plot_count }

pub table Motif | label: Str {
  diamond       | "Diamond"
  sun           | "Sun"
  ribbon        | "Ribbon"
  checks        | "Checks"
  plain         | "Plain"
}

pub Motif is Json

// A plain patch has a second glaze too, which shows once it's given another motif.
pub data PatchDesign { ground_glaze: Glaze, motif: Motif, motif_glaze: Glaze }
  where ground_glaze != motif_glaze

pub PatchDesign is Json

// From the head to the tail.
pub type SerpentDesign = List<PatchDesign> where it.size == plot_count

// Serpents that were saved with no design have this one, so it can never change.
pub const classic: SerpentDesign = [
  diamond(:green, :saffron), diamond(:turquoise, :coral), diamond(:cobalt, :saffron),
  diamond(:turquoise, :coral), diamond(:green, :plum), diamond(:saffron, :cobalt),
  diamond(:coral, :turquoise), diamond(:saffron, :cobalt), diamond(:coral, :green),
  diamond(:plum, :saffron), diamond(:cobalt, :coral), diamond(:plum, :saffron),
]

fn diamond(ground_glaze: Glaze, motif_glaze: Glaze) -> PatchDesign {
  PatchDesign { ground_glaze, motif: :diamond, motif_glaze }
}
