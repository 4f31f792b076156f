import json { Json }
import ../geometry/polygon { Polygon }

pub type Glaze = cobalt | turquoise | green | saffron | coral | plum
pub Glaze is Json

// Each pattern comes on a plate of its own shape. A plate with 32 sides passes for round.
pub table Pattern | sides: Size | radius: F64 {
  rosette         | 32          | 60.0
  sunburst        | 32          | 60.0
  scales          | 32          | 60.0
  garland         | 32          | 60.0
  star            | 8           | 63.0
  lattice         | 4           | 73.0
}

pub Pattern is Json

pub data Plate { glaze: Glaze, pattern: Pattern }
pub Plate is Json { pattern as "design" }

// The middle of a plate is the origin of its coordinates.
pub fn Plate.rim(self) -> Polygon { Polygon.regular(@pattern.sides, @pattern.radius) }
