import json { Json }
import ../geometry/polygon { Polygon }

pub type Glaze = cobalt | turquoise | green | saffron | coral | plum
pub Glaze is Json

// Each design has its own pattern and shape. A plate with 32 sides passes for round.
pub table Design | sides: Size | radius: F64 {
  rosette        | 32          | 60.0
  sunburst       | 32          | 60.0
  scales         | 32          | 60.0
  garland        | 32          | 60.0
  star           | 8           | 63.0
  lattice        | 4           | 73.0
}

pub Design is Json

pub data Plate { glaze: Glaze, design: Design }
pub Plate is Json

// The middle of a plate is the origin of its coordinates.
pub fn Plate.rim(self) -> Polygon { Polygon.regular(@design.sides, @design.radius) }
