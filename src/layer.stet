// One layer of a borehole, as a student describes it.
//
// The ranges are far wider than any real ground. They keep the arithmetic within its types.

pub type Meters = Decimal(2)
pub type Megapascals = Decimal(2)
pub type SquareMetersPerYear = Decimal(3)

pub type Name = Text where not it.is_blank(), "can't be blank"
pub type Thickness = Meters where 0.01 <= it <= 1000
pub type Stiffness = Megapascals where 0.1 <= it <= 100_000
pub type Drainage = SquareMetersPerYear where 0.001 <= it <= 1_000_000
pub type Percent = Int where 0 <= it <= 100
pub type Preload = Meters where 0 <= it <= 1000

pub type Soil = sand | clay

pub data Layer {
  name: Name,
  soil: Soil,
  thickness: Thickness,
  // The constrained modulus, under a load that the layer has never borne.
  stiffness: Stiffness,
  // The coefficient of consolidation.
  drainage: Drainage,
  // How much of a clay's squeeze under a new load can spring back. Sand ignores it.
  rebound: Percent = 10,
  // How far below the first year's level the water had already been. Sand ignores it.
  preload: Preload = 0,
  // The position, among the study's wells, of the one that a sand drains to. In a clay it means
  // nothing, and needn't be a well that exists.
  well: Size = 0,
}

// Returns a layer with ordinary values for its soil, for the student to edit.
pub fn Layer.typical(soil: Soil) -> Layer {
  match soil {
    :sand => Layer { name: "Sand", soil, thickness: 10, stiffness: 100, drainage: 100_000 }
    :clay => Layer { name: "Clay", soil, thickness: 10, stiffness: 5, drainage: 2 }
  }
}

// Returns how much of the squeeze under a new load can spring back.
pub fn Layer.elastic_percent(self) -> Percent {
  match @soil {
    :sand => 100
    :clay => @rebound
  }
}
