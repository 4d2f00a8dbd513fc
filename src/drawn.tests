// Builds whole studies and ordinary layers from generated values, for other tests.
import ./layer { Drainage, Layer, Percent, Preload, Soil, Stiffness, Thickness }
import ./studies
import ./study { Depth, Sinking, Study, Year }

pub const names: List<Text> = ["First", "Second", "Third"]
pub const well_count = 3

// Ground that takes months or years to drain, which few layers drawn from the whole ranges do.
pub data OrdinaryLayer {
  soil: Soil,
  thickness: u8,
  stiffness: u8,
  drainage: u8,
  rebound: Percent,
  preload: u8,
  well: u8,
}

pub fn OrdinaryLayer.layer(self) -> Layer {
  Layer {
    name: "Ordinary",
    soil: @soil,
    thickness: Thickness.units(100 + 10 * Int(@thickness)),
    stiffness: Stiffness.units(200 + 10 * Int(@stiffness)),
    drainage: Drainage.units(500 + 100 * Int(@drainage)),
    rebound: @rebound,
    preload: Preload.units(10 * Int(@preload)),
    well: @well,
  }
}

pub type DrawnLayer = ordinary(OrdinaryLayer) | unusual(Layer)

pub fn DrawnLayer.layer(self) -> Layer {
  match self {
    :ordinary(ordinary) => ordinary.layer()
    :unusual(unusual) => unusual
  }
}

type Gap = Int where 1 <= it <= 3
pub type Layers = List<DrawnLayer> where it.size <= 4
type Rows = List<Row> where 1 <= it.size <= 6

data Row { gap: Gap, measured: Sinking?, depths: [[Depth?; well_count]; 3] }

pub data DrawnStudy { layers: Layers, rows: Rows, zero_row: u8? }

// Returns a study with a scenario for each of `names`. Its layers are called L0, L1 and so on.
pub fn DrawnStudy.study(self) -> Study { @with_scenarios([0, 1, 2]) }

// Returns the same study as if it only ever had one of those scenarios.
pub fn DrawnStudy.alone(self, scenario: Size) -> Study { @with_scenarios([scenario]) }

fn DrawnStudy.with_scenarios(self, scenarios: [Size]) -> Study {
  layers =
    List.filled_by(@layers.size, index => Layer { ..@layers[index].layer(), name: "L{index}" })
  var study = studies.with_wells(well_count, layers), year = 2000
  study.rename_scenario(0, names[scenarios[0]])
  for scenario in scenarios[1..] { study.copy_scenario(0, names[scenario]) }
  for row in @rows {
    year += row.gap
    at = study.add_year(Year(year))
    study.set_measured(at, row.measured)
    for column, scenario in scenarios {
      for well, depth in row.depths[scenario] { study.set_depth(at, column, well, depth) }
    }
  }

  if @zero_row is some(row) { study.choose_zero_year(row % @rows.size) }
  study
}
