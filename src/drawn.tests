// Builds whole studies from generated values, for the tests of the screen and the files.
import ./layer { Layer }
import ./study { Depth, Sinking, Study, Year }

pub const names: List<Text> = ["First", "Second", "Third"]

type Gap = Int where 1 <= it <= 3
type Layers = List<Layer> where it.size <= 4
type Rows = List<Row> where 1 <= it.size <= 6

data Row { gap: Gap, measured: Sinking?, depths: [Depth?; 3] }

pub data DrawnStudy { layers: Layers, rows: Rows }

// Returns a study with a scenario for each of `names`. Its layers are called L0, L1 and so on.
pub fn DrawnStudy.study(self) -> Study { @with_scenarios([0, 1, 2]) }

// Returns the same study as if it only ever had one of those scenarios.
pub fn DrawnStudy.alone(self, scenario: Size) -> Study { @with_scenarios([scenario]) }

fn DrawnStudy.with_scenarios(self, scenarios: [Size]) -> Study {
  var study = Study.new(), year = 2000
  for index, layer in @layers { study.layers.push(Layer { ..layer, name: "L{index}" }) }
  study.rename_scenario(0, names[scenarios[0]])
  for scenario in scenarios[1..] { study.copy_scenario(0, names[scenario]) }
  for row in @rows {
    year += row.gap
    at = study.add_year(Year(year))
    study.set_measured(at, row.measured)
    for column, scenario in scenarios { study.set_depth(at, column, row.depths[scenario]) }
  }

  study
}
