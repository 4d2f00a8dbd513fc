// A study to explore. Its numbers are made up, at about the scale of North Jakarta's.
import ./layer { Layer }
import ./study { Depth, Sinking, Study, Year }

const layers: List<Layer> = [
  Layer {
    name: "Marine clay",
    soil: :clay,
    thickness: 14,
    stiffness: 4,
    drainage: 1.5,
    preload: 2,
  },
  Layer { name: "Upper sand", soil: :sand, thickness: 12, stiffness: 80, drainage: 100_000 },
  Layer { name: "Thin clay", soil: :clay, thickness: 4, stiffness: 8, drainage: 3, preload: 3 },
  Layer { name: "Middle sand", soil: :sand, thickness: 20, stiffness: 150, drainage: 100_000 },
  Layer { name: "Deep clay", soil: :clay, thickness: 40, stiffness: 14, drainage: 4, preload: 5 },
  Layer { name: "Deep sand", soil: :sand, thickness: 30, stiffness: 250, drainage: 100_000 },
]

// The year, the measured sinking, and the water's depth in each scenario.
const rows: List<(Year, Sinking?, [Depth?; 3])> = [
  (1975, none, [3, 3, 3]),
  (1982, 80, [9, 9, 9]),
  (1991, 450, [21, 21, 21]),
  (1997, 810, [none, none, none]),
  (2000, none, [33, 33, 33]),
  (2007, 1390, [41, 33, 41]),
  (2015, 1930, [47, none, 47]),
  (2020, 2180, [50, none, 44]),
  (2025, 2470, [53, none, 36]),
  (2045, none, [none, none, 3]),
  (2070, none, [70, none, none]),
]

pub fn jakarta() -> Study {
  var study = Study.new()
  for row, layer in layers { study.add_layer(row, layer) }
  {
    study.rename_scenario(0, "Keep pumping")
    study.copy_scenario(0, "Hold at 2000")
    study.copy_scenario(0, "Refill")
  } catch _ {
    panic("the example's names differ")
  }

  for (year, measured, depths) in rows {
    row = study.add_year(year) catch _ { panic("the example's years differ") }
    study.set_measured(row, measured)
    for scenario, depth in depths { study.set_depth(row, scenario, 0, depth) }
  }

  study
}
