// A study to explore. Its numbers are made up, at about the scale of North Jakarta's.
import ./layer { Layer }
import ./study { Depth, Sinking, Study, Year }

const layers: List<Layer> = [
  Layer {
    name: "Marine clay",
    soil: :clay,
    thickness: 14,
    stiffness: 4,
    drainage: 1.5,
    preload: 2,
  },
  Layer { name: "Upper sand", soil: :sand, thickness: 12, stiffness: 80, drainage: 100_000 },
  Layer { name: "Thin clay", soil: :clay, thickness: 4, stiffness: 3, drainage: 3, preload: 3 },
  Layer {
    name: "Middle sand",
    soil: :sand,
    thickness: 20,
    stiffness: 150,
    drainage: 100_000,
    well: 1,
  },
  Layer { name: "Deep clay", soil: :clay, thickness: 40, stiffness: 4.5, drainage: 4, preload: 5 },
  Layer {
    name: "Deep sand",
    soil: :sand,
    thickness: 30,
    stiffness: 250,
    drainage: 100_000,
    well: 2,
  },
]

// A scenario's depths in the water table, the middle aquifer and the deep one.
type Depths = [Depth?; 3]

const blank: Depths = [none; 3]

// The year, the measured sinking, and the depths in each scenario.
const rows: List<(Year, Sinking?, [Depths; 3])> = [
  (1975, none, [[2, 3, 3], [2, 3, 3], [2, 3, 3]]),
  (1982, 40, [[2.5, 7, 9], [2.5, 7, 9], [2.5, 7, 9]]),
  (1991, 270, [[3, 16, 21], [3, 16, 21], [3, 16, 21]]),
  (1997, 480, [blank, blank, blank]),
  (2000, none, [[4, 25, 33], [4, 25, 33], [4, 25, 33]]),
  (2007, 1080, [[4.5, 31, 41], [4, 25, 33], [4.5, 31, 41]]),
  (2015, 1520, [[5, 36, 47], blank, [5, 36, 47]]),
  (2020, 1850, [[none, 38, 50], blank, [none, 38, 36]]),
  (2025, 2090, [[5.5, 40, 53], blank, [5.5, 40, 24]]),
  (2045, none, [blank, blank, [none, none, 3]]),
  (2070, none, [[6, 50, 70], blank, [6, 50, none]]),
]

pub fn jakarta() -> Study {
  var study = Study.new()
  {
    study.rename_scenario(0, "Keep pumping")
    study.copy_scenario(0, "Hold at 2000")
    study.copy_scenario(0, "Refill deep")
    study.rename_well(0, "Water table")
    study.copy_well(0, "Middle")
    study.copy_well(0, "Deep")
  } catch _ {
    panic("the example's names differ")
  }

  for row, layer in layers { study.add_layer(row, layer) }
  for (year, measured, depths) in rows {
    row = study.add_year(year) catch _ { panic("the example's years differ") }
    study.set_measured(row, measured)
    for scenario, own in depths {
      for well, depth in own { study.set_depth(row, scenario, well, depth) }
    }
  }

  study
}
