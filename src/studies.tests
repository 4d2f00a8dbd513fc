// Builds small studies by hand, for other tests.
import ./layer { Layer, Name }
import ./study { Depth, Study, Year }

// Returns a sand that sinks 10 mm for each meter that the water falls.
pub fn quick_sand(well: Size) -> Layer {
  Layer { name: "Sand", soil: :sand, thickness: 100, stiffness: 98.1, drainage: 1_000_000, well }
}

// This clay sinks as far as that sand, and settles within a few years.
pub const quick_clay = Layer { ..Layer.typical(:clay), stiffness: 9.81, drainage: 100 }

// That clay, between a sand on the first well and one on the second.
pub const sandwich: List<Layer> = [quick_sand(0), quick_clay, quick_sand(1)]

pub data Well { name: Name, levels: List<(Year, Depth?)> }

pub const shallow = Well { name: "Shallow", levels: [(2000, 2), (2010, 5), (2050, none)] }
pub const deep = Well { name: "Deep", levels: [(2000, 5), (2010, 35), (2050, none)] }

// Returns a study that has these layers, all on its one well.
pub fn borehole(layers: [Layer]) -> Study { with_levels(layers, []) }

pub fn clays(count: Size) -> Study { borehole(List.filled(count, Layer.typical(:clay))) }

// Returns a study with `count` wells, called W1, W2 and so on. A sand whose well would be past the
// last counts round from the first.
pub fn with_wells(count: Size, layers: [Layer]) -> Study {
  var study = Study.new()
  study.rename_well(0, "W1")
  for well in 1..count { study.copy_well(0, Name("W{well + 1}")) }
  for row, layer in layers {
    study.add_layer(row, Layer { ..layer, well: layer.well % count })
  }

  study
}

// Returns a study of one scenario, with a row for each year that any of the wells lists.
pub fn under_wells(layers: [Layer], wells: [Well]) -> Study {
  var study = with_wells(wells.size, layers)
  for at, well in wells {
    study.rename_well(at, well.name)
    for (year, depth) in well.levels {
      row = study.readings.find_where(reading => reading.year == year) else study.add_year(year)
      study.set_depth(row, 0, at, depth)
    }
  }

  study
}

// Returns a study of one scenario and one well.
pub fn with_levels(layers: [Layer], levels: [(Year, Depth?)]) -> Study {
  under_wells(layers, [Well { name: "Well 1", levels }])
}
