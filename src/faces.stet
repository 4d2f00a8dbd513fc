// Which well each layer follows.
import ./layer { Layer }

// The wells that a sand, or a bed of clays that touch, drains to through its top and its bottom.
pub data Faces { top: Size, bottom: Size }

pub fn Faces.of(layers: [Layer], row: Size) -> Faces {
  claim if layers[row].soil is :sand {
    result.top == layers[row].well and result.bottom == layers[row].well
  } else {
    is_well_above(result.top, layers, row) and is_well_below(result.bottom, layers, row, result.top)
  }

  if layers[row].soil is :sand {
    return Faces { top: layers[row].well, bottom: layers[row].well }
  }

  top = well_above(layers, row)
  Faces { top, bottom: layers[row..].first_where(layer => layer.soil is :sand)?.well else top }
}

pub fn Faces.has(self, well: Size) -> Bool { @top == well or @bottom == well }

// Returns the highest layer that drains to a well.
pub fn first_to_drain_to(well: Size, layers: [Layer]) -> Size? {
  claim if result is some(row) {
    row < layers.size and Faces.of(layers, row).has(well)
  } else {
    every row in 0..layers.size { not Faces.of(layers, row).has(well) }
  }

  for row in 0..layers.size {
    if Faces.of(layers, row).has(well) { return row }
  }

  none
}

// Returns the well of the nearest sand above a row, or else the first.
pub fn well_above(layers: [Layer], row: Size) -> Size {
  claim is_well_above(result, layers, row)

  layers[..row].last_where(layer => layer.soil is :sand)?.well else 0
}

pub spec fn is_well_above(well: Int, layers: [Layer], row: Int) -> Bool {
  0 <= row <= layers.size and (well == 0 or not is_clay(layers, 0, row)) and every at in 0..row {
    if layers[at].soil is :sand and is_clay(layers, at + 1, row) { well == layers[at].well }
  }
}

// It's the well of the nearest sand below, or at the borehole's base the same as the top's.
spec fn is_well_below(well: Int, layers: [Layer], row: Int, top: Int) -> Bool {
  0 <= row <= layers.size
    and (well == top or not is_clay(layers, row, layers.size))
    and every at in row..layers.size {
      if layers[at].soil is :sand and is_clay(layers, row, at) { well == layers[at].well }
    }
}

spec fn is_clay(layers: [Layer], from: Int, to: Int) -> Bool {
  every at in 0..layers.size {
    if from <= at < to { layers[at].soil is :clay }
  }
}
