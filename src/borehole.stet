// Edits a study's layers. A sand keeps its well through all of these but `set_layer`.
part of study

// If the layer is sand, it takes the well of the nearest sand above.
pub fn Study.add_layer(edit self, row: Size, take layer: Layer) {
  claim @layers.size == (old @layers).size + 1 and without(@layers, row) == old @layers
  claim @layers[row] == Layer { ..layer, well: @layers[row].well }
  claim faces.is_well_above(@layers[row].well, old @layers, row)

  @layers.insert(row, Layer { ..layer, well: faces.well_above(@layers, row) })
}

pub fn Study.remove_layer(edit self, row: Size) {
  claim @layers == without(old @layers, row)

  _ = @layers.remove(row)
}

pub fn Study.swap_layers(edit self, one: Size, other: Size) {
  claim @layers.size == (old @layers).size and every row, layer in @layers {
    layer == (old @layers)[if row == one { other } else if row == other { one } else { row }]
  }

  @layers.swap(one, other)
}

// A clay that becomes sand takes the well of the nearest sand above.
pub fn Study.set_layer(edit self, row: Size, take layer: Layer) {
  require layer.well == @layers[row].well or layer.well < @wells.size
  claim @layers.size == (old @layers).size and without(@layers, row) == without(old @layers, row)
  claim if (old @layers)[row].soil is :clay and layer.soil is :sand {
    @layers[row] == Layer { ..layer, well: @layers[row].well }
      and faces.is_well_above(@layers[row].well, old @layers, row)
  } else {
    @layers[row] == layer
  }

  becomes_sand = @layers[row].soil is :clay and layer.soil is :sand
  well = if becomes_sand { faces.well_above(@layers, row) } else { layer.well }
  @layers[row] = Layer { ..layer, well }
}
