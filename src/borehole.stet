// Edits a study's layers. A sand is only given a well by `add_typical_layer` and `switch_soil`. The
// other edits store a layer as it is.
part of study

pub fn Study.add_layer(edit self, row: Size, take layer: Layer) {
  require layer.soil is :clay or layer.well < @wells.size
  claim @layers.size == (old @layers).size + 1 and without(@layers, row) == old @layers
  claim @layers[row] == layer

  @layers.insert(row, layer)
}

// A new sand takes the well of the nearest sand above.
pub fn Study.add_typical_layer(edit self, row: Size, soil: Soil) {
  claim @layers.size == (old @layers).size + 1 and without(@layers, row) == old @layers
  claim @layers[row] == Layer { ..Layer.typical(soil), well: @layers[row].well }
  claim faces.is_well_above(@layers[row].well, old @layers, row)

  @add_layer(row, Layer { ..Layer.typical(soil), well: faces.well_above(@layers, row) })
}

pub fn Study.remove_layer(edit self, row: Size) {
  claim @layers == without(old @layers, row)

  _ = @layers.remove(row)
}

pub fn Study.swap_layers(edit self, one: Size, other: Size) {
  claim @layers.size == (old @layers).size and every row, layer in @layers {
    layer == (old @layers)[if row == one { other } else if row == other { one } else { row }]
  }

  @layers.swap(one, other)
}

pub fn Study.set_layer(edit self, row: Size, take layer: Layer) {
  require layer.soil is :clay or layer.well < @wells.size
  claim @layers.size == (old @layers).size and without(@layers, row) == without(old @layers, row)
  claim @layers[row] == layer

  @layers[row] = layer
}

// The layer keeps its numbers. A clay that becomes sand takes the well of the nearest sand above.
pub fn Study.switch_soil(edit self, row: Size) {
  spec before = (old @layers)[row]
  claim @layers.size == (old @layers).size and without(@layers, row) == without(old @layers, row)
  claim if before.soil is :clay {
    @layers[row] == Layer { ..before, soil: :sand, well: @layers[row].well }
      and faces.is_well_above(@layers[row].well, old @layers, row)
  } else {
    @layers[row] == Layer { ..before, soil: :clay }
  }

  @layers[row] = match @layers[row].soil {
    :sand => Layer { ..@layers[row], soil: :clay }
    :clay => Layer { ..@layers[row], soil: :sand, well: faces.well_above(@layers, row) }
  }
}
