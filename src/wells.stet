// Adds, renames, moves and removes a study's wells.
part of study

// Adds a well at the end, with the same levels as `original` in every scenario.
pub fn Study.copy_well(edit self, original: Size, take name: Name) {
  claim fails == (old @wells).has(name)
  claim if fails { identical(self, old self) }
  claim @layers == old @layers and differs_in_wells_alone(self, old self)
  claim if succeeds {
    @wells == old @wells + [name] and every row, before in old @readings {
      every scenario, cells in before.depths {
        @readings[row].depths[scenario] == cells + [cells[original]]
      }
    }
  }

  if @wells.has(name) { fail NameTaken.well }
  @wells.push(name)
  @readings = @readings.map(reading => {
    Reading { ..reading, depths: reading.depths.map(cells => cells + [cells[original]]) }
  })
}

pub fn Study.rename_well(edit self, well: Size, take name: Name) {
  claim fails == without(old @wells, well).has(name)
  claim if fails { identical(self, old self) } else { @wells[well] == name }
  claim @layers == old @layers and @scenarios == old @scenarios and @readings == old @readings
  claim without(@wells, well) == without(old @wells, well)

  if @wells[well] == name { return }
  if @wells.has(name) { fail NameTaken.well }
  @wells[well] = name
}

// Two wells exchange numbers. Each takes along its name, its levels and its sands.
pub fn Study.swap_wells(edit self, one: Size, other: Size) {
  require one < @wells.size and other < @wells.size
  claim differs_in_wells_alone(self, old self)

  // Every well keeps its own levels, and a blank is still blank.
  claim is_swapped(@wells, old @wells, one, other)
  claim every row, before in old @readings {
    every scenario, cells in before.depths {
      is_swapped(@readings[row].depths[scenario], cells, one, other)
    }
  }

  claim has_same_layers(self, old self)

  @wells.swap(one, other)
  for edit layer in @layers {
    if layer.soil is :clay { continue }
    if layer.well == one { layer.well = other } else if layer.well == other { layer.well = one }
  }

  @readings = @readings.map(reading => {
    Reading { ..reading, depths: reading.depths.map(cells => swapped(cells, one, other)) }
  })
}

fn swapped(cells: [Depth?], one: Size, other: Size) -> List<Depth?> {
  var moved = copy cells
  moved.swap(one, other)
  moved
}

// Moving a well and moving it back gives the same study.
pub fn moving_back_restores(study: Study, from: Size, to: Size) -> Bool {
  require from < study.wells.size and to < study.wells.size
  claim result

  var moved = copy study
  moved.swap_wells(from, to)
  moved.swap_wells(to, from)
  moved == study
}

// The later wells move up by one.
pub fn Study.remove_well(edit self, well: Size) {
  require well < @wells.size and @wells.size > 1
  require faces.first_to_drain_to(well, @layers) is none
  claim differs_in_wells_alone(self, old self)

  // Every other well keeps its own levels.
  claim @wells == without(old @wells, well)
  claim every row, before in old @readings {
    every scenario, cells in before.depths {
      @readings[row].depths[scenario] == without(cells, well)
    }
  }

  claim has_same_layers(self, old self)

  _ = @wells.remove(well)
  for edit layer in @layers {
    if layer.soil is :sand and layer.well > well { layer.well -= 1 }
  }

  @readings = @readings.map(reading => {
    Reading { ..reading, depths: reading.depths.map(cells => cells[..well] + cells[well + 1..]) }
  })
}

spec fn differs_in_wells_alone(study: Study, other: Study) -> Bool {
  study.scenarios == other.scenarios and has_same_measurements(study, other)
}

// Each sand has the well of the same name as before, and nothing else about a layer changes.
spec fn has_same_layers(study: Study, earlier: Study) -> Bool {
  study.layers.size == earlier.layers.size and every row, before in earlier.layers {
    study.layers[row] == Layer { ..before, well: study.layers[row].well }
      and if before.soil is :sand {
        study.wells[study.layers[row].well] == earlier.wells[before.well]
      } else {
        study.layers[row] == before
      }
  }
}

spec fn is_swapped<T: Exact>(items: [T], before: [T], one: Int, other: Int) -> Bool {
  items.size == before.size and every at, item in items {
    before.get(if at == one { other } else if at == other { one } else { at }) == some(item)
  }
}
