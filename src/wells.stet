// Adds, renames and removes a study's wells.
part of study

// Adds a well at the end, with the same levels as `original` in every scenario.
pub fn Study.copy_well(edit self, original: Size, take name: Name) {
  claim fails == (old @wells).has(name)
  claim if fails { identical(self, old self) }
  claim @layers == old @layers and differs_in_wells_alone(self, old self)
  claim if succeeds {
    @wells == old @wells + [name] and every row, before in old @readings {
      every scenario, cells in before.depths {
        @readings[row].depths[scenario] == cells + [cells[original]]
      }
    }
  }

  if @wells.has(name) { fail NameTaken {} }
  @wells.push(name)
  @readings = @readings.map(reading => {
    Reading { ..reading, depths: reading.depths.map(cells => cells + [cells[original]]) }
  })
}

pub fn Study.rename_well(edit self, well: Size, take name: Name) {
  claim fails == without(old @wells, well).has(name)
  claim if fails { identical(self, old self) } else { @wells[well] == name }
  claim @layers == old @layers and @scenarios == old @scenarios and @readings == old @readings
  claim without(@wells, well) == without(old @wells, well)

  if @wells[well] == name { return }
  if @wells.has(name) { fail NameTaken {} }
  @wells[well] = name
}

// The later wells move up by one.
pub fn Study.remove_well(edit self, well: Size) {
  require well < @wells.size and @wells.size > 1
  require faces.first_to_drain_to(well, @layers) is none
  claim differs_in_wells_alone(self, old self)

  // Every other well keeps its own levels.
  claim @wells == without(old @wells, well)
  claim every row, before in old @readings {
    every scenario, cells in before.depths {
      @readings[row].depths[scenario] == without(cells, well)
    }
  }

  // Each sand has the well of the same name as before, and nothing else about a layer changes.
  claim @layers.size == (old @layers).size and every row, before in old @layers {
    @layers[row] == Layer { ..before, well: @layers[row].well }
      and if before.soil is :sand { @wells[@layers[row].well] == (old @wells)[before.well] }
  }

  _ = @wells.remove(well)
  for edit layer in @layers {
    if layer.well > well { layer.well -= 1 }
  }

  @readings = @readings.map(reading => {
    Reading { ..reading, depths: reading.depths.map(cells => cells[..well] + cells[well + 1..]) }
  })
}

spec fn differs_in_wells_alone(study: Study, other: Study) -> Bool {
  study.scenarios == other.scenarios and has_same_measurements(study, other)
}
