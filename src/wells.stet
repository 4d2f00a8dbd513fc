// Adds, renames and removes a study's wells.
part of study

// Adds a well at the end, with the same levels as `original` in every scenario.
pub fn Study.copy_well(edit self, original: Size, take name: Name) {
  claim fails == (old @wells).has(name)
  claim if fails { identical(self, old self) }
  claim @layers == old @layers and differs_in_wells_alone(self, old self)
  claim if succeeds {
    @wells == old @wells + [name] and every row, before in old @readings {
      every scenario, cells in before.depths {
        @readings[row].depths[scenario] == cells + [cells[original]]
      }
    }
  }

  if @wells.has(name) { fail NameTaken {} }
  @wells.push(name)
  for edit reading in @readings {
    for edit cells in reading.depths { cells.push(cells[original]) }
  }
}

pub fn Study.rename_well(edit self, well: Size, take name: Name) {
  claim fails == without(old @wells, well).has(name)
  claim if fails { identical(self, old self) } else { @wells[well] == name }
  claim @layers == old @layers and @scenarios == old @scenarios and @readings == old @readings
  claim without(@wells, well) == without(old @wells, well)

  if @wells[well] == name { return }
  if @wells.has(name) { fail NameTaken {} }
  @wells[well] = name
}

spec fn differs_in_wells_alone(study: Study, other: Study) -> Bool {
  study.scenarios == other.scenarios and has_same_measurements(study, other)
}
