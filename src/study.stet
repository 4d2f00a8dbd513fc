// The two tables that a student fills in: the layers, and the water levels of each scenario.
part borehole, levels, versions, wells

import json { Json }
import ./faces
import ./layer { Layer, Meters, Name, Soil }

pub type Year = Int where 0 <= it <= 9999

// How far below the ground the water stands. It's negative in a well that overflows.
pub type Depth = Meters where -1000 <= it <= 1000

// How far the ground has sunk since the zero year, in millimeters.
pub type Sinking = Int where -1_000_000 <= it <= 1_000_000

// A row of the second table. For each scenario, `depths` has a cell for each well.
pub data Reading { year: Year, measured: Sinking? = none, depths: List<List<Depth?>> }

pub type Study {
  // From the surface down.
  pub readonly layers: List<Layer> = [],
  pub readonly scenarios: List<Name> = ["Scenario 1"],
  pub readonly wells: List<Name> = ["Well 1"],
  pub readonly readings: List<Reading> = [],
  // The year that the measurements count from.
  pub readonly zero_year: Year? = none,
}
  claim @scenarios.size > 0 and @wells.size > 0
  claim every reading in @readings { reading.depths.size == @scenarios.size }
  claim every reading in @readings {
    every cells in reading.depths { cells.size == @wells.size }
  }

  claim every layer in @layers {
    if layer.soil is :sand { layer.well < @wells.size }
  }

  // The years are in order, and none is there twice.
  claim every at in 1..@readings.size { @readings[at - 1].year < @readings[at].year }

  // The saved account tells scenarios apart by their names.
  // allow(slow-guard): a study has few scenarios, and each one's forecast costs far more than this.
  claim every at, name in @scenarios { not @scenarios[..at].has(name) }

  // It tells wells apart in the same way.
  // allow(slow-guard): a study has few wells too.
  claim every at, name in @wells { not @wells[..at].has(name) }

  // The zero year is one of the rows, and there's no measurement without one.
  claim if @zero_year is some(zero) {
    any reading in @readings { reading.year == zero }
  } else {
    every reading in @readings { reading.measured is none }
  }

  // The year that a measurement counts from only changes if the student changes it.
  claim every method except [choose_zero_year, change_year] {
    if (old @readings).any(reading => reading.measured is not none) { @zero_year == old @zero_year }
  }

  // Nor does a sand or a level change its well, but by the edits whose own claims say how.
  claim every method except [
    add_layer,
    add_typical_layer,
    remove_layer,
    swap_layers,
    set_layer,
    switch_soil,
    swap_wells,
    remove_well,
  ] { @layers == old @layers }
  claim every method except [copy_well, rename_well, swap_wells, remove_well] {
    @wells == old @wells
  }

pub data YearTaken { year: Year }

// Which kind of thing already has the name.
pub type NameTaken = scenario | well

pub fn Study.new() -> Study { Study {} }

fn Study.has_measurement(self) -> Bool { @readings.any(reading => reading.measured is not none) }

// Returns the zero year if its own measurement says that the ground had moved by then.
pub fn Study.contradicted_zero_year(self) -> Year? {
  row = try @readings.first_where(reading => reading.year == @zero_year)
  if row.measured is some(sinking) and sinking != 0 { row.year } else { none }
}

// Adds a blank row for the year, and returns its position.
pub fn Study.add_year(edit self, year: Year) -> Size {
  claim fails == (old @readings).any(reading => reading.year == year)
  claim if fails { identical(self, old self) }
  claim @layers == old @layers and @scenarios == old @scenarios and @zero_year == old @zero_year
  claim if succeeds {
    result < @readings.size
      and @readings[result].year == year
      and @readings[result].measured is none
      and @readings[result].depths.all(cells => cells.all(depth => depth is none))
      and without(@readings, result) == old @readings
  }

  at = @readings.find_where(reading => reading.year >= year) else @readings.size
  if at < @readings.size and @readings[at].year == year { fail YearTaken { year } }
  blank: List<Depth?> = List.filled(@wells.size, none)
  @readings.insert(at, Reading { year, depths: List.filled(@scenarios.size, blank) })
  at
}

pub fn Study.can_remove_year(self, row: Size) -> Bool {
  @readings[row].year != @zero_year or not @has_measurement()
}

pub fn Study.remove_year(edit self, row: Size) {
  proved require @can_remove_year(row)
  claim @layers == old @layers and @scenarios == old @scenarios
  claim @readings == without(old @readings, row)
  claim @zero_year
    == if (old @readings)[row].year == old @zero_year { none } else { old @zero_year }

  if @readings[row].year == @zero_year { @zero_year = none }
  _ = @readings.remove(row)
}

// Gives a row another year, and returns its new position.
pub fn Study.change_year(edit self, row: Size, year: Year) -> Size {
  claim fails == without(old @readings, row).any(reading => reading.year == year)
  claim if fails { identical(self, old self) }
  claim @layers == old @layers and @scenarios == old @scenarios

  // The row takes its cells along, and the other rows stay as they were.
  claim if succeeds {
    result < @readings.size
      and @readings[result] == Reading { ..(old @readings)[row], year }
      and without(@readings, result) == without(old @readings, row)
  }

  // The zero year goes along with its own row, and with no other.
  claim if succeeds and (old @readings)[row].year == old @zero_year {
    @zero_year == year
  } else {
    @zero_year == old @zero_year
  }

  if @readings[row].year == year { return row }

  moved = Reading { ..@readings[row], year }
  at = @add_year(year)
  @readings[at] = moved
  left = @readings.remove(if at <= row { row + 1 } else { row })
  if left.year == @zero_year { @zero_year = year }
  if at <= row { at } else { at - 1 }
}

pub fn Study.set_measured(edit self, row: Size, measured: Sinking?) {
  claim @zero_year
    == if old @zero_year is none and measured is not none {
      @readings[0].year
    } else {
      old @zero_year
    }

  @readings[row].measured = measured
  if @zero_year is none and measured is not none { @zero_year = @readings[0].year }
}

pub fn Study.choose_zero_year(edit self, row: Size) {
  claim @zero_year == @readings[row].year
  claim @layers == old @layers and @scenarios == old @scenarios and @readings == old @readings

  @zero_year = @readings[row].year
}

pub fn Study.set_depth(edit self, row: Size, scenario: Size, well: Size, depth: Depth?) {
  // The level goes in this well of this scenario, and no other cell changes.
  spec before = (old @readings)[row].depths
  claim @readings.size == (old @readings).size
    and without(@readings, row) == without(old @readings, row)
  claim @readings[row] == Reading { ..(old @readings)[row], depths: @readings[row].depths }
  claim without(@readings[row].depths, scenario) == without(before, scenario)
  claim without(@readings[row].depths[scenario], well) == without(before[scenario], well)
  claim @readings[row].depths[scenario][well] == depth

  @readings[row].depths[scenario][well] = depth
}

// Adds a scenario at the end, with the same levels as `original` in every well.
pub fn Study.copy_scenario(edit self, original: Size, take name: Name) {
  claim fails == (old @scenarios).has(name)
  claim if fails { identical(self, old self) }
  claim differs_in_scenarios_alone(self, old self)
  claim if succeeds {
    @scenarios == old @scenarios + [name] and every row, before in old @readings {
      @readings[row].depths == before.depths + [before.depths[original]]
    }
  }

  if @scenarios.has(name) { fail NameTaken.scenario }
  @scenarios.push(name)
  for edit reading in @readings { reading.depths.push(reading.depths[original]) }
}

pub fn Study.rename_scenario(edit self, scenario: Size, take name: Name) {
  claim fails == without(old @scenarios, scenario).has(name)
  claim if fails { identical(self, old self) } else { @scenarios[scenario] == name }
  claim @layers == old @layers and @readings == old @readings
  claim without(@scenarios, scenario) == without(old @scenarios, scenario)

  if @scenarios[scenario] == name { return }
  if @scenarios.has(name) { fail NameTaken.scenario }
  @scenarios[scenario] = name
}

pub fn Study.remove_scenario(edit self, scenario: Size) {
  require @scenarios.size > 1
  claim differs_in_scenarios_alone(self, old self)

  // Every other scenario keeps its own levels.
  claim @scenarios == without(old @scenarios, scenario)
  claim every row, before in old @readings {
    @readings[row].depths == without(before.depths, scenario)
  }

  _ = @scenarios.remove(scenario)
  for edit reading in @readings { _ = reading.depths.remove(scenario) }
}

spec fn without<T: Exact>(items: [T], at: Int) -> [T] {
  if 0 <= at < items.size { items[..at] + items[at + 1..] } else { items }
}

spec fn differs_in_scenarios_alone(study: Study, other: Study) -> Bool {
  study.layers == other.layers
    and study.wells == other.wells
    and has_same_measurements(study, other)
}

spec fn has_same_measurements(study: Study, other: Study) -> Bool {
  study.zero_year == other.zero_year
    and study.readings.size == other.readings.size
    and every row, reading in study.readings {
      reading.year == other.readings[row].year and reading.measured == other.readings[row].measured
    }
}
