// The two tables that a student fills in: the layers, and the water levels of each scenario.
part levels

import json { Json }
import ./layer { Layer, Meters, Name }

pub type Year = Int where 0 <= it <= 9999

// How far below the ground the water stands. It's negative in a well that overflows.
pub type Depth = Meters where -1000 <= it <= 1000

// How far the ground has sunk since the first year, in millimeters.
pub type Sinking = Int where -1_000_000 <= it <= 1_000_000

// A row of the second table. `depths` has a cell for each scenario.
pub data Reading { year: Year, measured: Sinking? = none, depths: List<Depth?> }

pub type Study {
  // From the surface down.
  pub layers: List<Layer> = [],
  pub readonly scenarios: List<Name> = ["Scenario 1"],
  pub readonly readings: List<Reading> = [],
}
  claim @scenarios.size > 0
  claim every reading in @readings { reading.depths.size == @scenarios.size }

  // The years are in order, and none is there twice.
  claim every at in 1..@readings.size { @readings[at - 1].year < @readings[at].year }

  // The saved account tells scenarios apart by their names.
  // allow(slow-guard): a study has few scenarios, and each one's forecast costs far more than this.
  claim every at, name in @scenarios { not @scenarios[..at].has(name) }

pub Study is Json { is_saved = true }

pub data YearTaken { year: Year }
pub data NameTaken {}

pub fn Study.new() -> Study { Study {} }

// Adds a blank row for the year, and returns its position.
pub fn Study.add_year(edit self, year: Year) -> Size {
  claim fails == (old @readings).any(reading => reading.year == year)
  claim if fails { identical(self, old self) }
  claim @layers == old @layers and @scenarios == old @scenarios
  claim if succeeds {
    result < @readings.size
      and @readings[result].year == year
      and @readings[result].measured is none
      and @readings[result].depths.all(depth => depth is none)
      and without(@readings, result) == old @readings
  }

  at = @readings.find_where(reading => reading.year >= year) else @readings.size
  if at < @readings.size and @readings[at].year == year { fail YearTaken { year } }
  @readings.insert(at, Reading { year, depths: List.filled(@scenarios.size, none) })
  at
}

pub fn Study.remove_year(edit self, row: Size) {
  claim @layers == old @layers and @scenarios == old @scenarios
  claim @readings == without(old @readings, row)

  _ = @readings.remove(row)
}

// Gives a row another year, and returns its new position.
pub fn Study.change_year(edit self, row: Size, year: Year) -> Size {
  claim fails == without(old @readings, row).any(reading => reading.year == year)
  claim if fails { identical(self, old self) }
  claim @layers == old @layers and @scenarios == old @scenarios

  // The row takes its cells along, and the other rows stay as they were.
  claim if succeeds {
    result < @readings.size
      and @readings[result] == Reading { ..(old @readings)[row], year }
      and without(@readings, result) == without(old @readings, row)
  }

  if @readings[row].year == year { return row }

  moved = Reading { ..@readings[row], year }
  at = @add_year(year)
  @readings[at] = moved
  @remove_year(if at <= row { row + 1 } else { row })
  if at <= row { at } else { at - 1 }
}

pub fn Study.set_measured(edit self, row: Size, measured: Sinking?) {
  @readings[row].measured = measured
}

pub fn Study.set_depth(edit self, row: Size, scenario: Size, depth: Depth?) {
  @readings[row].depths[scenario] = depth
}

// Adds a scenario at the end, with the same levels as `original`.
pub fn Study.copy_scenario(edit self, original: Size, take name: Name) {
  claim fails == (old @scenarios).has(name)
  claim if fails { identical(self, old self) }
  claim differs_in_scenarios_alone(self, old self)
  claim if succeeds {
    @scenarios == old @scenarios + [name] and every row, before in old @readings {
      @readings[row].depths == before.depths + [before.depths[original]]
    }
  }

  if @scenarios.has(name) { fail NameTaken {} }
  @scenarios.push(name)
  for edit reading in @readings { reading.depths.push(reading.depths[original]) }
}

pub fn Study.rename_scenario(edit self, scenario: Size, take name: Name) {
  claim fails == without(old @scenarios, scenario).has(name)
  claim if fails { identical(self, old self) } else { @scenarios[scenario] == name }
  claim @layers == old @layers and @readings == old @readings
  claim without(@scenarios, scenario) == without(old @scenarios, scenario)

  if @scenarios[scenario] == name { return }
  if @scenarios.has(name) { fail NameTaken {} }
  @scenarios[scenario] = name
}

pub fn Study.remove_scenario(edit self, scenario: Size) {
  require @scenarios.size > 1
  claim differs_in_scenarios_alone(self, old self)

  // Every other scenario keeps its own levels.
  claim @scenarios == without(old @scenarios, scenario)
  claim every row, before in old @readings {
    @readings[row].depths == without(before.depths, scenario)
  }

  _ = @scenarios.remove(scenario)
  for edit reading in @readings { _ = reading.depths.remove(scenario) }
}

spec fn without<T: Exact>(items: [T], at: Int) -> [T] {
  if 0 <= at < items.size { items[..at] + items[at + 1..] } else { items }
}

spec fn differs_in_scenarios_alone(study: Study, other: Study) -> Bool {
  study.layers == other.layers
    and study.readings.size == other.readings.size
    and every row, reading in study.readings {
      reading.year == other.readings[row].year and reading.measured == other.readings[row].measured
    }
}
