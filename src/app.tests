import ./drawn { DrawnStudy }
import ./study { Depth }

// Drawn studies lie within these years, so an edit can land before, among or after their rows.
type NearYear = Int where 1995 <= it <= 2022

type YearEdit =
  | add(NearYear, Depth)
  | retype(row: u8, year: NearYear)
  | delete(row: u8)
  | choose(row: u8)

type YearEdits = List<YearEdit> where it.size <= 6

fn App.expect_fits_count_from(self, start: Int) {
  for found in @book.forecasts.value {
    sunk = found.account.entries.map(entry => entry.surface.total)
    misses = @study().readings.filter_map(reading => {
      sunk[reading.year - found.first_year] - sunk[start - found.first_year] - try reading.measured
    })

    fit = found.fit else panic("the study has a measurement")
    expect fit.misses == misses.sum() and fit.squares == misses.sum(miss => i128(miss) * miss)
  }
}

test "however the years are edited, measurements count from the row that was chosen, or began them" (
  sample: DrawnStudy,
  edits: YearEdits,
) {
  set_time_limit(120s)
  var app = App.new(sample.study())
  expect app.set(:measured(app.study().readings.size - 1), "100")

  var start = Int(app.study().readings[(sample.zero_row else 0) % sample.rows.size].year)
  for change in edits {
    years = app.study().readings.map(reading => Int(reading.year))
    match change {
      :add(year, depth) => if app.set(:new_year, "{year}") {
        expect app.set(:depth(app.water_cursor.row, 0, 0), depth.text())
      }
      :retype(row, year) => {
        at = Size(row % years.size)
        if app.set(:year(at), "{year}") and years[at] == start { start = year }
      }
      :delete(row) => {
        app.water_cursor.row = row % years.size
        app.remove_year()
      }
      :choose(row) => {
        app.water_cursor.row = row % years.size
        app.choose_zero_year()
        start = years[row % years.size]
      }
    }

    if app.study().readings.all(reading => reading.measured is none) { return }
    expect app.study().readings.any(reading => reading.year == start)
    app.expect_fits_count_from(start)
  }
}

test "choosing a zero year changes nothing that was typed, and no result but the fits" (
  sample: DrawnStudy,
  row: u8,
) {
  set_time_limit(120s)
  before = App.new(sample.study())
  var app = copy before
  app.water_cursor.row = row % app.study().readings.size
  app.choose_zero_year()

  expect app.study().readings == before.study().readings
  for scenario, was in before.book.forecasts.value {
    expect Forecast { ..app.book.forecasts[scenario], fit: was.fit } == was
  }
}

type OtherEdit =
  | add_layer(Soil)
  | move_layer(is_up: Bool)
  | remove_layer
  | switch_soil
  | thicken
  | copy_well
  | move_well(is_earlier: Bool)
  | remove_well
  | copy_scenario
  | remove_scenario

data Step { change: OtherEdit, row: u8, well: u8, scenario: u8 }
type Steps = List<Step> where it.size <= 8

// Returns the name of each sand's well, by the sand's name. A new sand is left out.
fn wells_of_sands(study: Study) -> Map<Text, Text> {
  sands = study.layers.filter(layer => layer.soil is :sand and layer.name.starts_with("L"))
  Map.of(sands, sand => (Text(sand.name), Text(study.wells[sand.well])))
}

// Returns what was typed, by the names of the scenario and the well.
fn levels_by_name(study: Study) -> Map<(Text, Text), List<Depth?>> {
  var levels = Map<(Text, Text), List<Depth?>>()
  for scenario, scenario_name in study.scenarios {
    for well, well_name in study.wells {
      levels[(scenario_name, well_name)] = study.readings.map(row => row.depths[scenario][well])
    }
  }

  levels
}

fn App.take_step(edit self, step: Step, new_name: Str) {
  rows = @study().layers.size
  @layer_cursor.row = step.row % max(rows, 1)
  @well = step.well % @study().wells.size
  @scenario = step.scenario % @study().scenarios.size
  match step.change {
    :add_layer(soil) => @add_layer(soil)
    :move_layer(is_up) => if rows > 0 {
      @move_layer(if is_up { -1 } else { 1 })
    }
    :remove_layer => if rows > 0 { @remove_layer() }
    :switch_soil => if rows > 0 { @switch_soil() }
    :thicken => if rows > 0 { expect @set(:layer(@layer_cursor.row, :thickness), "12") }
    :copy_well => expect @set(:new_well(@well), new_name)
    :move_well(is_earlier) => @move_well(if is_earlier { -1 } else { 1 })
    :remove_well => @remove_well()
    :copy_scenario => expect @set(:new_scenario(@scenario), new_name)
    :remove_scenario => @remove_scenario()
  }
}

test "sands and levels keep their wells through edits, and copying or removing one moves no ground" (
  sample: DrawnStudy,
  steps: Steps,
) {
  set_time_limit(120s)
  var app = App.new(sample.study())
  for index, step in steps {
    before = copy app
    app.take_step(step, "New {index}")

    (sands, levels) = (wells_of_sands(before.study()), levels_by_name(before.study()))
    expect wells_of_sands(app.study())
      .all((sand, well) => not sands.has(sand) or sands[sand] == well)
    expect levels_by_name(app.study())
      .all((names, cells) => not levels.has(names) or levels[names] == cells)
    if step.change is :copy_well | :remove_well {
      for scenario, was in before.book.forecasts.value {
        found = app.book.forecasts[scenario]
        expect found.account.entries == was.account.entries and found.outlook == was.outlook
      }
    }
  }
}

// Returns each layer's total and permanent squeeze, before they're rounded to millimeters.
fn squeezes(found: Forecast) -> List<(F64, Int)> {
  found.account.strata.map(stratum => (stratum.unrounded_total(), stratum.permanent()))
}

test "moving a well only affects a bed at the surface, and moving it back restores the study" (
  sample: DrawnStudy,
) {
  set_time_limit(120s)
  before = App.new(sample.study())
  study = before.study()
  for (from, to) in [(0, 1), (1, 0), (1, 2), (2, 1)] {
    var app = App { ..before, well: from }
    app.move_well(to - from)
    expect app.well == to and app.study().wells[to] == study.wells[from]
    expect app.study().zero_year == study.zero_year
    expect app.study().readings.map(row => (row.year, row.measured))
      == study.readings.map(row => (row.year, row.measured))

    bed_end = study.layers.find_where(layer => layer.soil is :sand) else study.layers.size
    unaffected = if from == 0 or to == 0 { bed_end } else { 0 }
    for scenario, was in before.book.forecasts.value {
      found = app.book.forecasts[scenario]
      expect squeezes(found)[unaffected..] == squeezes(was)[unaffected..]
      if unaffected == 0 {
        expect found.account.entries == was.account.entries
        expect found.outlook == was.outlook and found.fit == was.fit
      }
    }

    app.move_well(from - to)
    expect app.well == from and app.study() == study
  }
}
