import ./drawn { DrawnStudy }
import ./study { Depth }

// Drawn studies lie within these years, so an edit can land before, among or after their rows.
type NearYear = Int where 1995 <= it <= 2022

type YearEdit =
  | add(NearYear, Depth)
  | retype(row: u8, year: NearYear)
  | delete(row: u8)
  | choose(row: u8)

type YearEdits = List<YearEdit> where it.size <= 6

fn App.expect_fits_count_from(self, start: Int) {
  for found in @book.forecasts.value {
    sunk = found.account.entries.map(entry => entry.surface.total)
    misses = @study().readings.filter_map(reading => {
      sunk[reading.year - found.first_year] - sunk[start - found.first_year] - try reading.measured
    })

    fit = found.fit else panic("the study has a measurement")
    expect fit.misses == misses.sum() and fit.squares == misses.sum(miss => i128(miss) * miss)
  }
}

test "however the years are edited, measurements count from the row that was chosen, or began them" (
  sample: DrawnStudy,
  edits: YearEdits,
) {
  set_time_limit(120s)
  var app = App.new(sample.study())
  expect app.set(:measured(app.study().readings.size - 1), "100")

  var start = Int(app.study().readings[(sample.zero_row else 0) % sample.rows.size].year)
  for change in edits {
    years = app.study().readings.map(reading => Int(reading.year))
    match change {
      :add(year, depth) => if app.set(:new_year, "{year}") {
        expect app.set(:depth(app.water_cursor.row, 0, 0), depth.text())
      }
      :retype(row, year) => {
        at = Size(row % years.size)
        if app.set(:year(at), "{year}") and years[at] == start { start = year }
      }
      :delete(row) => {
        app.water_cursor.row = row % years.size
        app.remove_year()
      }
      :choose(row) => {
        app.water_cursor.row = row % years.size
        app.choose_zero_year()
        start = years[row % years.size]
      }
    }

    if app.study().readings.all(reading => reading.measured is none) { return }
    expect app.study().readings.any(reading => reading.year == start)
    app.expect_fits_count_from(start)
  }
}

test "choosing a zero year changes nothing that was typed, and no result but the fits" (
  sample: DrawnStudy,
  row: u8,
) {
  set_time_limit(120s)
  before = App.new(sample.study())
  var app = copy before
  app.water_cursor.row = row % app.study().readings.size
  app.choose_zero_year()

  expect app.study().readings == before.study().readings
  for scenario, was in before.book.forecasts.value {
    expect Forecast { ..app.book.forecasts[scenario], fit: was.fit } == was
  }
}
