import ./drawn { DrawnStudy }
import ./example
import ./keys { down, enter, left, shift_tab, tab, up }
import ./layer { Layer }
import ./screen { Screen, whole_numbers }
import ./studies
import ./study { Depth, Sinking, Year }

test "scenarios are judged by the measured years alone" {
  var screen = Screen.after_fall_and_return()
  screen.press(tab)
  expect screen.shows("No measurements to fit") and not screen.shows("best fit")
  expect screen.shows("Scenario 1 – – 20 0 0") and screen.shows("Back – – 0 10 0")

  screen.press("{shift_tab}{left}{left}3{enter}{tab}")
  expect screen.shows("Fit to 1 measured year")
  expect screen.shows("Scenario 1 17.0 17.0 20") and screen.shows("Back 3.0 -3.0 best fit 0")
}

test "misses that cancel out don't make the best fit" {
  var study = studies.borehole([Layer.typical(:sand)])
  study.copy_scenario(0, "Close")
  rows: List<(Year, Sinking?, Depth, Depth)> = [(0, none, 0, 0), (1, 10, 20, 13), (2, 10, 0, 13)]
  for (year, measured, swinging, close) in rows {
    row = study.add_year(year)
    study.set_measured(row, measured)
    study.set_depth(row, 0, 0, swinging)
    study.set_depth(row, 1, 0, close)
  }

  var screen = Screen.new(study)
  screen.press(tab + tab)
  expect screen.shows("Scenario 1 10.0 0.0 0") and screen.shows("Close 3.0 3.0 best fit")
}

test "scenarios that fit equally well are both the best" {
  var screen = Screen.after_fall_and_return()
  screen.press("{left}{left}10{enter}{tab}")
  expect screen.shows("Scenario 1 10.0 10.0 best fit") and screen.shows("Back 10.0 -10.0 best fit")
}

test "any study's Compare page follows from its Account page and the measured years" (
  sample: DrawnStudy,
) {
  set_time_limit(120s)
  study = sample.study()
  var account = Screen.roomy(study), compare = Screen.roomy(study)
  account.press("{tab}{tab}{tab}v")
  compare.press(tab + tab)

  var squares = List<i128>(), is_marked = List<Bool>()
  for scenario, name in drawn.names {
    first = study.readings[0].year
    years = study.readings[study.readings.size - 1].year - first + 1
    sunk = whole_numbers(List.filled_by(years, at => account.row("{first + at}")[1]))
    misses = study.readings.filter_map(reading => {
      sunk[reading.year - first] - sunk[(try study.zero_year) - first] - try reading.measured
    })

    squares.push(misses.sum(miss => i128(miss) * miss))

    cells = compare.row(name)
    is_marked.push(cells.has("best"))
    if misses.is_empty() {
      expect cells[..2] == ["–", "–"]
    } else {
      count = F64(misses.size)
      expect cells[0] == (F64(squares[scenario]) / count).sqrt().to_fixed(1)
      expect cells[1] == (F64(misses.sum()) / count).to_fixed(1)
    }

    last = sunk[years - 1]
    own = forecast.run(sample.alone(scenario), 0) else panic("it has a year")
    expect whole_numbers(cells.last_items(3))
      == [last, (sunk.max() else last) - last, own.outlook.surface.millimeters]
    account.press("]")
  }

  is_measured = study.readings.any(reading => reading.measured is not none)
  expect is_marked == squares.map(sum => is_measured and sum == squares.min())
}

test "Up and Down choose the scenario, and go round at the ends" {
  var screen = Screen.new(example.jakarta())
  screen.press(tab + tab + up)
  expect screen.shows("[ Refill deep ]")
  screen.press(down)
  expect screen.shows("[ Keep pumping ]")
}
