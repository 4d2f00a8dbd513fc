import csv
import ./keys { end, enter, right, tab }
import ./report
import ./screen { Screen, whole_numbers }

test "the example's measurements favor the scenario that keeps pumping" {
  var screen = Screen.new(jakarta())
  screen.press(tab + tab)
  best = screen.text.lines().filter(line => line.contains("best fit"))
  expect best.size == 1 and best[0].contains("Keep pumping")
  expect screen.state.forecast()?.fit is some(fit) and fit.typical_miss() < 50
  expect not screen.shows("too much to trust")
}

test "the example's water table hardly moves, and in one scenario only the deepest well recovers" {
  screen = Screen.new(jakarta())
  expect screen.well_column() == ["1–1", "1", "1–2", "2", "2–3", "3"]

  forecasts = screen.state.book.forecasts
  expect forecasts[0].depths.map(own => own[own.size - 1] - own[0]) == [4, 47, 67]
  expect forecasts[2].depths.map(own => own.last() != own.max()) == [false, false, true]
}

test "README.md's first study has the figures that it gives" {
  var screen = Screen.new(jakarta())
  expect screen.shows("Deep clay 3436") and screen.shows("Surface 3951")
  screen.press("{tab}ww{end}{right}{right}")
  expect screen.shows("Well 3: Deep") and screen.shows("2070 – 70")

  screen.press("53{enter}{tab}")
  expect screen.shows("Keep pumping 21.7 -2.9 best fit 3562 0 775")
  expect screen.shows("Hold at 2000 425.1 -296.9 1815 0 256")
  expect screen.shows("Refill deep 77.2 -40.3 2504 0 127")

  rows = csv.rows(report.to_csv(screen.state.book), ',')
  column = rows[0].find("Surface total (mm)") else panic("there's no column for the total")
  [row] = rows.filter(cells => cells[..2] == ["Keep pumping", "2070"]) else panic("it has one row")
  expect whole_numbers(row[column..][..7]) == [3562, 71, 6, 297, 61, 3068, 59]
}

test "a later level redraws the blank ones before it, and changes the fit as README.md says" {
  var screen = Screen.new(jakarta())
  screen.press("{tab}ww{end}{right}{right}{right}3{enter}{tab}")
  expect screen.shows("Hold at 2000 461.5")
}
