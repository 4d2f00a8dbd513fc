import ./keys { tab }
import ./screen { Screen }

test "the example's measurements favor the scenario that keeps pumping" {
  var screen = Screen.new(jakarta())
  screen.press(tab + tab)
  best = screen.text.lines().filter(line => line.contains("best fit"))
  expect best.size == 1 and best[0].contains("Keep pumping")
  expect screen.state.forecast()?.fit is some(fit) and fit.typical_miss() < 50
  expect not screen.shows("too much to trust")
}

test "the example's water table hardly moves, and in one scenario only the deepest well recovers" {
  screen = Screen.new(jakarta())
  expect screen.well_column() == ["1–1", "1", "1–2", "2", "2–3", "3"]

  forecasts = screen.state.book.forecasts
  expect forecasts[0].depths.map(own => own[own.size - 1] - own[0]) == [4, 47, 67]
  expect forecasts[2].depths.map(own => own.last() != own.max()) == [false, false, true]
}
