// Choosing the year that the measurements count from, and the warning about its own measurement.
import ./app { Page }
import ./drawn { DrawnStudy }
import ./example
import ./forecast
import ./keys { backspace, down, enter, right, shift_tab, tab, up }
import ./screen { Screen }
import ./studies { quick_clay, quick_sand, with_levels }
import ./study { Depth, Sinking, Study, Year }

test "adding an earlier year doesn't change what a measurement means" {
  var screen = Screen.new(with_levels([quick_sand(0)], [(2010, 10), (2020, 20)]))
  screen.press(tab + down + right + "100{enter}{tab}")
  expect screen.shows("Scenario 1 0.0 0.0 best fit 100")

  screen.press("{shift_tab}a2000{enter}" + right + "0{enter}{tab}")
  expect screen.shows("Scenario 1 0.0 0.0 best fit 200")

  screen.press(shift_tab + down + "d")
  expect screen.shows("The measurements count from 2010. Press z") and screen.shows("2010 – 10")
}

// Returns the Water page of two scenarios that differ in 2010, with 100 mm typed for 2020.
fn two_ways_down() -> Screen {
  var study = with_levels([quick_sand(0)], [(2000, 0), (2010, 10), (2020, 20)])
  study.rename_scenario(0, "A")
  study.copy_scenario(0, "B")
  study.set_depth(1, 1, 0, 15)

  var screen = Screen.new(study)
  screen.press(tab + down + down + right + "100{enter}")
  screen
}

test "z chooses the zero year, which both pages name, and u takes that back" {
  var screen = two_ways_down()
  expect screen.shows("Zero year: 2000")
  screen.press(up + "z")
  expect screen.shows("Zero year: 2010") and screen.shows("2020 100 20 20")

  screen.press(tab)
  expect screen.shows("Fit to 1 measured year (zero year: 2010)")
  expect screen.shows("A 0.0 0.0 best fit 200") and screen.shows("B 50.0 -50.0 200")

  screen.press("u")
  expect screen.shows("(zero year: 2000)")
  expect screen.shows("A 100.0 100.0 best fit") and screen.shows("B 100.0 100.0 best fit")
}

test "z does nothing in a table with no years, and it's listed with the keys" {
  var screen = Screen.new(Study.new())
  screen.press("{tab}z?")
  expect screen.state.study() == Study.new()
  expect screen.shows("z make this row the measurements' zero year")
    and screen.shows("escape close")
}

// Returns the line of the screen that has the only measurement's dot.
fn Screen.dotted_line(self) -> Text {
  [line] = @text.lines().filter(line => line.contains("●") and not line.contains("measured"))
    else panic("there's one dot")
  line
}

test "a measurement is drawn from the chosen scenario's total in the zero year" {
  var screen = two_ways_down()
  screen.press(tab)
  expect screen.dotted_line().contains("100┤")
  screen.press(shift_tab + up + "z{tab}")
  expect screen.dotted_line().contains("200┤")
  screen.press("]")
  expect screen.dotted_line().contains("250┤")
}

test "a measurement may come before the zero year, whose row can go once none is left" {
  var screen =
    Screen.new(with_levels([quick_sand(0)], [(2000, 0), (2005, 5), (2010, 10), (2020, 20)]))
  screen.press(tab + down + down + "z" + right + up + "-48{enter}" + down + down + "96{enter}{tab}")
  expect screen.shows("Fit to 2 measured years") and screen.shows("Scenario 1 3.2 1.0")

  screen.press(shift_tab + backspace + up + up + backspace + down + "d")
  expect screen.shows("Removed 2010") and not screen.shows("Zero year")
  expect screen.state.study().zero_year is none
}

// Returns the year in the warning about the zero year's measurement, if all of that is on one line.
fn Screen.warned_zero_year(self) -> Int? {
  line = try @text.lines().first_where(line => line.contains("should be 0"))
  expect line.contains("z chooses another")
  line.replace("'", " ").words().filter_map(word => word.to_int()).first()
}

test "entering the newest year and its measurement first brings a warning, until z is pressed" {
  var study = studies.borehole([quick_clay])
  study.rename_scenario(0, "A")
  study.copy_scenario(0, "B")

  var screen = Screen.new(study)
  screen.press("{tab}a2050{enter}" + right + "300{enter}a2010{enter}a2000{enter}" + right)
  screen.press("5{down}35{down}35{tab}15{up}15{up}5{enter}")
  if each(false, true) {
    screen = screen.reopened()
    screen.press(tab)
  }

  expect screen.warned_zero_year() == 2050
  screen.press(tab)
  expect screen.warned_zero_year() == 2050
  expect screen.shows("A 300.0 -300.0 best fit") and screen.shows("B 300.0 -300.0 best fit")

  screen.press(shift_tab + "z")
  expect screen.shows("Zero year: 2000") and screen.warned_zero_year() is none
  screen.press(tab)
  expect screen.warned_zero_year() is none
  expect screen.shows("A 0.0 0.0 best fit") and screen.shows("B 200.0 -200.0 100")

  screen.press("u")
  expect screen.warned_zero_year() == 2050
}

test "z on a measured year brings a warning, until its measurement is 0 or blank" {
  var screen = Screen.new(example.jakarta())
  screen.press(tab)
  expect screen.warned_zero_year() is none
  screen.press(down + "z")
  expect screen.warned_zero_year() == 1982
  screen.press(tab)
  expect screen.warned_zero_year() == 1982 and screen.shows("Keep pumping 36.8")

  screen.press(shift_tab + right + each("0{enter}", backspace))
  expect screen.warned_zero_year() is none
  screen.press(tab)
  expect screen.warned_zero_year() is none
}

test "any study's zero year is warned of on Water and Compare alone, and only if that's deserved" (
  sample: DrawnStudy,
) {
  set_time_limit(120s)
  study = sample.study()
  impossible = study.readings
    .filter(row => row.measured is some(sinking) and sinking != 0)
    .map(row => Int(row.year))
    .filter(year => year == study.zero_year)

  var screen = Screen.new(study)
  for page in Page.all {
    expect screen.warned_zero_year()
      == if page is :water | :compare { impossible.first() } else { none }
    screen.press(tab)
  }
}

type Depths = List<Depth> where 1 <= it.size <= 5

test "a scenario that's exactly right in every year never misses without a warning" (
  depths: Depths,
  survey_row: u8,
  zero_row: u8,
) {
  var study = with_levels(
    [quick_sand(0)],
    List.filled_by(depths.size, row => (Year(2000 + row), depths[row])),
  )
  found = forecast.run(study, 0) else panic("it has a year")
  sunk = found.account.entries.map(entry => entry.surface.total)
  for row, total in sunk {
    study.set_measured(row, Sinking(total - sunk[survey_row % sunk.size]))
  }

  study.choose_zero_year(zero_row % sunk.size)
  var screen = Screen.new(study)
  screen.press(tab + tab)
  expect screen.shows("Scenario 1 0.0 0.0") == (screen.warned_zero_year() is none)
}
