// What every page shares: the top and bottom lines, the warnings and undo.
import csv
import json
import ./drawn { DrawnStudy }
import ./keys { delete, down, end, enter, escape, left, right, shift_tab, tab, up }
import ./layer { Layer }
import ./older
import ./report
import ./screen { Screen }
import ./store
import ./studies { Well, deep, quick_clay, sandwich, shallow, under_wells }
import ./study { Depth, Study }

test "a narrow screen keeps the pages and the scenario in its top line" {
  var screen = Screen.new(older.example())
  screen.session.resize((60, 16))
  screen.press("")
  expect screen.shows("Layers Water Compare Account [ Keep pumping ]")
}

test "every page's keys fit in 80 columns" {
  var screen = Screen.new(older.example())
  screen.press(tab.repeat(each(0..4)))
  expect screen.shows("? keys q quit")
}

test "a squeeze that no soil could take gets a warning" {
  var screen = Screen.new(older.example())
  screen.press(right.repeat(3) + "0.5{enter}")
  expect screen.shows("Marine clay changes by over a quarter of its thickness")
  expect screen.shows("Soft clay is 2 to 5")
}

test "\"too much to trust\" judges a clay by its whole change, even if its wells go opposite ways" {
  // Each meter moves a face of this clay by a thousandth, so 400 m is well over a quarter.
  layers = [sandwich[0], Layer { ..quick_clay, rebound: 100 }, sandwich[2]]
  rising = Well { ..shallow, levels: [(2000, 0), (2010, -400)] }
  falling = Well { ..deep, levels: [(2000, 0), (2010, 400), (2050, none)] }
  opposite = Screen.new(under_wells(layers, [rising, falling]))
  expect opposite.totals() == [-4000, 0, 4000] and not opposite.shows("too much to trust")

  alike = Screen.new(under_wells(layers, [Well { ..falling, name: "Shallow" }, falling]))
  expect alike.shows("Clay changes by over a quarter of its thickness")
}

test "a scenario that can't be trusted gets a warning while another is chosen" {
  var screen = Screen.new(Study.new())
  screen.press(
    "c{tab}a2000{enter}"
      + right.repeat(2)
      + "0{enter}a2050{enter}20{enter}nDeep{enter}150{enter}[{tab}"
  )
  expect screen.shows("[ Scenario 1 ]") and screen.shows("Deep – –")
  expect screen.shows("In Deep, a layer changes by over a quarter: too much to trust.")
}

test "on any page, every scenario that can't be trusted is warned of, and no other" {
  // This clay loses a quarter of its thickness when the water falls by 127 m.
  var study = studies.borehole([Layer.typical(:clay)])
  study.rename_scenario(0, drawn.names[0])
  for name in drawn.names[1..] { study.copy_scenario(0, name) }
  drops: [Depth; 3] = [each(125, 130), each(125, 130), each(125, 130)]
  (first, last) = (study.add_year(2000), study.add_year(2010))
  for scenario, drop in drops {
    study.set_depth(first, scenario, 0, 0)
    study.set_depth(last, scenario, 0, drop)
  }

  var screen = Screen.new(study)
  screen.press(tab.repeat(each(0..4)))
  for chosen in 0..drops.size {
    warnings = screen.text.lines().filter(line => line.contains("too much to trust"))
    for scenario, name in drawn.names {
      mention: Str = if scenario == chosen { "Clay changes" } else { name }
      expect warnings.any(line => line.contains(mention)) == (drops[scenario] > 127)
    }

    screen.press("]")
  }
}

test "any study's account.csv warns of just the scenarios that the screen does" (
  sample: DrawnStudy,
) {
  set_time_limit(120s)
  var screen = Screen.roomy(sample.study())
  rows = csv.rows(report.to_csv(screen.state.book), ',')
  column = rows[0].find("Warning") else panic("there's no column for warnings")
  for name in drawn.names {
    is_warned = screen.shows("a quarter of its thickness: too much to trust")
    for cells in rows.filter(cells => cells[0] == name) {
      expect cells[column] == if is_warned { "too much to trust" } else { "" }
    }

    screen.press("]")
  }
}

// Each is a whole action, so that a short random list of them gets somewhere.
const actions: List<Text> = [
  tab,
  shift_tab,
  up,
  down,
  right,
  left,
  end,
  delete,
  escape,
  enter,
  "[",
  "]",
  "c",
  "s",
  "d",
  "<",
  ">",
  "u",
  "U",
  "v",
  "x",
  "z",
  "e",
  "7{enter}",
  "-40{enter}",
  "0.1{enter}",
  "1000{enter}",
  "a1999{enter}",
  "a2009{enter}",
  "nB{enter}",
  "nC{enter}",
  "w",
  "X",
  "ND{enter}",
  "NE{enter}",
  "R2{enter}",
  "2{enter}",
]

test "whatever is pressed, on any size of screen, the study can be saved and all undone" (
  choices: List<u8>,
  size: (u8, u8),
) {
  set_time_limit(120s)
  var screen = Screen.after_fall_and_return()
  screen.session.resize((size.0 % 100, size.1 % 30))
  for choice in choices { screen.press(actions[choice % actions.size]) }

  expect json.decode_saved<Study>(store.to_json(screen.state.study())) == screen.state.study()
  while screen.state.book.undo() {}
  expect screen.state.study() == Study.new()
}

test "a new study has nothing to export or redo" {
  var screen = Screen.new(Study.new())
  screen.press("e")
  expect screen.shows("There's no account until the Water page has a year.")
  screen.press("U")
  expect screen.shows("There's nothing to redo.")
}
