import csv
import json
import ./drawn { DrawnStudy, OrdinaryLayer }
import ./example
import ./keys { delete, down, end, enter, escape, left, right, shift_tab, tab, up }
import ./layer { Layer, Name }
import ./older
import ./report
import ./screen { Screen }
import ./store
import ./studies { Well, deep, quick_clay, sandwich, shallow, under_wells }
import ./study { Depth, Sinking, Study }

test "a squeeze that no soil could take gets a warning" {
  var screen = Screen.new(older.example())
  screen.press(right.repeat(3) + "0.5{enter}")
  expect screen.shows("Marine clay changes by over a quarter of its thickness")
  expect screen.shows("Soft clay is 2 to 5")
}

test "a scenario that can't be trusted gets a warning while another is chosen" {
  var screen = Screen.new(Study.new())
  screen.press(
    "c{tab}a2000{enter}"
      + right.repeat(2)
      + "0{enter}a2050{enter}20{enter}nDeep{enter}150{enter}[{tab}"
  )
  expect screen.shows("[ Scenario 1 ]") and screen.shows("Deep – –")
  expect screen.shows("In Deep, a layer changes by over a quarter: too much to trust.")
}

test "scenarios whose names differ at the end can be told apart" {
  var screen = Screen.new(older.example())
  screen.press("{tab}nStop pumping in 2030{enter}nStop pumping in 2040{enter}{tab}")
  expect screen.shows("4. Stop pumping…") and screen.shows("5. Stop pumping…")
  expect screen.shows("[ 5. Stop pumping in 2040 ]")
}

test "the example's measurements favor the scenario that keeps pumping" {
  var screen = Screen.new(example.jakarta())
  screen.press(tab + tab)
  best = screen.text.lines().filter(line => line.contains("best fit"))
  expect best.size == 1 and best[0].contains("Keep pumping")
  expect screen.state.forecast()?.fit is some(fit) and fit.typical_miss() < 50
  expect not screen.shows("too much to trust")
}

test "the example's water table hardly moves, and in one scenario only the deepest well recovers" {
  screen = Screen.new(example.jakarta())
  expect screen.well_column() == ["1–1", "1", "1–2", "2", "2–3", "3"]

  forecasts = screen.state.book.forecasts
  expect forecasts[0].depths.map(own => own[own.size - 1] - own[0]) == [4, 47, 67]
  expect forecasts[2].depths.map(own => own.last() != own.max()) == [false, false, true]
}

test "every page's keys fit in 80 columns" {
  var screen = Screen.new(older.example())
  screen.press(tab.repeat(each(0..4)))
  expect screen.shows("? keys q quit")
}

// Each is a whole action, so that a short random list of them gets somewhere.
const actions: List<Text> = [
  tab,
  shift_tab,
  up,
  down,
  right,
  left,
  end,
  delete,
  escape,
  enter,
  "[",
  "]",
  "c",
  "s",
  "d",
  "<",
  ">",
  "u",
  "U",
  "v",
  "x",
  "z",
  "e",
  "7{enter}",
  "-40{enter}",
  "0.1{enter}",
  "1000{enter}",
  "a1999{enter}",
  "a2009{enter}",
  "nB{enter}",
  "nC{enter}",
  "w",
  "X",
  "ND{enter}",
  "NE{enter}",
  "R2{enter}",
  "2{enter}",
]

test "whatever is pressed, on any size of screen, the study can be saved and all undone" (
  choices: List<u8>,
  size: (u8, u8),
) {
  set_time_limit(120s)
  var screen = Screen.after_fall_and_return()
  screen.session.resize((size.0 % 100, size.1 % 30))
  for choice in choices { screen.press(actions[choice % actions.size]) }

  expect json.decode_saved<Study>(store.to_json(screen.state.study())) == screen.state.study()
  while screen.state.book.undo() {}
  expect screen.state.study() == Study.new()
}

test "a narrow screen keeps the pages and the scenario in its top line" {
  var screen = Screen.new(older.example())
  screen.session.resize((60, 16))
  screen.press("")
  expect screen.shows("Layers Water Compare Account [ Keep pumping ]")
}

test "on any page, every scenario that can't be trusted is warned of, and no other" {
  // This clay loses a quarter of its thickness when the water falls by 127 m.
  var study = studies.borehole([Layer.typical(:clay)])
  study.rename_scenario(0, drawn.names[0])
  for name in drawn.names[1..] { study.copy_scenario(0, name) }
  drops: [Depth; 3] = [each(125, 130), each(125, 130), each(125, 130)]
  (first, last) = (study.add_year(2000), study.add_year(2010))
  for scenario, drop in drops {
    study.set_depth(first, scenario, 0, 0)
    study.set_depth(last, scenario, 0, drop)
  }

  var screen = Screen.new(study)
  screen.press(tab.repeat(each(0..4)))
  for chosen in 0..drops.size {
    warnings = screen.text.lines().filter(line => line.contains("too much to trust"))
    for scenario, name in drawn.names {
      mention: Str = if scenario == chosen { "Clay changes" } else { name }
      expect warnings.any(line => line.contains(mention)) == (drops[scenario] > 127)
    }

    screen.press("]")
  }
}

test "any study's account.csv warns of just the scenarios that the screen does" (
  sample: DrawnStudy,
) {
  set_time_limit(120s)
  var screen = Screen.roomy(sample.study())
  rows = csv.rows(report.to_csv(screen.state.book), ',')
  column = rows[0].find("Warning") else panic("there's no column for warnings")
  for name in drawn.names {
    is_warned = screen.shows("a quarter of its thickness: too much to trust")
    for cells in rows.filter(cells => cells[0] == name) {
      expect cells[column] == if is_warned { "too much to trust" } else { "" }
    }

    screen.press("]")
  }
}

type Word = a | stop | pumping | groundwater_extraction
type Words = List<Word> where 1 <= it.size <= 5

// Returns two layers and two scenarios that differ in nothing but the ends of their names.
fn twins(words: Words, layer_ends: [Str]) -> Study {
  start = words.map(word => word.name).join(" ")
  var study = studies.borehole(layer_ends.map(last => Layer {
    ..Layer.typical(:sand),
    name: Name(start + last),
  }))

  study.rename_scenario(0, Name("{start} A"))
  study.copy_scenario(0, Name("{start} B"))
  _ = study.add_year(2000)
  study
}

// Returns the lines inside the panel whose title has this text, for its headings and two rows.
fn Screen.table_lines(self, title: Str) -> List<Text> {
  lines = @text.lines()
  top = lines.find_where(line => line.contains(title)) else panic("no panel is called {title}")
  lines[top + 1..top + 5].map(line => Text(line.split_text("│").get(1) else ""))
}

// Whether the last two columns have the same heading. `before` has the other headings' words.
fn have_one_heading(lines: [Text], before: [Size; 2]) -> Bool {
  [0, 1].all(line => {
    words = lines[line].words().list()[before[line]..]
    words[..words.size / 2] == words[words.size / 2..]
  })
}

test "no two scenarios are shown under one name" (words: Words) {
  var screen = Screen.new(twins(words, []))
  screen.press(tab)
  expect not have_one_heading(screen.table_lines("Depth to water")[1..], [2, 1])

  top_line = Text(screen.text.lines()[0])
  screen.press("]{tab}")
  rows = screen.table_lines("No measurements")
  expect screen.text.lines()[0] != top_line and rows[2] != rows[3]
}

test "no two layers' results are shown under one name, even if they have the same" (words: Words) {
  var study = twins(words, [" A", each(" A", " B")])
  var screen = Screen.new(study)
  rows = screen.table_lines("Sinking by")
  screen.press(tab.repeat(3))
  expect rows[2] != rows[3] and not have_one_heading(screen.table_lines("Sinking in"), [4, 5])

  study.set_depth(0, 0, 0, 0)
  study.set_depth(study.add_year(2001), 0, 0, 10)
  warnings = [0, 1].map(soft => {
    var strained = copy study
    strained.set_layer(soft, Layer { ..study.layers[soft], stiffness: 0.1 })
    Screen.new(strained).text.lines().filter(line => line.contains("quarter")).join("")
  })

  expect warnings[0] != warnings[1]
}

test "at 80 columns, the tables that can't scroll sideways have all of theirs" (
  ordinary: OrdinaryLayer,
  words: Words,
  depth: i8,
  measured: i16,
) {
  var study = twins(words, [""])
  study.set_layer(0, Layer { ..ordinary.layer(), name: study.layers[0].name, well: 0 })
  row = study.add_year(2100)
  study.set_measured(row, Sinking(measured))
  study.set_depth(0, 0, 0, 0)
  study.set_depth(row, 0, 0, Depth(Int(depth)))

  var screen = Screen.new(study)
  expect screen.table_lines("Sinking by")[0].contains("90% in  █ permanent")
  expect screen.shows("Layer Soil Thickness Stiffness Drainage Rebound Preload Well")
  screen.press(tab + tab)
  expect screen.table_lines("Fit to")[0].contains("Rebounded  To come")
}

test "the warning judges a clay by its whole change, even if its wells go opposite ways" {
  // Each meter moves a face of this clay by a thousandth, so 400 m is well over a quarter.
  layers = [sandwich[0], Layer { ..quick_clay, rebound: 100 }, sandwich[2]]
  rising = Well { ..shallow, levels: [(2000, 0), (2010, -400)] }
  falling = Well { ..deep, levels: [(2000, 0), (2010, 400), (2050, none)] }
  opposite = Screen.new(under_wells(layers, [rising, falling]))
  expect opposite.totals() == [-4000, 0, 4000] and not opposite.shows("too much to trust")

  alike = Screen.new(under_wells(layers, [Well { ..falling, name: "Shallow" }, falling]))
  expect alike.shows("Clay changes by over a quarter of its thickness")
}
