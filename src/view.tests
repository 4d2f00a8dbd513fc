import csv
import json
import ./drawn { DrawnStudy, OrdinaryLayer }
import ./example
import ./keys {
  backspace, clear, delete, down, end, enter, escape, left, right, shift_tab, tab, up,
}
import ./layer { Layer, Name }
import ./older
import ./report
import ./screen { Screen, to_well_column }
import ./store
import ./studies { Well, deep, quick_clay, quick_sand, sandwich, shallow, under_wells }
import ./study { Depth, Sinking, Study }

test "a squeeze that no soil could take gets a warning" {
  var screen = Screen.new(older.example())
  screen.press(right.repeat(3) + "0.5{enter}")
  expect screen.shows("Marine clay changes by over a quarter of its thickness")
  expect screen.shows("Soft clay is 2 to 5")
}

test "a scenario that can't be trusted gets a warning while another is chosen" {
  var screen = Screen.new(Study.new())
  screen.press(
    "c{tab}a2000{enter}"
      + right.repeat(2)
      + "0{enter}a2050{enter}20{enter}nDeep{enter}150{enter}[{tab}"
  )
  expect screen.shows("[ Scenario 1 ]") and screen.shows("Deep – –")
  expect screen.shows("In Deep, a layer changes by over a quarter: too much to trust.")
}

test "scenarios whose names differ at the end can be told apart" {
  var screen = Screen.new(older.example())
  screen.press("{tab}nStop pumping in 2030{enter}nStop pumping in 2040{enter}{tab}")
  expect screen.shows("4. Stop pumping…") and screen.shows("5. Stop pumping…")
  expect screen.shows("[ 5. Stop pumping in 2040 ]")
}

test "the example's measurements favor the scenario that keeps pumping" {
  var screen = Screen.new(example.jakarta())
  screen.press(tab + tab)
  best = screen.text.lines().filter(line => line.contains("best fit"))
  expect best.size == 1 and best[0].contains("Keep pumping")
  expect screen.state.forecast()?.fit is some(fit) and fit.typical_miss() < 50
  expect not screen.shows("too much to trust")
}

test "the example's water table hardly moves, and in one scenario only the deepest well recovers" {
  screen = Screen.new(example.jakarta())
  expect screen.well_column() == ["1–1", "1", "1–2", "2", "2–3", "3"]

  forecasts = screen.state.book.forecasts
  expect forecasts[0].depths.map(own => own[own.size - 1] - own[0]) == [4, 47, 67]
  expect forecasts[2].depths.map(own => own.last() != own.max()) == [false, false, true]
}

test "every page's keys fit in 80 columns" {
  var screen = Screen.new(older.example())
  screen.press(tab.repeat(each(0..4)))
  expect screen.shows("? keys q quit")
}

// Each is a whole action, so that a short random list of them gets somewhere.
const actions: List<Text> = [
  tab,
  shift_tab,
  up,
  down,
  right,
  left,
  end,
  delete,
  escape,
  enter,
  "[",
  "]",
  "c",
  "s",
  "d",
  "<",
  ">",
  "u",
  "U",
  "v",
  "x",
  "z",
  "e",
  "7{enter}",
  "-40{enter}",
  "0.1{enter}",
  "1000{enter}",
  "a1999{enter}",
  "a2009{enter}",
  "nB{enter}",
  "nC{enter}",
  "w",
  "X",
  "ND{enter}",
  "NE{enter}",
  "R2{enter}",
  "2{enter}",
]

test "whatever is pressed, on any size of screen, the study can be saved and all undone" (
  choices: List<u8>,
  size: (u8, u8),
) {
  set_time_limit(120s)
  var screen = Screen.after_fall_and_return()
  screen.session.resize((size.0 % 100, size.1 % 30))
  for choice in choices { screen.press(actions[choice % actions.size]) }

  expect json.decode_saved<Study>(store.to_json(screen.state.study())) == screen.state.study()
  while screen.state.book.undo() {}
  expect screen.state.study() == Study.new()
}

test "a narrow screen keeps the pages and the scenario in its top line" {
  var screen = Screen.new(older.example())
  screen.session.resize((60, 16))
  screen.press("")
  expect screen.shows("Layers Water Compare Account [ Keep pumping ]")
}

test "on any page, every scenario that can't be trusted is warned of, and no other" {
  // This clay loses a quarter of its thickness when the water falls by 127 m.
  var study = studies.borehole([Layer.typical(:clay)])
  study.rename_scenario(0, drawn.names[0])
  for name in drawn.names[1..] { study.copy_scenario(0, name) }
  drops: [Depth; 3] = [each(125, 130), each(125, 130), each(125, 130)]
  (first, last) = (study.add_year(2000), study.add_year(2010))
  for scenario, drop in drops {
    study.set_depth(first, scenario, 0, 0)
    study.set_depth(last, scenario, 0, drop)
  }

  var screen = Screen.new(study)
  screen.press(tab.repeat(each(0..4)))
  for chosen in 0..drops.size {
    warnings = screen.text.lines().filter(line => line.contains("too much to trust"))
    for scenario, name in drawn.names {
      mention: Str = if scenario == chosen { "Clay changes" } else { name }
      expect warnings.any(line => line.contains(mention)) == (drops[scenario] > 127)
    }

    screen.press("]")
  }
}

test "any study's account.csv warns of just the scenarios that the screen does" (
  sample: DrawnStudy,
) {
  set_time_limit(120s)
  var screen = Screen.roomy(sample.study())
  rows = csv.rows(report.to_csv(screen.state.book), ',')
  column = rows[0].find("Warning") else panic("there's no column for warnings")
  for name in drawn.names {
    is_warned = screen.shows("a quarter of its thickness: too much to trust")
    for cells in rows.filter(cells => cells[0] == name) {
      expect cells[column] == if is_warned { "too much to trust" } else { "" }
    }

    screen.press("]")
  }
}

type Word = a | stop | pumping | groundwater_extraction
type Words = List<Word> where 1 <= it.size <= 5

// Returns two layers and two scenarios that differ in nothing but the ends of their names.
fn twins(words: Words, layer_ends: [Str]) -> Study {
  start = words.map(word => word.name).join(" ")
  var study = studies.borehole(layer_ends.map(last => Layer {
    ..Layer.typical(:sand),
    name: Name(start + last),
  }))

  study.rename_scenario(0, Name("{start} A"))
  study.copy_scenario(0, Name("{start} B"))
  _ = study.add_year(2000)
  study
}

// Returns the lines inside the panel whose title has this text, for its headings and two rows.
fn Screen.table_lines(self, title: Str) -> List<Text> {
  lines = @text.lines()
  top = lines.find_where(line => line.contains(title)) else panic("no panel is called {title}")
  lines[top + 1..top + 5].map(line => Text(line.split_text("│").get(1) else ""))
}

// Whether the last two columns have the same heading. `before` has the other headings' words.
fn have_one_heading(lines: [Text], before: [Size; 2]) -> Bool {
  [0, 1].all(line => {
    words = lines[line].words().list()[before[line]..]
    words[..words.size / 2] == words[words.size / 2..]
  })
}

test "no two scenarios are shown under one name" (words: Words) {
  var screen = Screen.new(twins(words, []))
  screen.press(tab)
  expect not have_one_heading(screen.table_lines("Depth to water")[1..], [2, 1])

  top_line = Text(screen.text.lines()[0])
  screen.press("]{tab}")
  rows = screen.table_lines("No measurements")
  expect screen.text.lines()[0] != top_line and rows[2] != rows[3]
}

test "no two layers' results are shown under one name, even if they have the same" (words: Words) {
  var study = twins(words, [" A", each(" A", " B")])
  var screen = Screen.new(study)
  rows = screen.table_lines("Sinking by")
  screen.press(tab.repeat(3))
  expect rows[2] != rows[3] and not have_one_heading(screen.table_lines("Sinking in"), [4, 5])

  study.set_depth(0, 0, 0, 0)
  study.set_depth(study.add_year(2001), 0, 0, 10)
  warnings = [0, 1].map(soft => {
    var strained = copy study
    strained.set_layer(soft, Layer { ..study.layers[soft], stiffness: 0.1 })
    Screen.new(strained).text.lines().filter(line => line.contains("quarter")).join("")
  })

  expect warnings[0] != warnings[1]
}

test "at 80 columns, the tables that can't scroll sideways have all of theirs" (
  ordinary: OrdinaryLayer,
  words: Words,
  depth: i8,
  measured: i16,
) {
  var study = twins(words, [""])
  study.set_layer(0, Layer { ..ordinary.layer(), name: study.layers[0].name, well: 0 })
  row = study.add_year(2100)
  study.set_measured(row, Sinking(measured))
  study.set_depth(0, 0, 0, 0)
  study.set_depth(row, 0, 0, Depth(Int(depth)))

  var screen = Screen.new(study)
  expect screen.table_lines("Sinking by")[0].contains("90% in  █ permanent")
  expect screen.shows("Layer Soil Thickness Stiffness Drainage Rebound Preload Well")
  screen.press(tab + tab)
  expect screen.table_lines("Fit to")[0].contains("Rebounded  To come")
}

test "the warning judges a clay by its whole change, even if its wells go opposite ways" {
  // Each meter moves a face of this clay by a thousandth, so 400 m is well over a quarter.
  layers = [sandwich[0], Layer { ..quick_clay, rebound: 100 }, sandwich[2]]
  rising = Well { ..shallow, levels: [(2000, 0), (2010, -400)] }
  falling = Well { ..deep, levels: [(2000, 0), (2010, 400), (2050, none)] }
  opposite = Screen.new(under_wells(layers, [rising, falling]))
  expect opposite.totals() == [-4000, 0, 4000] and not opposite.shows("too much to trust")

  alike = Screen.new(under_wells(layers, [Well { ..falling, name: "Shallow" }, falling]))
  expect alike.shows("Clay changes by over a quarter of its thickness")
}

test "w turns the Water page's table and chart, and the account's water, to the next well" {
  var screen = Screen.new(under_wells(sandwich, [shallow, deep]))
  screen.press(tab)
  expect screen.text.count("Well 1: Shallow") == 2 and screen.shows("2050 – ~5")
  expect screen.shows("│4┤")
  screen.press("w")
  expect screen.text.count("Well 2: Deep") == 2 and screen.shows("2050 – ~35")
  expect screen.shows("│20┤")

  screen.press(tab + tab)
  expect screen.shows("2. Deep = sum") and screen.shows("2005 20.00") and screen.shows("w well")
  screen.press("w")
  expect screen.shows("1. Shallow = sum") and screen.shows("2005 3.50")
}

test "a level is typed or blanked in the shown well alone" {
  var screen = Screen.new(under_wells(sandwich, [shallow, deep]))
  screen.press("{tab}w" + right + right + "7{enter}" + down + backspace)
  expect screen.state.study().readings.map(reading => reading.depths[0])
    == [[2, 7], [5, none], [none, none]]
}

test "the Water page says so if no layer drains to its well" {
  var screen = Screen.new(under_wells(sandwich, [shallow, deep]))
  screen.press(to_well_column + down + down + "1{enter}{tab}")
  expect not screen.shows("No layer drains")
  screen.press("w")
  expect screen.shows("No layer drains to Deep.")
  screen.press("u")
  expect not screen.shows("No layer drains")
}

test "a well is copied and another removed, and each sand stays with its own" {
  var screen = Screen.new(under_wells(sandwich, [shallow, deep]))
  screen.press("{tab}wNShallow{enter}")
  expect screen.shows("A well already has that name.")
  screen.press("{clear}Deeper{enter}")
  expect screen.shows("Well 3: Deeper") and screen.shows("2000 – 5") and screen.shows("2010 – 35")

  screen.press(shift_tab + to_well_column + down + down + "4{enter}")
  expect screen.shows("Surface 495") and screen.shows("No well has that number.")
  screen.press("{clear}3{enter}{tab}wwX")
  expect screen.shows("Removed Deep.") and screen.shows("Well 2: Deeper")

  screen.press("nCopy{enter}{shift_tab}")
  expect screen.shows("[ Copy ]") and screen.shows("Surface 495")
  expect screen.state.study().readings[1].depths == [[5, 35], [5, 35]]

  var reopened = screen.reopened()
  reopened.press(to_well_column + down + down)
  expect reopened.state.study() == screen.state.study()
  expect reopened.well_column() == ["1", "1–2", "2"] and reopened.shows("well 2 (Deeper)")
  expect reopened.shows("[ Scenario 1 ]") and reopened.shows("Surface 495")
}

test "a well is renamed, but not to nothing or to another's name" {
  var screen = Screen.new(under_wells(sandwich, [shallow, deep]))
  screen.press("{tab}R{clear} {enter}")
  expect screen.shows("Type a name.")
  screen.press("Deep{enter}")
  expect screen.shows("A well already has that name.")
  screen.press("ish{enter}")
  expect screen.state.study().wells == ["Deepish", "Deep"]
  screen.press("u")
  expect screen.shows("Well 1: Shallow")
}

test "the only well can't be removed, and undoing a new one shows one that's left" {
  var screen = Screen.new(each(older.example(), Study.new()))
  before = copy screen.state.study()
  screen.press("{tab}X")
  expect screen.shows("A study needs at least one well.") and screen.shows("Well 1: Well 1")
  screen.press("NDeep{enter}u")
  expect screen.shows("Well 1: Well 1") and screen.state.study() == before
}

fn deep_first() -> Study { under_wells([quick_clay], [deep, shallow]) }

// Looks at the Layers page from the Water page, and turns back.
fn Screen.peek_at_totals(edit self) -> List<Int> {
  @press(shift_tab)
  totals = @totals()
  @press(tab)
  totals
}

test "a clay at the surface drains to the well that's moved to the front" {
  var screen = Screen.new(deep_first())
  expect screen.totals() == [300]
  screen.press("{tab}w<")
  expect screen.shows("Well 1: Shallow") and not screen.shows("No layer drains")
  expect screen.shows("2000 – 2") and screen.shows("2010 – 5") and screen.shows("2050 – ~5")
  expect screen.peek_at_totals() == [30]

  screen.press("w")
  expect screen.shows("Well 2: Deep") and screen.shows("No layer drains to Deep.")
  expect screen.shows("2000 – 5") and screen.shows("2010 – 35") and screen.shows("2050 – ~35")

  screen.press("u")
  expect screen.shows("Well 2: Shallow") and screen.peek_at_totals() == [300]
  screen.press("U")
  expect screen.shows("Well 2: Deep") and screen.peek_at_totals() == [30]
}

test "a well isn't moved past either end, and one that's moved goes on being shown" {
  var screen = Screen.new(deep_first())
  screen.press(tab + down.repeat(each(0..3)) + right.repeat(each(0..3)))
  cursor = copy screen.state.water_cursor
  screen.press("<w>")
  expect screen.shows("Well 2: Shallow") and screen.state.study() == deep_first()
  screen.press("u")
  expect screen.shows("There's nothing to undo.")

  screen.press("w>")
  expect screen.shows("Well 2: Deep") and screen.peek_at_totals() == [30]
  screen.press("<")
  expect screen.shows("Well 1: Deep") and screen.peek_at_totals() == [300]
  expect screen.state.study() == deep_first() and screen.state.water_cursor == cursor
}

test "a well is moved in every scenario, and the fits follow" {
  var study = deep_first()
  study.copy_scenario(0, "Second")
  study.set_depth(1, 1, 0, 15)
  study.set_depth(1, 1, 1, none)
  study.set_depth(2, 1, 1, 10)
  study.set_measured(2, 40)

  var screen = Screen.new(study)
  screen.press(tab + tab)
  expect screen.shows("Scenario 1 260.0 260.0 300")
    and screen.shows("Second 60.0 60.0 best fit 100")

  screen.press("{shift_tab}w<")
  if each(false, true) {
    screen = screen.reopened()
    screen.press(tab)
  }

  expect screen.shows("Well 1: Shallow") and screen.shows("Zero year: 2000")
  expect screen.shows("2010 – 5 ~3.6") and screen.shows("2050 40 ~5 10")
  screen.press(tab)
  expect screen.shows("Scenario 1 10.0 -10.0 best fit 30") and screen.shows("Second 40.0 40.0 80")
}

test "account.csv has the wells in their new order" {
  layers = [quick_clay, quick_sand(2)]
  middle = Well { name: "Middle", levels: [(2000, 3), (2010, 23)] }
  var screen = Screen.new(under_wells(layers, [middle, shallow, deep]))
  expect screen.totals() == [250, 300]
  screen.press("{tab}w<{shift_tab}")
  expect screen.totals() == [165, 300] and screen.well_column() == ["1–3", "3"]

  rows = csv.rows(report.to_csv(screen.state.book), ',')
  expect rows[0][2..5]
    == ["Water depth in Shallow (m)", "Water depth in Middle (m)", "Water depth in Deep (m)"]
  expect rows[6][1..5] == ["2005", "3.50", "13.00", "20.00"]
}

test "a sand stays with its well when that's moved, and shows its new number" {
  layers = [quick_clay, quick_sand(0), quick_clay, quick_sand(1)]
  var screen = Screen.new(under_wells(layers, [deep, shallow]))
  expect screen.well_column() == ["1–1", "1", "1–2", "2"] and screen.totals() == [300, 300, 165, 30]
  screen.press(tab + each(">", "w<") + shift_tab)
  expect screen.well_column() == ["1–2", "2", "2–1", "1"] and screen.totals() == [165, 300, 165, 30]
}

test "moving wells that no layer drains to leaves the example's sinking" {
  var screen = Screen.new(example.jakarta())
  screen.press("{tab}NSpare{enter}NOther{enter}<")
  expect screen.state.study().wells == ["Water table", "Middle", "Deep", "Other", "Spare"]
  screen.press(shift_tab)
  for total in [3951, 1815, 2504] {
    expect screen.shows("Sinking by 2070") and screen.shows("Surface {total} ")
    screen.press("]")
  }
}

test "a well is moved in a study with no layers and no years" {
  var screen = Screen.new(Study.new())
  screen.press("{tab}<>u")
  expect screen.shows("There's nothing to undo.") and screen.state.study() == Study.new()
  screen.press("NTable{enter}<")
  expect screen.shows("Well 1: Table")
  screen.press("w")
  expect screen.shows("Well 2: Well 1")
}
