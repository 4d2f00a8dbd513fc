import ./drawn { OrdinaryLayer }
import ./keys { enter, tab }
import ./layer { Layer }
import ./older
import ./screen { Screen }
import ./studies
import ./study { Depth, Sinking, Study }

test "scenarios whose names differ at the end can be told apart" {
  var screen = Screen.new(older.example())
  screen.press("{tab}nStop pumping in 2030{enter}nStop pumping in 2040{enter}{tab}")
  expect screen.shows("4. Stop pumping…") and screen.shows("5. Stop pumping…")
  expect screen.shows("[ 5. Stop pumping in 2040 ]")
}

type Word = a | stop | pumping | groundwater_extraction
type Words = List<Word> where 1 <= it.size <= 5

// Returns two layers and two scenarios that differ in nothing but the ends of their names.
fn twins(words: Words, layer_ends: [Str]) -> Study {
  start = words.map(word => word.name).join(" ")
  var study = studies.borehole(layer_ends.map(last => Layer {
    ..Layer.typical(:sand),
    name: Name(start + last),
  }))

  study.rename_scenario(0, Name("{start} A"))
  study.copy_scenario(0, Name("{start} B"))
  _ = study.add_year(2000)
  study
}

// Returns the lines inside the panel whose title has this text, for its headings and two rows.
fn Screen.table_lines(self, title: Str) -> List<Text> {
  lines = @text.lines()
  top = lines.find_where(line => line.contains(title)) else panic("no panel is called {title}")
  lines[top + 1..top + 5].map(line => Text(line.split_text("│").get(1) else ""))
}

// Whether the last two columns have the same heading. `before` has the other headings' words.
fn have_one_heading(lines: [Text], before: [Size; 2]) -> Bool {
  [0, 1].all(line => {
    words = lines[line].words().list()[before[line]..]
    words[..words.size / 2] == words[words.size / 2..]
  })
}

test "no two scenarios are shown under one name" (words: Words) {
  var screen = Screen.new(twins(words, []))
  screen.press(tab)
  expect not have_one_heading(screen.table_lines("Depth to water")[1..], [2, 1])

  top_line = Text(screen.text.lines()[0])
  screen.press("]{tab}")
  rows = screen.table_lines("No measurements")
  expect screen.text.lines()[0] != top_line and rows[2] != rows[3]
}

test "no two layers' results are shown under one name, even if they have the same" (words: Words) {
  var study = twins(words, [" A", each(" A", " B")])
  var screen = Screen.new(study)
  rows = screen.table_lines("Sinking by")
  screen.press(tab.repeat(3))
  expect rows[2] != rows[3] and not have_one_heading(screen.table_lines("Sinking in"), [4, 5])

  study.set_depth(0, 0, 0, 0)
  study.set_depth(study.add_year(2001), 0, 0, 10)
  warnings = [0, 1].map(soft => {
    var strained = copy study
    strained.set_layer(soft, Layer { ..study.layers[soft], stiffness: 0.1 })
    Screen.new(strained).text.lines().filter(line => line.contains("quarter")).join("")
  })

  expect warnings[0] != warnings[1]
}

test "at 80 columns, the tables that can't scroll sideways have all of theirs" (
  ordinary: OrdinaryLayer,
  words: Words,
  depth: i8,
  measured: i16,
) {
  var study = twins(words, [""])
  study.set_layer(0, Layer { ..ordinary.layer(), name: study.layers[0].name, well: 0 })
  row = study.add_year(2100)
  study.set_measured(row, Sinking(measured))
  study.set_depth(0, 0, 0, 0)
  study.set_depth(row, 0, 0, Depth(Int(depth)))

  var screen = Screen.new(study)
  expect screen.table_lines("Sinking by")[0].contains("90% in  █ permanent")
  expect screen.shows("Layer Soil Thickness Stiffness Drainage Rebound Preload Well")
  screen.press(tab + tab)
  expect screen.table_lines("Fit to")[0].contains("Rebounded  To come")
}
