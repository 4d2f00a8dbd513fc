import ./drawn { DrawnStudy }
import ./example
import ./keys { backspace, clear, delete, down, end, enter, escape, left, right, shift_tab, tab }
import ./older
import ./screen { Screen }
import ./study { Study }

test "a study is entered from nothing" {
  var screen = Screen.new(Study.new())
  screen.press(
    "c{tab}a2100{enter}a2000{enter}"
      + right.repeat(2)
      + "5{enter}"
      + down
      + "15{enter}"
      + "a2050{enter}"
  )
  expect screen.shows("2000 – 5") and screen.shows("2050 – ~10") and screen.shows("2100 – 15")
  expect screen.state.water_cursor.row == 1

  screen.press(shift_tab)
  expect screen.shows("Sinking by 2100") and screen.shows("Surface 188 169 19 8")
}

test "a cell is blanked, and a year is changed or deleted" {
  var screen = Screen.new(older.example())
  screen.press(tab + down + right + delete + right + backspace)
  expect screen.shows("1982 – ~10.88 9 9")

  screen.press("{left}{left}1999{enter}")
  expect screen.shows("1999 – ~31.67 9 9") and screen.state.water_cursor.row == 3
  screen.press("d")
  expect screen.shows("Removed 1999") and not screen.shows("1999 –")
}

test "scenarios are copied, renamed and removed" {
  var screen = Screen.new(older.example())
  screen.press("{tab}]nPiped{enter}4{enter}")
  expect screen.shows("[ Piped ]") and screen.shows("1975 – 3 3 3 4")
  screen.press("r water{enter}")
  expect screen.state.study().scenarios[3] == "Piped water"

  screen.press("xxxx")
  expect screen.shows("at least one scenario")
  expect screen.state.study().scenarios == ["Keep pumping"]
}

test "the charts give way when the table needs their room" {
  var screen = Screen.new(older.example())
  screen.press(tab)
  expect screen.shows("Water, m below ground") and screen.shows("●")
  screen.press("nA{enter}nB{enter}")
  expect screen.shows("1975 – 3 3 3 3 3") and not screen.shows("●")
}

test "any study's Water page has what was typed, and marks what was filled in" (
  sample: DrawnStudy,
) {
  set_time_limit(120s)
  study = sample.study()
  var screen = Screen.new(study)

  // This leaves no room for the charts. Beside them, a table of wide levels has to scroll.
  screen.session.resize((60, 30))
  screen.press(tab)
  for well in 0..drawn.well_count {
    expect screen.shows("Well {well + 1}: W{well + 1}")
    for reading in study.readings {
      cells = screen.row("{reading.year}")
      expect cells[0].to_int() == reading.measured
      for scenario, own in reading.depths {
        typed = own[well]
        used = sample.alone(scenario).yearly_depths(0, well)[reading.year - study.readings[0].year]
        expect cells[1 + scenario].starts_with("~") == (typed is none)
        expect cells[1 + scenario].trim_prefix("~").to_float() == F64(typed else used)
      }
    }

    screen.press("w")
  }
}

test "however narrow the table is, the keys that move a well fit below all of the example's years" {
  var screen = Screen.new(example.jakarta())
  screen.press(tab + each("xx", "x", "", "nA{enter}nB{enter}"))
  expect screen.shows("X remove") and screen.shows("< > move the well")
  expect screen.shows("1975 –") and screen.shows("2070 –") and screen.shows("? keys q quit")
}

test "] takes the cursor to the next scenario's column, and a level goes to that one alone" {
  var screen = Screen.new(example.jakarta())
  screen.press("{tab}{end}{right}{right}]5{enter}")
  expect screen.shows("2070 – 6 5 6") and screen.shows("2025 2090 5.5 ~4.29 5.5")
  screen.press(tab)
  expect screen.shows("Hold at 2000 423.0") and screen.row("Hold").last_items(3)[0] == "1851"
}

test "a year or a scenario's name that's taken is refused, and the prompt stays open" {
  var screen = Screen.new(example.jakarta())
  screen.press("{tab}a1982{enter}")
  expect screen.shows("The table already has 1982.") and screen.shows("New year: 1982")
  screen.press("{escape}nHold at 2000{enter}")
  expect screen.shows("A scenario already has that name.")
  screen.press("{clear}hold at 2000{enter}")
  expect screen.state.prompt is none and screen.state.study().scenarios[3] == "hold at 2000"
}
