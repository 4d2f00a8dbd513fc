import csv
import ./example
import ./keys { backspace, clear, down, enter, right, shift_tab, tab }
import ./older
import ./report
import ./screen { Screen, to_well_column }
import ./studies { Well, deep, quick_clay, quick_sand, sandwich, shallow, under_wells, with_levels }

test "a well starts as a copy in every scenario, and then is filled in alone" {
  var study = with_levels([], [(1, 5), (2, none), (3, 7)])
  study.copy_scenario(0, "Less pumping")
  study.set_depth(2, 1, 0, 6)
  study.copy_well(0, "Deep")
  expect study.yearly_depths(0, 1) == [5, 6, 7] and study.yearly_depths(1, 1) == [5, 5.5, 6]

  study.set_depth(0, 0, 1, none)
  study.set_depth(1, 0, 1, 30)
  expect study.yearly_depths(0, 0) == [5, 6, 7] and study.yearly_depths(0, 1) == [30, 30, 7]
}

test "no two wells have the same name" {
  var study = Study.new()
  expect study.copy_well(0, "Well 1") fails NameTaken.well
  study.copy_well(0, "well 1")
  expect study.rename_well(1, "Well 1") fails NameTaken.well
  study.rename_well(0, "Well 1")
  expect study.wells == ["Well 1", "well 1"]
}

test "wells that are swapped take along their names, levels, blanks and sands" {
  var study = with_levels([], [(1, 5), (2, none)])
  study.copy_scenario(0, "Less pumping")
  study.copy_well(0, "Middle")
  study.copy_well(0, "Deep")
  study.set_depth(0, 0, 1, none)
  study.set_depth(1, 1, 1, 30)
  for well in 0..3 {
    study.add_layer(well, Layer { ..Layer.typical(:sand), well })
  }

  study.swap_wells(0, 1)
  expect study.wells == ["Middle", "Well 1", "Deep"] and study.sand_wells() == [1, 0, 2]
  expect study.readings[0].depths == [[none, 5, 5], [5, 5, 5]]
  expect study.readings[1].depths == [[none, none, none], [30, none, none]]
}

test "w turns the Water page's table and chart, and the account's water, to the next well" {
  var screen = Screen.new(under_wells(sandwich, [shallow, deep]))
  screen.press(tab)
  expect screen.text.count("Well 1: Shallow") == 2 and screen.shows("2050 – ~5")
  expect screen.shows("│4┤")
  screen.press("w")
  expect screen.text.count("Well 2: Deep") == 2 and screen.shows("2050 – ~35")
  expect screen.shows("│20┤")

  screen.press(tab + tab)
  expect screen.shows("2. Deep = sum") and screen.shows("2005 20.00") and screen.shows("w well")
  screen.press("w")
  expect screen.shows("1. Shallow = sum") and screen.shows("2005 3.50")
}

test "a level is typed or blanked in the shown well alone" {
  var screen = Screen.new(under_wells(sandwich, [shallow, deep]))
  screen.press("{tab}w" + right + right + "7{enter}" + down + backspace)
  expect screen.state.study().readings.map(reading => reading.depths[0])
    == [[2, 7], [5, none], [none, none]]
}

test "the Water page says so if no layer drains to its well" {
  var screen = Screen.new(under_wells(sandwich, [shallow, deep]))
  screen.press(to_well_column + down + down + "1{enter}{tab}")
  expect not screen.shows("No layer drains")
  screen.press("w")
  expect screen.shows("No layer drains to Deep.")
  screen.press("u")
  expect not screen.shows("No layer drains")
}

test "a well is copied and another removed, and each sand stays with its own" {
  var screen = Screen.new(under_wells(sandwich, [shallow, deep]))
  screen.press("{tab}wNShallow{enter}")
  expect screen.shows("A well already has that name.")
  screen.press("{clear}Deeper{enter}")
  expect screen.shows("Well 3: Deeper") and screen.shows("2000 – 5") and screen.shows("2010 – 35")

  screen.press(shift_tab + to_well_column + down + down + "4{enter}")
  expect screen.shows("Surface 495") and screen.shows("No well has that number.")
  screen.press("{clear}3{enter}{tab}wwX")
  expect screen.shows("Removed Deep.") and screen.shows("Well 2: Deeper")

  screen.press("nCopy{enter}{shift_tab}")
  expect screen.shows("[ Copy ]") and screen.shows("Surface 495")
  expect screen.state.study().readings[1].depths == [[5, 35], [5, 35]]

  var reopened = screen.reopened()
  reopened.press(to_well_column + down + down)
  expect reopened.state.study() == screen.state.study()
  expect reopened.well_column() == ["1", "1–2", "2"] and reopened.shows("well 2 (Deeper)")
  expect reopened.shows("[ Scenario 1 ]") and reopened.shows("Surface 495")
}

test "a well is renamed, but not to nothing or to another's name" {
  var screen = Screen.new(under_wells(sandwich, [shallow, deep]))
  screen.press("{tab}R{clear} {enter}")
  expect screen.shows("Type a name.")
  screen.press("Deep{enter}")
  expect screen.shows("A well already has that name.")
  screen.press("ish{enter}")
  expect screen.state.study().wells == ["Deepish", "Deep"]
  screen.press("u")
  expect screen.shows("Well 1: Shallow")
}

test "the only well can't be removed, and undoing a new one shows one that's left" {
  var screen = Screen.new(each(older.example(), Study.new()))
  before = copy screen.state.study()
  screen.press("{tab}X")
  expect screen.shows("A study needs at least one well.") and screen.shows("Well 1: Well 1")
  screen.press("NDeep{enter}u")
  expect screen.shows("Well 1: Well 1") and screen.state.study() == before
}

fn deep_first() -> Study { under_wells([quick_clay], [deep, shallow]) }

// Looks at the Layers page from the Water page, and turns back.
fn Screen.peek_at_totals(edit self) -> List<Int> {
  @press(shift_tab)
  totals = @totals()
  @press(tab)
  totals
}

test "a clay at the surface drains to the well that's moved to the front" {
  var screen = Screen.new(deep_first())
  expect screen.totals() == [300]
  screen.press("{tab}w<")
  expect screen.shows("Well 1: Shallow") and not screen.shows("No layer drains")
  expect screen.shows("2000 – 2") and screen.shows("2010 – 5") and screen.shows("2050 – ~5")
  expect screen.peek_at_totals() == [30]

  screen.press("w")
  expect screen.shows("Well 2: Deep") and screen.shows("No layer drains to Deep.")
  expect screen.shows("2000 – 5") and screen.shows("2010 – 35") and screen.shows("2050 – ~35")

  screen.press("u")
  expect screen.shows("Well 2: Shallow") and screen.peek_at_totals() == [300]
  screen.press("U")
  expect screen.shows("Well 2: Deep") and screen.peek_at_totals() == [30]
}

test "a well isn't moved past either end, and one that's moved goes on being shown" {
  var screen = Screen.new(deep_first())
  screen.press(tab + down.repeat(each(0..3)) + right.repeat(each(0..3)))
  cursor = copy screen.state.water_cursor
  screen.press("<w>")
  expect screen.shows("Well 2: Shallow") and screen.state.study() == deep_first()
  screen.press("u")
  expect screen.shows("There's nothing to undo.")

  screen.press("w>")
  expect screen.shows("Well 2: Deep") and screen.peek_at_totals() == [30]
  screen.press("<")
  expect screen.shows("Well 1: Deep") and screen.peek_at_totals() == [300]
  expect screen.state.study() == deep_first() and screen.state.water_cursor == cursor
}

test "a well is moved in every scenario, and the fits follow" {
  var study = deep_first()
  study.copy_scenario(0, "Second")
  study.set_depth(1, 1, 0, 15)
  study.set_depth(1, 1, 1, none)
  study.set_depth(2, 1, 1, 10)
  study.set_measured(2, 40)

  var screen = Screen.new(study)
  screen.press(tab + tab)
  expect screen.shows("Scenario 1 260.0 260.0 300")
    and screen.shows("Second 60.0 60.0 best fit 100")

  screen.press("{shift_tab}w<")
  if each(false, true) {
    screen = screen.reopened()
    screen.press(tab)
  }

  expect screen.shows("Well 1: Shallow") and screen.shows("Zero year: 2000")
  expect screen.shows("2010 – 5 ~3.6") and screen.shows("2050 40 ~5 10")
  screen.press(tab)
  expect screen.shows("Scenario 1 10.0 -10.0 best fit 30") and screen.shows("Second 40.0 40.0 80")
}

test "account.csv has the wells in their new order" {
  layers = [quick_clay, quick_sand(2)]
  middle = Well { name: "Middle", levels: [(2000, 3), (2010, 23)] }
  var screen = Screen.new(under_wells(layers, [middle, shallow, deep]))
  expect screen.totals() == [250, 300]
  screen.press("{tab}w<{shift_tab}")
  expect screen.totals() == [165, 300] and screen.well_column() == ["1–3", "3"]

  rows = csv.rows(report.to_csv(screen.state.book), ',')
  expect rows[0][2..5]
    == ["Water depth in Shallow (m)", "Water depth in Middle (m)", "Water depth in Deep (m)"]
  expect rows[6][1..5] == ["2005", "3.50", "13.00", "20.00"]
}

test "a sand stays with its well when that's moved, and shows its new number" {
  layers = [quick_clay, quick_sand(0), quick_clay, quick_sand(1)]
  var screen = Screen.new(under_wells(layers, [deep, shallow]))
  expect screen.well_column() == ["1–1", "1", "1–2", "2"] and screen.totals() == [300, 300, 165, 30]
  screen.press(tab + each(">", "w<") + shift_tab)
  expect screen.well_column() == ["1–2", "2", "2–1", "1"] and screen.totals() == [165, 300, 165, 30]
}

test "moving wells that no layer drains to leaves the example's sinking" {
  var screen = Screen.new(example.jakarta())
  screen.press("{tab}NSpare{enter}NOther{enter}<")
  expect screen.state.study().wells == ["Water table", "Middle", "Deep", "Other", "Spare"]
  screen.press(shift_tab)
  for total in [3951, 1815, 2504] {
    expect screen.shows("Sinking by 2070") and screen.shows("Surface {total} ")
    screen.press("]")
  }
}

test "a well is moved in a study with no layers and no years" {
  var screen = Screen.new(Study.new())
  screen.press("{tab}<>u")
  expect screen.shows("There's nothing to undo.") and screen.state.study() == Study.new()
  screen.press("NTable{enter}<")
  expect screen.shows("Well 1: Table")
  screen.press("w")
  expect screen.shows("Well 2: Well 1")
}

test "a well can be removed once its sand is clay, whatever well the file gives that clay" {
  var screen = Screen.new(example.jakarta())
  screen.press(down.repeat(5) + right + enter + "{tab}wwX")
  expect screen.shows("Removed Deep.")

  var study = copy screen.state.study()
  if each(false, true) { study.set_layer(5, Layer { ..study.layers[5], well: 2 }) }
  screen = Screen.new(study).reopened()
  expect screen.state.study().wells.size == 2 and screen.shows("Surface 3286")
  screen.press(down.repeat(5) + right + enter)
  expect screen.well_column()[5] == "2" and screen.shows("Surface 3290")
}
