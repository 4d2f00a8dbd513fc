import ./drawn { DrawnStudy, OrdinaryLayer }
import ./example
import ./keys { clear, down, enter, right }
import ./layer { Name }
import ./older
import ./screen { Screen, to_well_column, whole_numbers }
import ./studies { deep, quick_clay, quick_sand, sandwich, shallow, under_wells, with_levels }
import ./study { Study }

test "the layers are shown with what each contributes" {
  var screen = Screen.new(older.example())
  expect screen.shows("Marine clay clay 14 4 1.5 10 2") and screen.shows("sand 12 80 100000 – –")

  // The water falls 67 m, which is 657 kPa, on 12 m of sand at 80 MPa.
  expect screen.shows("Upper sand 99 0 99 0 – ░")
  expect screen.shows("Deep clay 1309 1165 144 443 94 ███████░")
  expect screen.shows("Surface 3980 3321 659 591 82")

  screen.press("[")
  expect screen.shows("[ Refill ]") and screen.shows("Upper sand 0 0 0 0 –")
  expect screen.shows("Surface 1858 1825 33 -31 83")
}

test "the line at the bottom explains the cell" {
  var screen = Screen.new(older.example())
  screen.press(down + right.repeat(3))
  expect screen.shows("Stiffness under a new load.")
}

test "a long name leaves room for the bars" {
  var screen = Screen.new(older.example())
  screen.press("{enter}{clear}Upper marine clay{enter}")
  expect screen.shows("Upper marine cl… 2091 1875 216 147 31 █")
}

test "layers are added, moved, switched and deleted" {
  var screen = Screen.new(Study.new())
  screen.press("d<{enter}")
  expect screen.shows("Press c for a layer of clay")

  screen.press("css<<<")
  expect screen.state.study().layers.map(layer => layer.soil) == [:sand, :clay, :sand]
  screen.press(right + enter + down + down + "d")
  expect screen.state.study().layers.map(layer => layer.soil) == [:clay, :clay]
}

test "sand has no rebound to edit" {
  var screen = Screen.new(older.example())
  screen.press(down + right.repeat(5) + "5")
  expect screen.state.prompt is none and screen.shows("only clay has this")
}

test "any study's Layers page has its scenario's figures, and every column adds up" (
  sample: DrawnStudy,
) {
  set_time_limit(120s)
  study = sample.study()
  last_year = study.readings[study.readings.size - 1].year
  var screen = Screen.roomy(study)
  for scenario, name in drawn.names {
    own = forecast.run(sample.alone(scenario), 0) else panic("it has a year")
    expect screen.shows("[ {name} ]") and screen.shows("Sinking by {last_year},")

    var sums = [0; 4]
    for index, share in own.account.latest().layers {
      shown = whole_numbers(screen.row("L{index}", skipped: 1)[..4])
      to_come = own.outlook.layers[index].millimeters
      expect shown == [share.total, share.permanent, share.total - share.permanent, to_come]
      for column, figure in shown { sums[column] += figure }
    }

    expect whole_numbers(screen.row("Surface")[..4]) == sums[..]
    screen.press("]")
  }
}

test "the hint names a layer's wells, and a clay's can't be edited" {
  var screen = Screen.new(under_wells(sandwich, [shallow, deep]))
  screen.press(to_well_column + down)
  expect screen.shows("Drains up to 1 (Shallow), down to 2 (Deep).")
  screen.press(each("2", enter))
  expect screen.state.prompt is none and screen.shows("A clay drains to the wells of the sands")

  screen.press(down)
  expect screen.shows("Drains to well 2 (Deep).")
  screen.press("3{enter}")
  expect screen.shows("No well has that number.") and screen.shows("Well: 3")
}

test "a sand keeps its well when it's moved, and a clay that's switched takes the one above" {
  var screen = Screen.new(under_wells(sandwich, [shallow, deep]))
  screen.press(down + down + "<")
  expect screen.well_column() == ["1", "2", "2–2"]
  screen.press(down + right + enter)
  expect screen.well_column() == ["1", "2", "2"]
  screen.press("<<")
  expect screen.well_column() == ["2", "1", "2"]
  screen.press(enter + enter)
  expect screen.well_column() == ["1", "1", "2"]
}

test "a layer that's switched to sand says which well it has taken" {
  var screen = Screen.new(example.jakarta())
  screen.press(down.repeat(5) + right + enter + enter)
  expect screen.shows("well 2 (Middle). Check its well, stiffness and drainage.")
  expect screen.shows("Surface 3290")

  screen.press(to_well_column + "3{enter}")
  expect screen.shows("Surface 3951")
}

type WellCount = Size where 2 <= it <= 12
type Borehole = List<OrdinaryLayer> where 1 <= it.size <= 4

test "whichever well a layer takes as it becomes sand, the whole message about it fits" (
  borehole: Borehole,
  well_count: WellCount,
  row: u8,
  name: Name,
) {
  var study = studies.with_wells(well_count, borehole.map(ordinary => ordinary.layer()))
  ending = each("", name, "井".repeat(40))
  for well in 0..well_count { study.rename_well(well, Name("No. {well}x{ending}")) }

  var screen = Screen.new(study)
  at = row % borehole.size
  screen.press(
    down.repeat(at) + right + if borehole[at].soil is :sand { enter + enter } else { enter }
  )
  well = screen.state.study().layers[at].well
  message = screen.text.lines()[22]
  expect message.contains("well {well + 1} (No. {well}x")
  expect message.trim_end().ends_with("). Check its well, stiffness and drainage.")
}

test "switching a soil names no well if there's only one, or if the layer becomes clay" {
  var screen = Screen.new(older.example())
  screen.press(right + enter)
  expect screen.shows("It's sand now. Check that its stiffness and drainage suit that.")

  screen = Screen.new(example.jakarta())
  screen.press(down + right + enter)
  expect screen.shows("It's clay now. Check that its stiffness and drainage suit that.")
}

test "the widest figures and names leave room for the wells in 80 columns" {
  name = Name("A name that goes on for far too long to be shown whole")
  wide = Layer {
    ..quick_clay,
    name,
    thickness: 999.99,
    stiffness: 99_999.99,
    drainage: 999_999.999,
  }

  var study = studies.with_wells(12, [quick_sand(10), wide, quick_sand(11)])
  study.rename_well(10, name)
  study.rename_well(11, Name("{name}!"))

  var screen = Screen.new(study)
  expect screen.shows("A name that goe… clay 999.99 99999.99 999999.999 10 0 11–12")
  screen.press(to_well_column + down)
  expect screen.shows(
    "Drains up to 11 (A name that goes on fo…), down to 12 (A name that goes on fo…)."
  )
}

test "a clay that's switched to sand and back keeps its numbers" {
  var screen = Screen.new(example.jakarta())
  screen.press(down.repeat(4) + right + enter)
  expect screen.shows("Deep clay sand 40 4.5 4 – – 2") and screen.shows("Surface 3706")
  screen.press(enter)
  expect screen.shows("Deep clay clay 40 4.5 4 10 5") and screen.shows("Surface 3951")
}

test "\"90% in\" is shown as <1 or >9999 beyond those years" {
  slow_clay = Layer { ..quick_clay, thickness: 100, drainage: 0.1 }
  (clay, figures) = each((quick_clay, ["92", "8", "<1"]), (slow_clay, ["5", "995", ">9999"]))
  cells = Screen.new(with_levels([clay], [(2000, 0), (2001, 10)])).row("Surface")
  expect [cells[0], cells[3], cells[4]] == figures
}
