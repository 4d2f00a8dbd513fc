import csv
import ./keys { down, enter, shift_tab, tab }
import ./report
import ./screen { Screen, to_well_column }
import ./studies { Well, deep, quick_clay, quick_sand, sandwich, shallow, under_wells }

const clay = Layer { ..Layer.typical(:clay), well: 9 }

fn sand(well: Size) -> Layer { Layer { ..Layer.typical(:sand), well } }

fn all_faces(layers: [Layer]) -> List<(Int, Int)> {
  List
    .filled_by(layers.size, row => Faces.of(layers, row))
    .map(faces => (Int(faces.top), Int(faces.bottom)))
}

expect all_faces([clay, clay]) == [(0, 0), (0, 0)]
expect all_faces([clay, sand(1), clay]) == [(0, 1), (1, 1), (1, 1)]

expect all_faces([sand(1), sand(2), clay, clay, sand(0), sand(3)])
  == [(1, 1), (2, 2), (2, 0), (2, 0), (0, 0), (3, 3)]

test "a clay between two wells is loaded by both, and a sand's well can be typed" {
  var screen = Screen.new(under_wells(sandwich, [shallow, deep]))
  expect screen.well_column() == ["1", "1–2", "2"] and screen.totals() == [30, 165, 300]
  expect screen.shows("Clay 165 148 17 0 –") and screen.shows("Surface 495 148 347 0 –")

  rows = csv.rows(report.to_csv(screen.state.book), ',')
  expect rows[0][2..4] == ["Water depth in Shallow (m)", "Water depth in Deep (m)"]
  expect rows[6][1..4] == ["2005", "3.50", "20.00"]

  screen.press(to_well_column + down + down + "1{enter}")
  expect screen.well_column() == ["1", "1–1", "1"] and screen.totals() == [30, 30, 30]
  screen.press("u")
  expect screen.shows("Surface 495")
}

test "when only the deep well recovers, the clay keeps its compaction" {
  recovering = Well { ..deep, levels: [(2000, 5), (2010, 35), (2050, 35), (2060, 5), (2100, none)] }
  var screen = Screen.new(under_wells(sandwich, [shallow, recovering]))
  expect screen.totals() == [30, 150, 0] and screen.shows("Clay 150 148")
  screen.press(tab + tab)
  expect screen.shows("Scenario 1 – – 180 315 0")
}

test "a clay at the surface drains to well 1, and one at the base to the well above it" {
  var screen = Screen.new(under_wells([quick_clay, quick_sand(1), quick_clay], [shallow, deep]))
  expect screen.well_column() == ["1–2", "2", "2–2"] and screen.totals() == [165, 300, 300]
  screen.press("{tab}X")
  expect screen.shows("1. Clay drains to this well") and screen.state.study().wells.size == 2

  screen.press(shift_tab + down + down + "s")
  expect screen.well_column() == ["1–2", "2", "2–2", "2"]
}

test "clays that touch share the difference between their wells by their resistance" {
  layers = [sandwich[0], Layer { ..quick_clay, drainage: 300 }, quick_clay, sandwich[2]]
  steady = Well { ..shallow, levels: [(2000, 2)] }
  falling = Well { ..deep, levels: [(2000, 5), (2010, 45), (2050, none)] }
  screen = Screen.new(under_wells(layers, [steady, falling]))
  expect screen.well_column() == ["1", "1–2", "1–2", "2"] and screen.totals() == [0, 50, 250, 400]
}

test "half of a clay compacts for good, even if the other half is relieved as much" {
  rising = Well { ..shallow, levels: [(2000, 15), (2010, 2)] }
  falling = Well { ..deep, levels: [(2000, 15), (2010, 28), (2050, none)] }
  screen = Screen.new(under_wells(sandwich, [rising, falling]))
  expect screen.totals() == [-130, 29, 130] and screen.shows("Clay 29 29 0")
}
