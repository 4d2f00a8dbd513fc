import ./drawn { DrawnStudy }
import ./layer { Layer, Name }
import ./studies { with_levels }
import ./study { Depth, Year }

test "the account has every year of every scenario" {
  var study =
    with_levels([Layer { ..Layer.typical(:sand), name: "Sand, coarse" }], [(2000, 0), (2002, 20)])
  study.set_measured(1, 18)
  study.copy_scenario(0, "=Rise")
  study.set_depth(1, 1, 0, -4)
  expect to_csv(Workbook.new(study)).trim_end().split_text("\r\n").list() == [
    "\u{feff}Scenario,Year,Water depth (m),Measured since 2000 (mm),"
      + `Surface change (mm),"1. Sand, coarse change (mm)",`
      + `Surface total (mm),"1. Sand, coarse total (mm)",`
      + `Surface permanent (mm),"1. Sand, coarse permanent (mm)",Warning`,
    "Scenario 1,2000,0.00,,0,0,0,0,0,0,",
    "Scenario 1,2001,10.00,,10,10,10,10,0,0,",
    "Scenario 1,2002,20.00,18,10,10,20,20,0,0,",
    // A name that a spreadsheet would run as a formula is marked, and its row is quoted.
    `"'=Rise","2000","0.00","","0","0","0","0","0","0",""`,
    `"'=Rise","2001","-2.00","","-2","-2","-2","-2","0","0",""`,
    `"'=Rise","2002","-4.00","18","-2","-2","-4","-4","0","0",""`,
  ]
}

test "with several wells, account.csv has a column for each" {
  var study = with_levels([], [(2000, 0), (2002, 20)])
  study.copy_well(0, "Deep, north")
  study.set_depth(1, 0, 1, 7)
  rows = csv.rows(to_csv(Workbook.new(study)), ',')
  expect rows[0][2..5]
    == ["Water depth in Well 1 (m)", "Water depth in Deep, north (m)", "Measured total (mm)"]
  expect rows[2][..5] == ["Scenario 1", "2001", "10.00", "3.50", ""]
}

test "the measurements' heading names the zero year, if there is one" {
  var study = with_levels([], [(2000, 0), (2002, 20)])
  expect csv.rows(to_csv(Workbook.new(study)), ',')[0][3] == "Measured total (mm)"
  study.choose_zero_year(1)
  expect csv.rows(to_csv(Workbook.new(study)), ',')[0][3] == "Measured since 2002 (mm)"
}

test "in any saved account the layers add up, and nothing permanent comes back" (
  layers: List<Layer>,
  depths: List<Depth>,
) {
  levels: List<(Year, Depth?)> =
    List.filled_by(depths.size, at => (Year(2000 + 2 * at), depths[at]))
  width = layers.size + 1
  var before = List.filled(3 * width, 0)
  for cells in csv.rows(to_csv(Workbook.new(with_levels(layers, levels))), ',')[1..] {
    numbers =
      cells[4..cells.size - 1].map(cell => cell.to_int() else panic("{cell} isn't a whole number"))
    for group in numbers.chunks(width) { expect group[1..].sum() == group[0] }
    for at in 0..width {
      expect before[width + at] + numbers[at] == numbers[width + at]
      expect numbers[2 * width + at] >= before[2 * width + at]
    }

    before = numbers
  }
}

fn saved_rows(study: Study) -> List<List<Text>> {
  copy csv.rows(to_csv(Workbook.new(study)), ',')[1..]
}

test "each scenario is saved as it would be alone, beside what was typed" (sample: DrawnStudy) {
  study = sample.study()
  rows = saved_rows(study)
  expect rows == [0, 1, 2].flat_map(scenario => saved_rows(sample.alone(Size(scenario))))

  for scenario, name in drawn.names {
    own = rows.filter(cells => cells[0] == name)
    expect own.count(cells => cells[2 + drawn.well_count] != "")
      == study.readings.count(reading => reading.measured is not none)
    for reading in study.readings {
      [cells] = own.filter(cells => cells[1] == "{reading.year}") else panic("a year has one row")
      expect cells[2 + drawn.well_count].to_int() == reading.measured
      for well, depth in reading.depths[scenario] {
        if depth is some(typed) { expect cells[2 + well].to_float() == F64(typed) }
      }
    }
  }
}

test "names that a spreadsheet needs marked stay apart" {
  var study = with_levels([], [(2000, 0)])
  for name in ["=A", "'=A", "''=A", "-A", "'-A", "A", "'A", "A,=B", "A,'=B"] {
    study.copy_scenario(0, Name(name))
  }

  expect Set.of(saved_rows(study).map(cells => cells[0])).size == study.scenarios.size
}

test "a scenario that can't be trusted is marked in every row" {
  soft = Layer { ..Layer.typical(:clay), thickness: 2, stiffness: 1, drainage: 100 }
  var study = with_levels([soft], [(2000, 0)])
  study.rename_scenario(0, "A")
  study.set_depth(study.add_year(2010), 0, 0, 10)
  study.copy_scenario(0, "B")
  study.set_depth(1, 1, 0, 40)

  last_cells = csv.rows(to_csv(Workbook.new(study)), ',').map(cells => cells[cells.size - 1])
  expect last_cells[0] == "Warning" and last_cells.size == 1 + 2 * 11
  expect last_cells[1..12].all(cell => cell == "")
  expect last_cells[12..].all(cell => cell == "too much to trust")
}
