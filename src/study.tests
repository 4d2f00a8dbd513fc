import ./studies { with_levels }

fn Study.years(self) -> List<Int> { @readings.map(reading => Int(reading.year)) }

test "years are kept in order, once each" {
  var study = with_levels([], [(2000, 1), (1980, 2), (1990, 3)])
  expect study.years() == [1980, 1990, 2000]
  expect study.add_year(1990) fails YearTaken { year: 1990 }
  expect study.change_year(0, 2000) fails YearTaken { year: 2000 }
  expect study.years() == [1980, 1990, 2000]
}

test "a row takes its cells along to its new year" {
  var study = with_levels([], [(1980, 1), (1990, 2), (2000, 3)])
  row = Size(each(0..3))
  year = Year(each(1970, 1985, 1995, 2010))
  moved = Reading { ..study.readings[row], year }
  others = study.readings.filter(reading => reading.depths != moved.depths)

  at = study.change_year(row, year)
  expect study.readings[at] == moved
  expect study.readings.filter(reading => reading.year != year) == others
}

test "the first row becomes the zero year with the first measurement, and stays it" {
  var study = with_levels([], [(1990, 1), (2000, 2)])
  study.set_measured(1, none)
  expect study.zero_year is none
  study.set_measured(1, 0)
  expect study.zero_year == 1990

  study.set_measured(study.add_year(1980), -5)
  _ = study.change_year(2, 1970)
  expect study.zero_year == 1990
  expect study.change_year(2, 1960) == 0 and study.zero_year == 1960
}

test "the zero year's row can only be removed once nothing is measured" {
  var study = with_levels([], [(1990, 1), (2000, 2)])
  row = Size(each(0, 1))
  study.set_measured(row, 5)
  expect not study.can_remove_year(0) and study.can_remove_year(1)

  study.set_measured(row, none)
  expect study.zero_year == 1990
  study.remove_year(0)
  expect study.zero_year is none
}

test "missing levels lie on a straight line, and stay put at the ends" {
  study = with_levels([], [(1, none), (2, 10), (3, none), (5, 11), (6, -2), (8, none)])
  expect study.yearly_depths(0, 0) == [10, 10, 10.33, 10.67, 11, -2, -2, -2]
  expect with_levels([], [(1, none), (3, none)]).yearly_depths(0, 0) == [0, 0, 0]
  expect Study.new().yearly_depths(0, 0).is_empty()
}

test "a scenario starts as a copy, and then goes its own way" {
  var study = with_levels([], [(1, 5), (2, 6)])
  study.copy_scenario(0, "Less pumping")
  study.set_depth(1, 1, 0, 4)
  expect study.yearly_depths(0, 0) == [5, 6] and study.yearly_depths(1, 0) == [5, 4]

  study.remove_scenario(0)
  expect study.scenarios == ["Less pumping"] and study.yearly_depths(0, 0) == [5, 4]
}

fn Study.sand_wells(self) -> List<Size> {
  @layers.filter(layer => layer.soil is :sand).map(layer => layer.well)
}

test "a sand starts with the well of the nearest sand above, and keeps its own when it's moved" {
  var study = Study.new()
  study.copy_well(0, "Deep")
  study.add_typical_layer(0, :sand)
  study.set_layer(0, Layer { ..study.layers[0], well: 1 })
  study.add_typical_layer(1, :clay)
  study.add_typical_layer(2, :sand)
  study.add_typical_layer(0, :sand)
  expect study.sand_wells() == [0, 1, 1]

  study.swap_layers(0, 1)
  expect study.sand_wells() == [1, 0, 1]

  // The clay was added under the other well.
  study.switch_soil(2)
  expect study.sand_wells() == [1, 0, 0, 1]
}
