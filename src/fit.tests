import ./study { Sinking, Year }

fn readings_of(measurements: [Sinking?]) -> List<Reading> {
  List.filled_by(measurements.size, at => {
    Reading { year: Year(2000 + at), measured: measurements[at], depths: [] }
  })
}

test "the misses are averaged over the measured years alone" {
  fit = judge(readings_of([none, 9, none, 37]), 2000, 2000, [0, 10, 20, 30])
    else panic("it has a fit")
  expect fit.years == 2 and fit.typical_miss() == 5 and fit.bias() == -3
}

test "a measurement of 0 counts, and with no measurements there's no fit" {
  expect judge(readings_of([none, 0]), 2000, 2000, [0, 7])
    == Fit { years: 1, misses: 7, squares: 49 }
  expect judge(readings_of([none, none]), 2000, 2000, [0, 7]) is none
}

test "each year's sinking is counted from the zero year's, even before it" {
  fit = judge(readings_of([-48, 0, 96]), 2001, 2000, [50, 100, 200])
  expect fit == Fit { years: 3, misses: 2, squares: 20 }
}

test "neither an unmeasured row nor the sinking in its year matters" (
  years: List<(Sinking?, i32, i32)>,
) {
  readings = readings_of(years.map(year => year.0))

  // These start in the zero year, whose sinking does matter.
  sinking = [7] + years.map(year => Int(year.1))
  altered = [7] + years.map(year => Int(if year.0 is none { year.2 } else { year.1 }))
  measured = readings.filter(reading => reading.measured is not none)
  expect judge(readings, 1999, 1999, sinking) == judge(measured, 1999, 1999, altered)
}
