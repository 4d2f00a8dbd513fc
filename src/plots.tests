import ./drawn { DrawnStudy }

test "a measurement is drawn as far from the chosen scenario's line as that misses it" (
  sample: DrawnStudy,
) {
  var state = App.new(sample.study())
  for scenario, found in copy state.book.forecasts.value {
    state.select_scenario(scenario)
    gaps = measurements(state).map(mark => {
      F64(found.account.entries[mark.year - found.first_year].surface.total) - mark.value
    })

    expect gaps.size == (found.fit?.years else 0) and gaps.sum() == F64(found.fit?.misses else 0)
  }
}
