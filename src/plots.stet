// The two charts of the scenarios. The selected scenario is drawn over the others.
import extra/term_ui as ui
import extra/tui { Style }
import ./app { App }
import ./chart { Chart, Line, Mark }
import ./forecast { Forecast }
import ./palette

pub fn water(state: App) {
  ui.panel("Water, m below ground", width: :fill, height: :fill, () => {
    ui.label(state.well_title(), style: palette.strong)
    plot(state, [], found => found.depths[state.well].map(depth => F64(depth)))
  })
}

pub fn sinking(state: App) {
  ui.panel("Sinking, mm (● measured)", width: :fill, height: :fill, () => {
    plot(state, measurements(state), found => {
      found.account.entries.map(entry => F64(entry.surface.total))
    })
  })
}

// The measurements are drawn from where the selected scenario is in the zero year.
fn measurements(state: App) -> List<Mark> {
  selected = state.forecast() else return []
  zero = state.study().zero_year else return []
  at_zero = selected.account.entries[zero - selected.first_year].surface.total
  state.study().readings.filter_map(reading => {
    Mark { year: reading.year, value: F64(at_zero + try reading.measured) }
  })
}

fn plot(state: App, marks: [Mark], values: fn(Forecast) -> List<F64>) {
  selected = state.forecast() else return
  var lines = List<Line>()
  for index, other in state.book.forecasts.value {
    if index != state.scenario {
      lines.push(Line { values: values(other), style: palette.scenario(index) })
    }
  }

  lines.push(Line {
    values: values(selected),
    style: Style { ..palette.scenario(state.scenario), bold: true },
  })

  Chart { first_year: selected.first_year, last_year: selected.last_year(), lines, marks }.show()
}
