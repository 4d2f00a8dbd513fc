// The two charts of the scenarios. The selected scenario is drawn over the others.
import extra/term_ui as ui
import extra/tui { Style }
import ./app { App }
import ./chart { Chart, Line, Mark }
import ./forecast { Forecast }
import ./palette

pub fn water(state: App) {
  plot("Water, m below ground", state, [], found => found.depths.map(depth => F64(depth)))
}

pub fn sinking(state: App) {
  marks = state.study().readings.filter_map(reading => {
    Mark { year: reading.year, value: F64(try reading.measured) }
  })

  plot("Sinking, mm (● measured)", state, marks, found => {
    found.account.entries.map(entry => F64(entry.surface.total))
  })
}

fn plot(title: Str, state: App, marks: [Mark], values: fn(Forecast) -> List<F64>) {
  ui.panel(title, width: :fill, height: :fill, () => {
    selected = state.forecast() else return
    var lines = List<Line>()
    for index, other in state.book.forecasts.value {
      if index != state.scenario {
        lines.push(Line { values: values(other), style: palette.scenario(index) })
      }
    }

    lines.push(Line {
      values: values(selected),
      style: Style { ..palette.scenario(state.scenario), bold: true },
    })

    Chart { first_year: selected.first_year, last_year: selected.last_year(), lines, marks }.show()
  })
}
