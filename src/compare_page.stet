// Every scenario against the measurements.
import extra/term_ui as ui
import ./app { App }
import ./forecast { Forecast }
import ./palette
import ./plots
import ./sheet { Cell, Cursor, Heading, Sheet }

// The table's border and headings take this many rows, and it scrolls beyond this many scenarios.
const frame_rows = 4
const scenarios_in_view = 6

pub fn show(state: App) {
  plots.sinking(state)
  selected = state.forecast() else return
  forecasts = state.book.forecasts.value
  labels = state.scenario_labels()
  headings: List<Heading> = [
    Heading { top: "Scenario", is_text: true },
    Heading { top: "Miss", bottom: "mm" },
    Heading { top: "Bias", bottom: "mm" },
    Heading { top: "", is_text: true },
    Heading { top: "Sunk by", bottom: "{selected.last_year()}, mm" },
    Heading { top: "Rebounded", bottom: "mm" },
    Heading { top: "To come", bottom: "mm" },
  ]

  var title = match selected.fit {
    some(fit) => "Fit to {fit.years.with_noun("measured year", "measured years")}"
    none => "No measurements to fit"
  }

  if state.study().zero_year is some(zero) { title.add(" (zero year: {zero})") }

  height = frame_rows + min(forecasts.size, scenarios_in_view)
  ui.panel(title, height: :fixed(height), padding: (1, 0), () => {
    Sheet { headings, rows: forecasts.size, cursor: Cursor { row: state.scenario } }.show(row => {
      [Cell { text: labels[row].short(), style: palette.scenario(row) }]
        + figures(forecasts[row], forecasts).map(text => Cell { text })
    })
  })
}

fn figures(found: Forecast, all: [Forecast]) -> List<Text> {
  fit_figures: List<Text> = if found.fit is some(fit) {
    is_best = all.all(other => other.fit is some(rival) and fit.squares <= rival.squares)
    [fit.typical_miss().to_fixed(1), fit.bias().to_fixed(1), if is_best { "best fit" } else { "" }]
  } else {
    ["–", "–", ""]
  }

  fit_figures + [
    "{found.account.latest().surface.total}",
    "{found.rebound()}",
    "{found.outlook.surface.millimeters}",
  ]
}

pub fn handle_keys(edit state: App) {
  if ui.is_pressed(:up) { state.step_scenario(-1) }
  if ui.is_pressed(:down, help: "scenario") { state.step_scenario(1) }
}

pub fn hint(state: App) -> Str {
  if state.forecast() is none {
    return "Add some years on the Water page, to compare scenarios."
  }

  "Miss is the root mean square error. A positive bias means too much sinking."
}
