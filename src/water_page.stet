// The table of years, with what was measured and each scenario's levels in one well.
import extra/term_ui as ui
import extra/tui { Style }
import ./app { App }
import ./faces
import ./palette
import ./plots
import ./prompt
import ./sheet { Cell, Heading, Sheet }

// The table's border, its arrows, and its first two columns.
const fixed_width = 19
const usual_depth_width = 7
const min_chart_width = 24

// The charts get the room that the table doesn't need.
pub fn show(state: App) {
  study = state.study()
  labels = state.scenario_labels()
  scenarios = List.filled_by(labels.size, index => {
    style = Style { ..palette.scenario(index), bold: index == state.scenario }
    labels[index].heading(style)
  })

  width =
    fixed_width + scenarios.sum(heading => max(heading.width(), usual_depth_width) + sheet.gap)
  headings = [Heading { top: "Year" }, Heading { top: "Measured", bottom: "mm" }] + scenarios
  years = Sheet { headings, rows: study.readings.size, cursor: state.water_cursor }

  ui.with_size((columns, _) => ui.row(height: :fill, () => {
    has_charts = columns - width >= min_chart_width
    table_width: ui.Length = if has_charts { :fixed(Size(width)) } else { :fill }
    ui.panel("Depth to water, m", width: table_width, padding: (1, 0), () => {
      ui.label(state.well_title(), style: palette.strong)
      years.show(row => cells(state, row))
      if faces.first_to_drain_to(state.well, study.layers) is none {
        ui.text("No layer drains to {sheet.short(study.wells[state.well])}.")
      }

      if study.zero_year is some(zero) { ui.label("Zero year: {zero}") }

      // The bottom line has no room for these in 80 columns.
      ui.text("Wells: w next, N copy, R rename, X remove", style: palette.muted)
      ui.text("< > move the well", style: palette.muted)
    })

    if has_charts {
      ui.column(width: :fill, () => {
        plots.water(state)
        plots.sinking(state)
      })
    }
  }))
}

fn cells(state: App, row: Size) -> List<Cell> {
  reading = state.study().readings[row]
  var line: List<Cell> = [Cell { text: "{reading.year}" }]
  line.push(
    if reading.measured is some(sinking) {
      Cell { text: "{sinking}" }
    } else {
      Cell { text: "–", style: palette.muted }
    }
  )

  for scenario, forecast in state.book.forecasts.value {
    depth = forecast.depths[state.well][reading.year - forecast.first_year].text()
      .without_trailing_zeros()
    line.push(
      if reading.depths[scenario][state.well] is none {
        Cell { text: "~{depth}", style: palette.muted }
      } else {
        Cell { text: depth }
      }
    )
  }

  line
}

pub fn handle_keys(edit state: App) {
  sheet.steer(move => state.move_cursor(move))
  if state.water_target() is some(target) {
    prompt.open_on_keys(edit state, target)
    if target is not :year(_) and (ui.is_pressed(:delete) or ui.is_pressed(:backspace)) {
      _ = state.set(target, "")
    }
  }

  if ui.is_pressed(:char('a'), help: "+year") { state.ask(:new_year) }
  if ui.is_pressed(:char('n'), help: "+scenario") { state.ask(:new_scenario(state.scenario)) }
  if state.water_target() is not none and ui.is_pressed(:char('d'), help: "delete") {
    state.remove_year()
  }

  if state.water_target() is not none and ui.is_pressed(:char('z')) { state.choose_zero_year() }
  if ui.is_pressed(:char('r')) { state.ask(:scenario_name(state.scenario)) }
  if ui.is_pressed(:char('x')) { state.remove_scenario() }
  if ui.is_pressed(:char('w')) { state.next_well() }
  if ui.is_pressed(:char('N')) { state.ask(:new_well(state.well)) }
  if ui.is_pressed(:char('R')) { state.ask(:well_name(state.well)) }
  if ui.is_pressed(:char('X')) { state.remove_well() }
  if ui.is_pressed(:char('<')) { state.move_well(-1) }
  if ui.is_pressed(:char('>')) { state.move_well(1) }
}

// Returns what the cell at the cursor means.
pub fn hint(state: App) -> Str {
  match state.water_target() {
    none => "Press a to add a year. The ground is taken to be at rest in the first."
    some(:year(_)) => "Skip any years you like. Add one in the future to see what's ahead."
    some(:measured(_)) =>
      "Total sinking since the zero year (z). Del blanks it, and the fit leaves it out."
    else => "Meters down to the water. Del blanks it, and ~ marks a level that's filled in."
  }
}
