// The screen around each page, and the keys that work on all of them.
import extra/term_ui as ui
import ./app { App }
import ./layers_page
import ./palette
import ./sheet

// This runs again after every key, so the state only changes inside a handler.
pub fn show(edit state: App) {
  title_bar(state)
  layers_page.show(state)
  ui.label(state.layer_field().meaning, style: palette.muted)
  handle_keys(edit state)
  ui.key_help()
}

fn title_bar(state: App) {
  ui.row(gap: 1, padding: (1, 0), () => {
    ui.label("Why the Ground Sinks", style: palette.strong)
    ui.spacer()
    name = sheet.short(state.study().scenarios[state.scenario])
    ui.label("[ {name} ]", style: palette.scenario(state.scenario))
  })
}

fn handle_keys(edit state: App) {
  layers_page.handle_keys(edit state)
  if ui.is_pressed(:char('[')) { state.step_scenario(-1) }
  if ui.is_pressed(:char(']'), help: "scenario") { state.step_scenario(1) }
  if ui.is_pressed(:char('q'), help: "quit") { ui.quit() }
}
