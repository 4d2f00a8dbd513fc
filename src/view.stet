// The screen around each page, and the keys that work on all of them.
import extra/term_ui as ui
import extra/tui { Style }
import ./account_page
import ./app { App, Page }
import ./compare_page
import ./help
import ./layers_page
import ./palette
import ./prompt
import ./saving { SaveProblem }
import ./water_page

// This runs again after every key, so the state only changes inside a handler.
pub fn show(edit state: App, save_problem: SaveProblem?) {
  ui.intercept_keys(_ => {
    state.notice = none
    false
  })

  title_bar(state)
  match state.page {
    :layers => layers_page.show(state)
    :water => water_page.show(state)
    :compare => compare_page.show(state)
    :account => account_page.show(state)
  }

  warnings(state, save_problem)
  status_line(state)
  if state.prompt is not none { return prompt.show(edit state) }

  handle_keys(edit state)
  ui.key_help()
  if state.shows_help { help.show(edit state.shows_help) }
}

// These stay for as long as they're true.
fn warnings(state: App, save_problem: SaveProblem?) {
  if save_problem is some(problem) {
    warning = "Not saved: {problem.reason}. If you quit now, the study will be printed."
    ui.text(warning, style: palette.alarm)
    if problem.kept_in is some(name) {
      ui.text("Your work is kept in {name}, beside study.json.", style: palette.alarm)
    }
  }

  if state.page is :water | :compare and state.study().contradicted_zero_year() is some(zero) {
    warning = "Zero year {zero}'s measurement should be 0. On the Water page, z chooses another."
    ui.text(warning, style: palette.alarm)
  }

  if state.forecast() is some(found) and found.overstrained_layer() is some(index) {
    name = state.layer_labels()[index].short()
    warning = "{name} changes by over a quarter of its thickness: too much to trust."
    ui.text(warning, style: palette.alarm)
  }

  // The comparison, the charts and the export have the other scenarios too.
  labels = state.scenario_labels()
  var others = List<Text>()
  for scenario, found in state.book.forecasts.value {
    if scenario != state.scenario and found.overstrained_layer() is not none {
      others.push(labels[scenario].short())
    }
  }

  if not others.is_empty() {
    warning = "In {others.join(", ")}, a layer changes by over a quarter: too much to trust."
    ui.text(warning, style: palette.alarm)
  }
}

fn status_line(state: App) {
  if state.notice is some(notice) {
    return match notice {
      :info(text) => ui.label(text)
      :problem(text) => ui.label(text, style: palette.alarm)
      :new_sand(well) => ui.label(layers_page.new_sand_message(state, well))
    }
  }

  hint = match state.page {
    :layers => layers_page.hint(state)
    :water => water_page.hint(state)
    :compare => compare_page.hint(state)
    :account => account_page.hint(state)
  }

  ui.label(hint, style: palette.muted)
}

// The scenario's name is cut as little as can be, so the program's is the first thing to go.
fn title_bar(state: App) {
  title = "Why the Ground Sinks "
  name = state.scenario_labels()[state.scenario].whole()

  // That's the pages, the padding and the brackets.
  used = Page.all.sum(page => page.title.size + 2) + 2 + 4
  ui.with_size(height: :fixed(1), (columns, _) => ui.row(padding: (1, 0), () => {
    room = max(columns - used, 0)
    if room >= title.size + tui.display_width(name) { ui.label(title, style: palette.strong) }
    for page in Page.all {
      ui.label(" {page.title} ", style: Style { reverse: page == state.page })
    }

    ui.spacer()
    ui.label("[ {tui.truncate(name, room)} ]", style: palette.scenario(state.scenario))
  }))
}

fn handle_keys(edit state: App) {
  match state.page {
    :layers => layers_page.handle_keys(edit state)
    :water => water_page.handle_keys(edit state)
    :compare => compare_page.handle_keys(edit state)
    :account => account_page.handle_keys(edit state)
  }

  if ui.is_pressed(:tab, help: "page") { state.step_page(1) }
  if ui.is_pressed(:tab, mods: :shift) { state.step_page(-1) }
  if ui.is_pressed(:char('[')) { state.step_scenario(-1) }
  if ui.is_pressed(:char(']')) { state.step_scenario(1) }
  if ui.is_pressed(:char('e'), help: if state.page is :account { "export" } else { "" }) {
    state.request_export()
  }

  if ui.is_pressed(:char('u'), help: "undo") { state.undo() }
  if ui.is_pressed(:char('U')) { state.redo() }
  if ui.is_pressed(:char('?'), help: "keys") { state.shows_help = true }
  if ui.is_pressed(:char('q'), help: "quit") { ui.quit() }
}
