// The line on which a cell's value is typed.
import extra/term_ui as ui
import ./app { App }
import ./fields { Target }
import ./palette

// As in a spreadsheet, Enter edits the value that's there, and a number starts a new one.
pub fn open_on_keys(edit state: App, target: Target) {
  if ui.is_pressed(:enter, help: "edit") { state.ask(target) }
  for char in "0123456789.-".chars {
    if ui.is_pressed(:char(char)) { state.ask(target, "{char}") }
  }
}

pub fn show(edit state: App) {
  var is_entered = false
  if edit state.prompt is some(prompt) {
    ui.row(gap: 1, () => {
      ui.label("{prompt.target.question()}:", style: palette.strong)
      is_entered = ui.text_input("prompt", edit prompt.draft)
      ui.label("Enter accepts, Esc cancels", style: palette.muted)
    })
  }

  if is_entered { state.answer() }
  if ui.is_pressed(:escape) { state.prompt = none }
}
