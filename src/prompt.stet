// The line on which a cell's value is typed.
import extra/term_ui as ui
import ./app { App }
import ./fields { Target }
import ./keyboard
import ./palette

// As in a spreadsheet, Enter edits the value that's there, and a number starts a new one.
pub fn open_on_keys(edit state: App, target: Target) {
  if ui.is_pressed(:enter, help: "edit") { state.ask(target) }
  for char in "0123456789.-".chars {
    if ui.is_pressed(:char(char)) { state.ask(target, "{char}") }
  }
}

pub fn show(edit state: App) {
  var is_entered = false
  if edit state.prompt is some(prompt) {
    ui.row(gap: 1, () => {
      ui.label("{prompt.target.question()}:", style: palette.strong)
      is_entered = ui.text_input("prompt", edit prompt.draft)
      ui.label("Enter accepts, Esc cancels", style: palette.muted)
    })
  }

  if is_entered { state.answer() }
  if state.prompt is some(prompt) and prompt.target.is_cell() {
    if ui.is_pressed(:up) { state.answer_and_move(:up) }
    if ui.is_pressed(:down) { state.answer_and_move(:down) }
    if ui.is_pressed(:tab) { state.answer_and_move(:right) }
    if ui.is_pressed(:tab, mods: :shift) { state.answer_and_move(:left) }
  }

  ui.on_event(event => {
    if not keyboard.begins_with_escape(event) { return false }
    state.prompt = none
    true
  })
}
