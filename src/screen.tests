// Runs the view with no terminal and reads what it draws, for other tests.
import json
import extra/term_ui as ui
import ./app { App }
import ./keys { enter, right, tab }
import ./store
import ./study { Study }
import ./view

pub data Screen { state: App, session: ui.Session, text: Text = "" }

pub fn Screen.new(take study: Study) -> Screen {
  var screen = Screen { state: App.new(study), session: ui.Session.new((80, 24)) }
  screen.press("")
  screen
}

// Returns a screen with room for all of a drawn study.
pub fn Screen.roomy(study: Study) -> Screen {
  var screen = Screen.new(study)
  screen.session.resize((130, 30))
  screen.press("")
  screen
}

// Returns the screen of a new run, on the study as this one would save it.
pub fn Screen.reopened(self) -> Screen {
  Screen.new(json.decode_saved<Study>(store.to_json(@state.study())))
}

// Returns the Water page after a study has been typed in from nothing. It has a sand that loses
// 0.981 mm for each meter, under water that falls in one scenario and returns in the other.
pub fn Screen.after_fall_and_return() -> Screen {
  var screen = Screen.new(Study.new())
  screen.press("s{tab}a2000{enter}{right}{right}0{enter}a2001{enter}10{enter}a2002{enter}20{enter}")
  screen.press("nBack{enter}0{enter}")
  screen
}

pub fn Screen.press(edit self, keys: Str) {
  @session.send_keys(keys, uses_alt: false)
  frame = @session.render((edit provider) => with ui.View = edit provider {
    view.show(edit @state, none)
  })

  @text = frame.text()
}

// Whether a line has this text, once each run of spaces is made one.
pub fn Screen.shows(self, text: Str) -> Bool {
  @text.lines().any(line => line.words().list().join(" ").contains(text))
}

// Returns the other cells of a row that starts with `label`, after skipping some that do.
pub fn Screen.row(self, label: Str, skipped: Size = 0) -> List<Text> {
  rows = @text.lines().map(line => line.replace("│", " ").words().map(word => Text(word)))
  copy rows.filter(words => words.first() == label)[skipped][1..]
}

pub fn whole_numbers(cells: [Text]) -> List<Int> {
  cells.map(cell => cell.to_int() else panic("{cell} isn't a whole number"))
}

// Returns the words of each layer's row, in the panel whose title has this text.
fn Screen.layer_rows(self, title: Str) -> List<List<Text>> {
  lines = @text.lines()
  top = lines.find_where(line => line.contains(title)) else panic("no panel is called {title}")
  lines[top + 3..][..@state.study().layers.size].map(line => {
    line.replace("│", " ").words().map(word => Text(word))
  })
}

pub fn Screen.well_column(self) -> List<Text> {
  @layer_rows("Borehole").map(words => words[words.size - 1])
}

pub fn Screen.totals(self) -> List<Int> {
  @layer_rows("Sinking by").map(words => {
    words.filter_map(word => word.to_int()).first() else panic("a row has figures")
  })
}

pub const to_well_column = right.repeat(7)
