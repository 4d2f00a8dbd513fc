// A Session runs the view with no terminal.
import ./example
import ./study { Study }

const down = "\x1b[B"
const right = "\x1b[C"

type Screen { state: App, session: ui.Session, text: Text = "" }

fn Screen.new(take study: Study) -> Screen {
  var screen = Screen { state: App.new(study), session: ui.Session.new((80, 24)) }
  screen.press("")
  screen
}

fn Screen.press(edit self, keys: Str) {
  @session.send_keys(keys)
  frame = @session.render((edit provider) => with ui.View = edit provider { show(edit @state) })
  @text = frame.text()
}

// Whether a line has this text, once each run of spaces is made one.
fn Screen.shows(self, text: Str) -> Bool {
  @text.lines().any(line => line.words().list().join(" ").contains(text))
}

test "the layers are shown with what each contributes" {
  var screen = Screen.new(example.jakarta())
  expect screen.shows("Marine clay clay 14 4 1.5 10 2") and screen.shows("sand 12 80 100000 – –")

  // The water falls 67 m, which is 657 kPa, on 12 m of sand at 80 MPa.
  expect screen.shows("Upper sand 98 0 98 0 – ░")
  expect screen.shows("Deep clay 1312 1168 144 440 98 ████████░")
  expect screen.shows("Surface 3983 3325 658 588 85")

  screen.press("[")
  expect screen.shows("[ Refill ]") and screen.shows("Upper sand 0 0 0 0 –")
  expect screen.shows("Surface 1860 1827 33 -31 85")
}

test "the line at the bottom explains the cell" {
  var screen = Screen.new(example.jakarta())
  screen.press(down + right.repeat(3))
  expect screen.shows("Stiffness under a new load.")
}
