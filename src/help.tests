import ./keys { escape, tab }
import ./older
import ./screen { Screen }
import ./study { Study }

test "? lists the keys, and nothing is edited behind the list" {
  var screen = Screen.new(older.example())
  screen.press("?d")
  expect screen.shows("move the layer up or down") and screen.state.study() == older.example()
  screen.press(escape)
  expect not screen.shows("move the layer up or down")
}

test "the wells' keys are listed, and the whole list fits" {
  var screen = Screen.new(older.example())
  screen.press(tab)
  expect screen.shows("Wells: w next, N copy, R rename, X remove")
  screen.press("?")
  expect screen.shows("w next well") and screen.shows("N R X copy, rename or remove the well")
  expect screen.shows("< > swap the well with the one before or after")
  expect screen.shows("while typing Up, Down, Tab, Shift-Tab accept and move")
  expect screen.shows("Tab, Shift-Tab next or previous page")
    and screen.shows("Account: v")
    and screen.shows("escape close")
}

test "q closes the list of keys, and only another q quits" {
  var screen = Screen.new(Study.new())
  screen.press("?q")
  expect not screen.shows("move the layer up or down") and not screen.session.has_quit()
  screen.press("q")
  expect screen.session.has_quit()
}
