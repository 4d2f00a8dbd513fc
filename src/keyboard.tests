// Keys that arrive together.
import ./example
import ./keys {
  backspace, ctrl_c, ctrl_underscore, down, enter, escape, home, left, right, shift_tab, tab, up,
}
import ./layer { Layer, Meters }
import ./main
import ./screen { Screen }
import ./store { Store }
import ./studies
import ./study { Study, Year }

with main

// Opens the study, types these keys `pause` apart, and returns the study that's saved.
fn after_typing(study: Study, keys: [Text], pause: Duration) -> Study {
  Fs.files["site/study.json"] = store.to_json(study).into_bytes()
  Stdin.scheduled = []
  if pause == 0s {
    Stdin.after(1s, keys.join(""))
  } else {
    for at, key in keys { Stdin.after(1s + pause * at, key) }
  }

  Stdin.after(3s + pause * keys.size, ctrl_c)
  expect main.main() == if Stdin.scheduled.is_empty() { 130 } else { 0 }
  Store.open("site").saved
}

// This study is quick to calculate.
fn two_of_everything() -> Study {
  var study = studies.with_wells(2, [Layer.typical(:sand), Layer.typical(:sand)])
  study.copy_scenario(0, "Second")
  for year in [2000, 2001] { _ = study.add_year(Year(year)) }
  study
}

// Esc and one of these is how a key such as an arrow begins, which is the limit in README.md.
const arrow_starts: List<Text> = ["[", "O"]

test "Esc cancels even if the next keys arrive with it" {
  run_as_written()
  (next, thicknesses) = each((down, [Meters(14), 5]), ("", [Meters(5), 12]))
  saved = after_typing(example.jakarta(), [right, right, "9", escape, next, "5", enter], 0s)
  expect saved.layers[..2].map(layer => layer.thickness) == thicknesses[..]
}

test "whichever key follows Esc at once, the canceled value isn't saved" {
  set_time_limit(120s)
  run_as_written()
  next = "{Char(u8(each(32..128)))}"
  keys: List<Text> = [right, right, "98", escape, next] + each(["5", enter], [enter, enter])
  saved = after_typing(two_of_everything(), keys, 0s)
  expect not store.to_json(saved).contains(`"thickness": 98`)
  if not arrow_starts.has(next) {
    expect saved == after_typing(two_of_everything(), keys, 100ms)
  }
}

test "Esc, ] and a number are three keys, whether they come in one read or in several" {
  run_as_written()
  keys: List<Text> = [tab, right, right, "9", escape, "]", "5", enter]
  saved = after_typing(two_of_everything(), keys, each(0s, 10ms, 100ms))
  expect saved.readings[0].depths == [[none, none], [5, none]]
}

test "a prompt starts afresh, however soon it follows one that was canceled" {
  run_as_written()
  keys: List<Text> = [right, right, "9", left, escape, "9", "5", enter]
  expect after_typing(two_of_everything(), keys, each(0s, 100ms)).layers[0].thickness == 95
}

// The keys that matter most to a prompt are here twice.
const typing: List<Text> = [
  escape,
  escape,
  enter,
  enter,
  "9",
  "9",
  "5",
  ".",
  backspace,
  tab,
  shift_tab,
  up,
  down,
  right,
  left,
  home,
  ctrl_underscore,
  "]",
  "[",
  "P",
  "X",
  "N",
  "w",
  "a",
  "c",
  "d",
  "u",
  "?",
]

type Choices = List<u8> where it.size <= 16

test "the same keys give the same study, however fast they're typed" (
  is_on_water_page: Bool,
  choices: Choices,
) {
  set_time_limit(120s)
  run_as_written()
  var keys: List<Text> = [if is_on_water_page { tab } else { "" }, right, right, "7"]
  for choice in choices {
    key = typing[choice % typing.size]
    if keys.last() != escape or not arrow_starts.has(key) { keys.push(key) }
  }

  keys.push(enter)
  expect after_typing(two_of_everything(), keys, 0s)
    == after_typing(two_of_everything(), keys, 100ms)
}

test "Esc cancels even if [ and another of the program's keys run into it" {
  var screen = Screen.new(Study.new())
  next = each("0123456789.-[]<>?acdenqrsuvwxzNRUX{tab}{enter}{backspace}".char_list())
  screen.press("c" + right.repeat(2) + "98{escape}[{next}")
  expect screen.state.prompt is none or screen.state.prompt?.draft != "98"
  screen.press(enter)
  expect screen.state.study().layers[0].thickness == 10
}

test "Esc cancels even if [ or O runs into it, and no key follows" {
  var screen = Screen.new(studies.clays(1))
  screen.press("{right}{right}98{escape}" + each("[", "O"))
  expect screen.state.prompt is none and screen.state.study() == studies.clays(1)
}
