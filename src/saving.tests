// When the real main writes study.json, checks it or leaves it alone, and what it does if that
// fails.
import tasks
import ./app { App }
import ./example
import ./keys { ctrl_c, down, enter, right, shift_tab, tab }
import ./layer { Layer, Meters }
import ./main { saved_layers, study_in }
import ./older

with main

// Runs main, and `other` beside it. Returns main's exit code.
fn main_beside<E>(other: fn() fails E) -> u8 {
  codes = tasks.map([true, false], is_main => {
    if is_main { return main.main() }
    other()
    u8(0)
  })

  codes[0]
}

test "the zero year is saved like any edit" {
  run_as_written()
  Stdin.after(1s, "{tab}a2000{enter}a2010{enter}q")
  expect main.main() == 0 and Store.open("site").saved.zero_year is none

  Stdin.after(1s, "{tab}{down}zq")
  expect main.main() == 0 and Store.open("site").saved.zero_year == 2010

  Stdin.after(1s, "eq")
  expect main.main() == 0 and io.read_text("site/account.csv").contains("Measured since 2010 (mm)")
}

test "wells are saved like any edit" {
  run_as_written()
  Stdin.after(
    1s,
    "s{tab}a2000{enter}NDeep{enter}{right}{right}9{enter}{shift_tab}"
      + right.repeat(7)
      + "2{enter}q",
  )
  expect main.main() == 0
  saved = Store.open("site").saved
  expect saved.wells == ["Well 1", "Deep"] and saved.layers[0].well == 1

  Stdin.after(1s, "{tab}Xq")
  expect main.main() == 0
  later = Store.open("site").saved
  expect later.wells == ["Deep"] and later.layers[0].well == 0 and later.readings[0].depths == [[9]]
}

test "the order of the wells is saved like any edit" {
  run_as_written()
  Stdin.after(1s, "s{tab}a2000{enter}NTable{enter}{right}{right}9{enter}q")
  expect main.main() == 0

  Stdin.after(1s, "{tab}>q")
  expect main.main() == 0
  saved = Store.open("site").saved
  expect saved.wells == ["Table", "Well 1"] and saved.layers[0].well == 1
  expect saved.readings[0].depths == [[9, none]]
}

test "an edit is on the disk within half a second, without quitting" {
  run_as_written()
  Stdin.after(1s, "c")
  Stdin.after(1010ms, "s")
  Stdin.after(5s, "q")
  expect main_beside(() => {
    _ = tasks.sleep(1510ms)
    expect saved_layers() == ["Clay", "Sand"]
  }) == 0
}

test "a study that can't be saved is warned of, and printed at the end" {
  run_as_written()
  Fs.free_bytes = 0
  Stdin.after(1s, "c")
  Stdin.after(2s, "q")
  expect main.main() == 1
  expect Stdout.out.contains("Not saved") and Stdout.out.contains(`"soil": "clay"`)
  expect not Stdout.out.contains("unsaved-") and not Log.lines.any(line => line.contains("kept"))
}

test "a save that failed is tried again, with no key pressed" {
  run_as_written()
  Fs.free_bytes = 0
  Stdin.after(1s, "c")
  Stdin.after(5s, "q")
  expect main_beside(() => {
    _ = tasks.sleep(2s)
    expect Stdout.out.contains("Not saved") and saved_layers().is_empty()
    Fs.free_bytes = 1_000_000
    _ = tasks.sleep(1s)
    expect saved_layers() == ["Clay"]
  }) == 0
}

test "if another program changes the file, both its work and the student's are kept" {
  run_as_written()
  Stdin.after(1s, "c")
  Stdin.after(3s, "s")
  Stdin.after(5s, "q")
  expect main_beside(() => {
    _ = tasks.sleep(2s)
    io.save("site/study.json", "someone else's")
  }) == 1

  expect Fs.files["site/study.json"] == "someone else's" and Stdout.out.contains("Not saved")
  expect Stdout.out.contains(`"soil": "clay"`) and Stdout.out.contains(`"soil": "sand"`)
}

fn marine_clay_in(name: Str) -> Meters? { (try study_in(name)).layers[0].thickness }

test "closing the second of two windows loses the work of neither" {
  run_as_written()
  Fs.files["site/study.json"] = copy older.first_file.bytes
  Fs.files["site/unsaved-1.json"] = copy "from another day".bytes
  Stdin.after(2s, "{right}{right}16{enter}")
  Stdin.after(3990ms, "17{enter}")
  Signals.after(4s, :hup)
  _ = main_beside(() => {
    _ = tasks.sleep(1s)
    var first = Store.open("site"), edited = older.example()
    edited.set_layer(0, Layer { ..edited.layers[0], thickness: 15 })
    first.save("site", edited)
  })

  expect marine_clay_in("study.json") == 15 and marine_clay_in("unsaved-2.json") == 17
  expect Stdout.out.contains("unsaved-2.json")
  expect Fs.files["site/unsaved-1.json"] == "from another day"
    and not io.exists("site/unsaved-3.json")

  io.make_folders("fresh")
  io.copy_file("site/unsaved-2.json", "fresh/study.json")
  expect Store.open("fresh").saved.layers[0].thickness == 17
}

type Obstacle = replaced | older_copy | cut_short | deleted | denied | made_a_folder

// As cp would, this writes even in the middle of a save, which `io.save` refuses to do.
fn overwrite_study(bytes: [u8]) { Fs.files["site/study.json"] = copy bytes }

fn Obstacle.raise(self) {
  if self is :deleted | :made_a_folder { io.remove("site/study.json") }
  match self {
    :replaced => overwrite_study("someone else's")
    :older_copy => overwrite_study(store.to_json(example.jakarta()))
    :cut_short => overwrite_study(io.read("site/study.json").first_items(20))
    :deleted => {}
    :denied => Fs.denied = ["site/study.json"]
    :made_a_folder => io.make_folders("site/study.json")
  }
}

type Exit = quit | interrupt | hangup | terminate

// A key waits its turn, but a signal overtakes any key that's waiting for a save to end. So it
// comes late enough for the last key to have become an edit, and well before that's due to be
// saved.
fn Exit.follow(self, last_key: Duration) {
  match self {
    :quit => Stdin.after(last_key + 10ms, "q")
    :interrupt => Stdin.after(last_key + 10ms, ctrl_c)
    :hangup => Signals.after(last_key + 30ms, :hup)
    :terminate => Signals.after(last_key + 30ms, :term)
  }
}

// Each edit follows the last by up to half a second, which is either side of a save.
data Edit { is_undo: Bool, pause: u8 }
type Edits = List<Edit> where 1 <= it.size <= 5

test "whatever stops the saving and however the run ends, the last study is in one new file" (
  obstacle: Obstacle,
  edits: Edits,
  exit: Exit,
  are_taken: [Bool; 3],
) {
  set_time_limit(120s)
  run_as_written()
  for at, is_taken in are_taken {
    if is_taken {
      Fs.files["site/unsaved-{at + 1}.json"] = copy "older work".bytes
    }
  }

  // One clay is saved, and a second is added once that can't be done any more.
  Stdin.after(1s, "c")
  Stdin.after(3s, "c")
  var now = 3500ms, layers = 2
  for change in edits {
    now += 2ms * (Int(change.pause) + 1)
    Stdin.after(now, if change.is_undo { "u" } else { "c" })
    layers = if change.is_undo { max(layers - 1, 0) } else { layers + 1 }
  }

  exit.follow(now)
  code = main_beside(() => {
    _ = tasks.sleep(2s)
    obstacle.raise()
  })

  expect code == 1 and Stdout.out.contains(`"scenarios"`)
  number = (are_taken.find(false) else 3) + 1
  expect study_in("unsaved-{number}.json")?.layers.size == layers
  expect Log.lines.any(line => line.contains("unsaved-{number}.json"))
  for at in 0..5 {
    if at + 1 != number {
      kept = Fs.files.get("site/unsaved-{at + 1}.json")
      expect if are_taken.get(at) == true { kept == "older work".bytes } else { kept is none }
    }
  }
}

test "a study.json that changes after the last edit is noticed, with no key pressed" {
  run_as_written()
  Env.arguments = ["site", "--example"]
  obstacle = each(Obstacle.older_copy, Obstacle.deleted, Obstacle.cut_short)
  Stdin.after(1s, "c")
  Stdin.after(5s, "q")
  expect main_beside(() => {
    _ = tasks.sleep(2s)
    obstacle.raise()
    spoiled = copy Fs.files.get("site/study.json")
    _ = tasks.sleep(2s)
    expect Stdout.out.contains("Not saved") and Stdout.out.contains("unsaved-1.json")
    expect study_in("unsaved-1.json")?.layers.size == 7

    _ = tasks.sleep(2s)
    expect Fs.files.get("site/study.json") == spoiled
  }) == 1

  expect Stdout.out.contains(io.read_text("site/unsaved-1.json"))
}

test "a study.json that changes just before the run ends is noticed" {
  run_as_written()
  Env.arguments = ["site", "--example"]
  Stdin.after(1s, "c")
  each(Exit.all).follow(2100ms)
  expect main_beside(() => {
    _ = tasks.sleep(2100ms)
    Obstacle.older_copy.raise()
  }) == 1

  expect study_in("unsaved-1.json")?.layers.size == 7
  expect study_in("study.json") == example.jakarta()
}

test "whenever study.json is spoiled, a run that made edits never ends without its study" (
  obstacle: Obstacle,
  moment: u8,
  edits: Edits,
  lingers: u8,
  exit: Exit,
) {
  set_time_limit(120s)
  run_as_written()
  var expected = App.new(Study.new()), now = 2s
  Fs.files["site/study.json"] = store.to_json(expected.study()).into_bytes()
  for change in [Edit { is_undo: false, pause: 0 }] + edits {
    now += 2ms * (Int(change.pause) + 1)
    Stdin.after(now, if change.is_undo { "u" } else { "c" })
    if change.is_undo { expected.undo() } else { expected.add_layer(:clay) }
  }

  // That's before, among or after the edits.
  spoiled = 1900ms + 20ms * Int(moment)
  exit.follow(max(now, spoiled) + 10ms * Int(lingers))
  code = main_beside(() => {
    _ = tasks.sleep(spoiled)
    obstacle.raise()
  })

  is_saved = obstacle is not :denied and study_in("study.json") == expected.study()
  expect (code == 1) == not is_saved
  if not is_saved {
    expect study_in("unsaved-1.json") == expected.study()
    expect Stdout.out.contains(store.to_json(expected.study()))
  }
}

test "the work is kept even if the whole folder is removed, or the only edit was undone at once" {
  run_as_written()
  Fs.files["site/study.json"] = store.to_json(example.jakarta()).into_bytes()
  (keys, layers) = each(("c", 7), ("cu", 6))
  Stdin.after(1s, keys)
  Stdin.after(3s, "q")
  expect main_beside(() => {
    _ = tasks.sleep(2s)
    io.remove_tree("site")
  }) == 1

  expect study_in("unsaved-1.json")?.layers.size == layers and not io.exists("site/study.json")
}

test "an example that was saved is watched without an edit, until its file is put back" {
  run_as_written()
  Env.arguments = ["site", "--example"]
  Stdin.after(6s, "q")
  expect main_beside(() => {
    _ = tasks.sleep(1s)
    io.rename("site/study.json", "aside.json")
    _ = tasks.sleep(2s)
    expect Stdout.out.contains("Not saved") and study_in("unsaved-1.json") == example.jakarta()
    io.rename("aside.json", "site/study.json")
  }) == 0
}

test "however the run ends, a study.json that was left alone raises no alarm" {
  run_as_written()
  Stdin.after(1s, "c")

  // That's before, during and after one of the checks.
  exit = each(Exit.all)
  exit.follow(1960ms + 2ms * each(0..25))
  expect main.main() == if exit is :quit { 0 } else { 130 }
  expect not Stdout.out.contains("Not saved") and not Stdout.out.contains(`"scenarios"`)
  expect saved_layers() == ["Clay"] and io.list_names("site") == ["study.json"]
}

test "a window that only looks stays quiet when another saves" {
  run_as_written()
  Fs.files["site/study.json"] = store.to_json(example.jakarta()).into_bytes()
  Stdin.after(1s, "{tab}{tab}{tab}{tab}u")
  each(Exit.quit, Exit.hangup).follow(6s)
  code = main_beside(() => {
    _ = tasks.sleep(2s)
    var app = App.new(example.jakarta())
    var second = Saving.new("site", Store.open("site"), app.study())
    app.add_layer(:clay)
    second.save(app.book)
  })

  expect code == if Signals.exit_signal is none { 0 } else { 130 }
  expect not Stdout.out.contains("Not saved") and saved_layers().size == 7
  expect io.list_names("site") == ["study.json"]
}

test "one unsaved file is kept up to date while saves fail, and is left when they work again" {
  run_as_written()
  Stdin.after(2s, "c")
  Stdin.after(3s, "c")
  Stdin.after(6s, "c")
  Stdin.after(8s, "q")
  expect main_beside(() => {
    _ = tasks.sleep(1s)
    for (pause, layers) in [(2510ms, 2), (2s, 3)] {
      Fs.denied = ["site/study.json"]
      _ = tasks.sleep(pause)
      expect study_in("unsaved-1.json")?.layers.size == layers
      Fs.denied = []
      _ = tasks.sleep(1s)
      expect saved_layers().size == layers
    }
  }) == 0

  expect io.list_names("site") == ["study.json", "unsaved-1.json"]
}

test "the screen stops naming the unsaved file once that has fallen behind" {
  var app = App.new(example.jakarta()), run = Saving.new("site", Store.open("site"), app.study())
  Fs.denied = ["site/study.json"]
  run.save(app.book)
  expect run.problem?.kept_in == "unsaved-1.json"

  Fs.free_bytes = 0
  app.add_layer(:clay)
  run.save(app.book)
  expect run.problem is some(problem) and problem.kept_in is none
  expect study_in("unsaved-1.json") == example.jakarta()
}
