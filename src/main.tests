// These tests run the real main on a fake terminal. Time is simulated, so waiting takes no time.
import sockets { FakeSignals }
import system { FakeDisk, FakeEnv, FakeLog, FakeStdin, FakeStdout }
import tasks
import unix { FakeTerminal }

with Env = FakeEnv { vars: Map(), arguments: ["site"] },
  Fs, Disk, FileInfo, FileControl = FakeDisk.new(),
  Log = FakeLog.new(),
  Signals = FakeSignals.new(),
  Stdin = FakeStdin { input: [], stays_open: true },
  Stdout, Console = FakeStdout.new(),
  Terminal = FakeTerminal.new()

fn saved_layers() -> List<Text> {
  Store.open("site").saved.layers.map(layer => Text(layer.name))
}

test "q quits, the terminal is put back, and the next run carries on" {
  // If the q were lost, the program would rightly keep running.
  run_as_written()
  Stdin.after(1s, "cq")
  expect main() == 0 and Terminal.mode is :normal
  expect Stdout.out.contains("Borehole") and saved_layers() == ["Clay"]

  Stdin.after(1s, "sq")
  expect main() == 0 and saved_layers() == ["Clay", "Sand"]
}

test "Ctrl-C isn't a success, but it loses nothing" {
  run_as_written()
  Stdin.after(1s, "c\x03")
  expect main() == 130 and saved_layers() == ["Clay"]
}

test "after SIGTERM the terminal is put back, and the last edit is saved" {
  run_as_written()  // If the signal were lost, the program would rightly keep running.
  Stdin.after(990ms, "c")
  Signals.after(1s, :term)
  _ = main()
  expect Terminal.mode is :normal and Signals.exit_signal == :term
  expect saved_layers() == ["Clay"]
}

test "it says so if there's no terminal" {
  Terminal.attached = false
  expect main() == 1 and Log.lines.any(line => line.contains("can't use the terminal"))
}

test "--example starts a study, and never replaces one" {
  run_as_written()
  Env.arguments = ["site", "--example"]
  Stdin.after(1s, "dq")
  expect main() == 0 and saved_layers().size == 5
  expect main() == 1 and saved_layers().size == 5
}

test "a file that isn't a study is left alone" {
  run_as_written()
  Fs.files["site/study.json"] = copy "shopping list".bytes
  expect main() == 1 and Fs.files["site/study.json"] == "shopping list"
  expect Log.lines.any(line => line.contains("isn't a valid study"))
}

test "a file with two scenarios of one name is refused, and left alone" {
  run_as_written()
  twins = `{"layers": [], "scenarios": ["A", "A"], "readings": []}`
  Fs.files["site/study.json"] = copy twins.bytes
  expect main() == 1 and Fs.files["site/study.json"] == twins
  expect Log.lines.any(line => line.contains(`breaks a rule on "scenarios"`))
}

test "a study that can't be saved is warned of, and printed at the end" {
  run_as_written()
  Fs.free_bytes = 0
  Stdin.after(1s, "c")
  Stdin.after(2s, "q")
  expect main() == 1
  expect Stdout.out.contains("Not saved") and Stdout.out.contains(`"soil": "clay"`)
}

test "a file that can't be opened is left alone" {
  run_as_written()
  Fs.files["site/study.json"] = copy "private".bytes
  Fs.denied = ["site/study.json"]
  expect main() == 1 and Fs.files["site/study.json"] == "private"
  expect Log.lines.any(line => line.contains("can't read the study"))
}

// Runs main, and `other` beside it. Returns main's exit code.
fn main_beside<E>(other: fn() fails E) -> u8 {
  codes = tasks.map([true, false], is_main => {
    if is_main { return main() }
    other()
    u8(0)
  })

  codes[0]
}

test "an edit is on the disk within half a second, without quitting" {
  run_as_written()
  Stdin.after(1s, "c")
  Stdin.after(1010ms, "s")
  Stdin.after(5s, "q")
  expect main_beside(() => {
    _ = tasks.sleep(1510ms)
    expect saved_layers() == ["Clay", "Sand"]
  }) == 0
}

test "a save that failed is tried again, with no key pressed" {
  run_as_written()
  Fs.free_bytes = 0
  Stdin.after(1s, "c")
  Stdin.after(5s, "q")
  expect main_beside(() => {
    _ = tasks.sleep(2s)
    expect Stdout.out.contains("Not saved") and saved_layers().is_empty()
    Fs.free_bytes = 1_000_000
    _ = tasks.sleep(1s)
    expect saved_layers() == ["Clay"]
  }) == 0
}

test "if another program changes the file, both its work and the student's are kept" {
  run_as_written()
  Stdin.after(1s, "c")
  Stdin.after(3s, "s")
  Stdin.after(5s, "q")
  expect main_beside(() => {
    _ = tasks.sleep(2s)
    io.save("site/study.json", "someone else's")
  }) == 1

  expect Fs.files["site/study.json"] == "someone else's" and Stdout.out.contains("Not saved")
  expect Stdout.out.contains(`"soil": "clay"`) and Stdout.out.contains(`"soil": "sand"`)
}

test "e saves the account beside the study" {
  run_as_written()
  Env.arguments = ["site", "--example"]
  Stdin.after(1s, "e")
  Stdin.after(2s, "q")
  expect main() == 0 and Stdout.out.contains("site/account.csv")
  expect io.read_text("site/account.csv").lines().size == 1 + 3 * 96
}

test "it says so if the account can't be saved" {
  run_as_written()
  Env.arguments = ["site", "--example"]
  Fs.denied = ["site/account.csv"]
  Stdin.after(1s, "e")
  Stdin.after(2s, "q")
  expect main() == 0 and Stdout.out.contains("wasn't saved") and saved_layers().size == 6
}
