// Starting, opening a study, exporting and quitting, in the real main.
import ./keys { ctrl_c }

with main

test "q quits, the terminal is put back, and the next run carries on" {
  // If the q were lost, the program would rightly keep running.
  run_as_written()
  Stdin.after(1s, "cq")
  expect main() == 0 and Terminal.mode is :normal
  expect Stdout.out.contains("Borehole") and saved_layers() == ["Clay"]

  Stdin.after(1s, "sq")
  expect main() == 0 and saved_layers() == ["Clay", "Sand"]
}

test "Ctrl-C isn't a success, but it loses nothing" {
  run_as_written()
  Stdin.after(1s, "c{ctrl_c}")
  expect main() == 130 and saved_layers() == ["Clay"]
}

test "after SIGTERM the terminal is put back, and the last edit is saved" {
  run_as_written()  // If the signal were lost, the program would rightly keep running.
  Stdin.after(990ms, "c")
  Signals.after(1s, :term)
  _ = main()
  expect Terminal.mode is :normal and Signals.exit_signal == :term
  expect saved_layers() == ["Clay"]
}

test "the program says so if there's no terminal" {
  Terminal.attached = false
  expect main() == 1 and Log.lines.any(line => line.contains("can't use the terminal"))
}

test "--example starts a study, and never replaces one" {
  run_as_written()
  Env.arguments = ["site", "--example"]
  Stdin.after(1s, "dq")
  expect main() == 0 and saved_layers().size == 5
  expect main() == 1 and saved_layers().size == 5
}

test "a file that isn't a study is left alone" {
  run_as_written()
  Fs.files["site/study.json"] = copy "shopping list".bytes
  expect main() == 1 and Fs.files["site/study.json"] == "shopping list"
  expect Log.lines.any(line => line.contains("isn't a valid study"))
}

test "a file with two scenarios of one name is refused, and left alone" {
  run_as_written()
  twins = `{"layers": [], "scenarios": ["A", "A"], "readings": []}`
  Fs.files["site/study.json"] = copy twins.bytes
  expect main() == 1 and Fs.files["site/study.json"] == twins
  expect Log.lines.any(line => line.contains(`breaks a rule on "scenarios"`))
}

test "a file whose sand has a well that doesn't exist is refused, and left alone" {
  run_as_written()
  version = each("", `"stet_version": 2, `, `"stet_version": 3, `)
  sand =
    `{"name": "Sand", "soil": "sand", "thickness": 1, "stiffness": 1, "drainage": 1, "well": 1}`
  file = "\{{version}\"layers\": [{sand}]}"
  expect json.decode_saved<Study>(file.replace(`"well": 1`, `"well": 0`)).layers.size == 1

  Fs.files["site/study.json"] = copy file.bytes
  expect main() == 1 and Fs.files["site/study.json"] == file
  expect Log.lines.any(line => line.contains("isn't a valid study"))
}

test "a file that can't be opened is left alone" {
  run_as_written()
  Fs.files["site/study.json"] = copy "private".bytes
  Fs.denied = ["site/study.json"]
  expect main() == 1 and Fs.files["site/study.json"] == "private"
  expect Log.lines.any(line => line.contains("can't read the study"))
}

test "e saves the account beside the study" {
  run_as_written()
  Env.arguments = ["site", "--example"]
  Stdin.after(1s, "e")
  Stdin.after(2s, "q")
  expect main() == 0 and Stdout.out.contains("site/account.csv")
  expect io.read_text("site/account.csv").lines().size == 1 + 3 * 96
}

test "the screen says so if the account can't be saved" {
  run_as_written()
  Env.arguments = ["site", "--example"]
  Fs.denied = ["site/account.csv"]
  Stdin.after(1s, "e")
  Stdin.after(2s, "q")
  expect main() == 0 and Stdout.out.contains("wasn't saved") and saved_layers().size == 6
}

test "the example's account.csv and study.json are the same as ever, byte for byte" {
  run_as_written()
  Env.arguments = ["site", "--example"]
  Stdin.after(1s, "eq")
  expect main() == 0
  expect digest_of("account.csv")
    == "946d75a6964fbcea65db2263d31240bd5e3ba0a91a6b616821cd30166716828b"
  expect digest_of("study.json")
    == "1d3ed80e8539d8b779b81c8ac983d54cf0cda3c6a083c7a50fa28f750987ff1e"
}

test "a run with nothing to save or export makes no folder" {
  run_as_written()
  Stdin.after(1s, "eU?q")
  Stdin.after(5s, "q")
  expect main() == 0 and Stdin.scheduled.is_empty() and not io.exists("site")
}
