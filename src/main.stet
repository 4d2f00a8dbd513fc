// sinking FOLDER [--example]
//
// Opens the study in FOLDER on the terminal, and saves it there as it's edited.
import cli
import file_changes { Snapshot }
import io
import json
import screen_io { ScreenIo }
import terminal
import extra/term_ui as ui
import ./app { App, SaveProblem }
import ./example
import ./keyboard { Keyboard }
import ./report
import ./spare { Spare }
import ./store { Store }
import ./study { Study }
import ./view

// Shows which layers of the ground compress as the groundwater falls. The study is kept in FOLDER,
// which is made if it's missing.
data Options {
  folder: cli.File,
  example: Bool,  // start a new study from made-up figures like Jakarta's
}

Options is cli.Cli { folder as "FOLDER" }

// How long the program has to finish after a signal such as SIGTERM.
const time_to_stop = 5s
const save_interval = 250ms
const check_interval = 1s

// Apart from the export, a file is only replaced if it still holds what this run knows of, and
// never before the study has been read.
claim never uses files except [
  file_changes.snapshot,
  Snapshot.replace_if_unchanged,
  io.make_folders,
  io.save_new,
  export,
]

claim before Snapshot.replace_if_unchanged(_, _, _, _) { Store.open returned _ }
claim before io.save_new(_, _, _) { Store.open returned _ }

type Failure { message: LogLine }
type State { app: App, store: Store, spare: Spare = Spare.new() }

// Such a run has no work of its own to lose, so other programs are free to change study.json.
fn State.is_only_looking(self) -> Bool {
  not @app.book.has_edits() and not @store.has_written and @store.holds(@app.study())
}

fn load(folder: Path, is_example: Bool) -> State {
  opened = Store.open(folder) catch e {
    fail Failure {
      message: match e {
        io.Error(problem) => "can't read the study: {problem}"
        json.Error(problem) => "study.json isn't a valid study: {problem}"
      },
    }
  }

  if not is_example { return State { app: App.new(opened.saved), store: opened } }
  if opened.saved != Study.new() {
    fail Failure { message: "that folder already has a study, so leave out --example" }
  }

  State { app: App.new(example.jakarta()), store: opened }
}

// After a failure the student can keep working, and the save is tried again. A save with nothing to
// write checks that the study is still in its file.
fn autosave(folder: Path, edit state: State) {
  if state.is_only_looking() { return }

  is_save_due = not state.store.holds(state.app.study()) and ui.every("save", save_interval)
  if ui.every("check", check_interval) or is_save_due { save(folder, edit state) }
}

fn save(folder: Path, edit state: State) {
  // The screen only names a file that has the present study.
  claim if state.app.save_problem?.kept_in is some(name) {
    state.spare.name == name and state.spare.holds(state.app.study())
  }

  // A run that has made an edit never takes either file on trust.
  claim if state.app.book.has_edits() {
    Store.save returned _ or Spare.keep returned _ or Spare.keep failed _
  }

  state.app.save_problem = none
  if state.is_only_looking() { return }

  state.store.save(folder, state.app.study()) catch e {
    state.app.save_problem = SaveProblem { reason: "{e}" }
    state.spare.keep(folder, state.app.study()) catch _ { return }
    state.app.save_problem = SaveProblem { reason: "{e}", kept_in: state.spare.name }
  }
}

fn export(folder: Path, edit app: App) {
  path: Path = "{folder}/account.csv"
  {
    io.make_folders(folder)
    io.save(path, report.to_csv(app.book))
    app.notice = :info("Saved every scenario's account in {path.display()}")
  } catch e {
    app.notice = :problem("The account wasn't saved: {e}")
  }
}

fn work_on_screen(folder: Path, edit state: State) -> ui.Ending {
  // Once the screen is left, a signal ends the program at once. So by then every edit is in
  // one of the two files, unless both have failed.
  claim after ui.run<State>(_, _, _) returned _ { save called }
  claim state.store.holds(state.app.study())
    or state.app.save_problem is some(problem)
      and (state.spare.holds(state.app.study()) or problem.kept_in is none and Spare.keep failed _)

  // Esc and the next key are two keys, however close together they arrive.
  options = ui.Options { uses_alt: false }
  ending = ui.run(edit state, options, (edit draft, edit provider) => with ui.View = edit provider {
    view.show(edit draft.app)
    if replace(edit draft.app.wants_export, false) { export(folder, edit draft.app) }
    autosave(folder, edit draft)
  })

  // If a signal has canceled this task, only a cleanup may write.
  as_cleanup(() => save(folder, edit state))
  ending
}

fn run(folder: Path, is_example: Bool) -> ui.Ending {
  // However the student quits, the run only succeeds if its last save did.
  claim if succeeds { save_or_print returned _ }

  var state = load(folder, is_example)
  (ending, received) = terminal.full_screen(time_to_stop, screen => with ScreenIo = screen.io() {
    with ScreenIo = Keyboard {} { work_on_screen(folder, edit state) }
  }) catch e {
    fail Failure { message: "can't use the terminal: {e}" }
  }

  // If a signal stopped the program, it exits by that signal once main has returned.
  if received is some(signal) { Signals.exit_with_signal(signal) }

  save_or_print(folder, edit state)
  ending
}

fn save_or_print(folder: Path, edit state: State) {
  claim if succeeds { state.store.holds(state.app.study()) } else { Console.print called }
  claim if succeeds and state.app.book.has_edits() { Store.save returned _ }

  if state.is_only_looking() { return }

  state.store.save(folder, state.app.study()) catch e {
    Console.print(store.to_json(state.app.study()).trim_end())
    if state.app.save_problem?.kept_in is some(name) {
      fail Failure {
        message: "can't save the study, so it's printed above, and kept in {name}: {e}",
      }
    }

    fail Failure { message: "can't save the study, so it's printed above: {e}" }
  }
}

fn main() -> u8 {
  options = cli.read<Options>("sinking") catch e { return cli.report(e) }
  ending = run(options.folder.path(), options.example) catch failure {
    return io.report(1, "sinking: {failure.message}")
  }

  match ending {
    :quit => 0
    :interrupted => 130  // as a shell reports Ctrl-C
  }
}
