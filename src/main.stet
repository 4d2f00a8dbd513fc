// sinking FOLDER [--example]
//
// Opens the study in FOLDER on the terminal, and saves it there as it's edited.
import cli
import file_changes { Snapshot }
import io
import json
import screen_io { ScreenIo }
import terminal
import extra/term_ui as ui
import ./app { App }
import ./example
import ./keyboard { Keyboard }
import ./report
import ./saving { Duty, Saving }
import ./spare { Spare }
import ./store { Store }
import ./study { Study }
import ./view

// Shows which layers of the ground compress as the groundwater falls. The study is kept in FOLDER,
// which is made if it's missing.
data Options {
  folder: cli.File,
  example: Bool,  // start a new study from made-up figures like Jakarta's
}

Options is cli.Cli { folder as "FOLDER" }

// How long the program has to finish after a signal such as SIGTERM.
const time_to_stop = 5s
const save_interval = 250ms
const check_interval = 1s

// Apart from the export, a file is only replaced if it still holds what this run knows of, and
// never before the study has been read.
claim never uses files except [
  file_changes.snapshot,
  Snapshot.replace_if_unchanged,
  io.make_folders,
  io.save_new,
  export,
]

claim before Snapshot.replace_if_unchanged(_, _, _, _) { Store.open returned _ }
claim before io.save_new(_, _, _) { Store.open returned _ }

type Failure { message: LogLine }
type State { app: App, saving: Saving }

fn load(folder: Path, is_example: Bool) -> State {
  opened = Store.open(folder) catch e {
    fail Failure {
      message: match e {
        io.Error(problem) => "can't read the study: {problem}"
        json.Error(problem) => "study.json isn't a valid study: {problem}"
      },
    }
  }

  if is_example and opened.saved != Study.new() {
    fail Failure { message: "that folder already has a study, so leave out --example" }
  }

  app = App.new(if is_example { example.jakarta() } else { opened.saved })
  State { saving: Saving.new(folder, opened, app.study()), app }
}

// A timer only runs for as long as each pass of the view asks for it.
fn is_due(duty: Duty) -> Bool {
  if duty is :leave_alone { return false }

  is_write_due = duty is :write and ui.every("save", save_interval)
  ui.every("check", check_interval) or is_write_due
}

fn export(folder: Path, edit app: App) {
  path: Path = "{folder}/account.csv"
  {
    io.make_folders(folder)
    io.save(path, report.to_csv(app.book))
    app.notice = :info("Saved every scenario's account in {path.display()}")
  } catch e {
    app.notice = :problem("The account wasn't saved: {e}")
  }
}

fn work_on_screen(folder: Path, edit state: State) -> ui.Ending {
  // Once the screen is left, a signal ends the program at once. So by then every edit is in
  // one of the two files, unless both have failed.
  claim after ui.run<State>(_, _, _) returned _ { Saving.save called }
  claim state.saving.is_kept(state.app.study())
    or state.saving.has_failed_twice() and Spare.keep failed _

  options = keyboard.ui_options()
  ending = ui.run(edit state, options, (edit draft, edit provider) => with ui.View = edit provider {
    view.show(edit draft.app, draft.saving.problem)
    if replace(edit draft.app.wants_export, false) { export(folder, edit draft.app) }
    if is_due(draft.saving.duty(draft.app.book)) { draft.saving.save(draft.app.book) }
  })

  // If a signal has canceled this task, only a cleanup may write.
  as_cleanup(() => state.saving.save(state.app.book))
  ending
}

fn run(folder: Path, is_example: Bool) -> ui.Ending {
  // However the student quits, the run only succeeds if its last save did.
  claim if succeeds { Saving.save_or_print returned _ }

  var state = load(folder, is_example)
  (ending, received) = terminal.full_screen(time_to_stop, screen => with ScreenIo = screen.io() {
    with ScreenIo = Keyboard {} { work_on_screen(folder, edit state) }
  }) catch e {
    fail Failure { message: "can't use the terminal: {e}" }
  }

  // If a signal stopped the program, it exits by that signal once main has returned.
  if received is some(signal) { Signals.exit_with_signal(signal) }

  state.saving.save_or_print(state.app.book) catch e {
    if state.saving.problem?.kept_in is some(name) {
      fail Failure {
        message: "can't save the study, so it's printed above, and kept in {name}: {e}",
      }
    }

    fail Failure { message: "can't save the study, so it's printed above: {e}" }
  }

  ending
}

fn main() -> u8 {
  options = cli.read<Options>("sinking") catch e { return cli.report(e) }
  ending = run(options.folder.path(), options.example) catch failure {
    return io.report(1, "sinking: {failure.message}")
  }

  match ending {
    :quit => 0
    :interrupted => 130  // as a shell reports Ctrl-C
  }
}
