// bendtable [--list] [FILE]
//
// Shows the bend table on the terminal until the member quits, and then prints the marking list.
import cli
import io
import json
import screen_io { ScreenIo }
import terminal
import extra/term_ui as ui
import ./app { App }
import ./marking_list
import ./part { Part }
import ./part_file { PartFile }
import ./plan { Plan }
import ./view

// Works out the flat length and the bend lines of a sheet metal part. If FILE is given, the part is
// read from it and saved there as it changes.
data Options {
  list: Bool,  // only print FILE's marking list, and exit with 3 if it isn't ready to cut
  file: cli.File?,
} where not list or file is not none, "--list needs a FILE"

Options is cli.Cli { file as "FILE" }

// How long the program has to finish after a signal such as SIGTERM.
const time_to_stop = 5s
const save_interval = 250ms

type Failure { message: LogLine }
type State { app: App, file: PartFile }

fn load(path: Path) -> PartFile {
  PartFile.load(path) catch e {
    fail Failure {
      message: match e {
        io.Error(problem) => "can't read the part: {problem}"
        json.Error(problem) => "that file doesn't hold a part: {problem}"
      },
    }
  }
}

// After a failure the member can go on working, and the save is tried again.
fn autosave(path: Path, edit state: State) {
  if state.file.saved != state.app.plan.part and ui.every("save", save_interval) {
    state.app.save_error = none
    state.file.save(path, state.app.plan.part) catch e { state.app.save_error = "{e}" }
  }
}

// Takes over the terminal, runs the view until it ends, and then puts the terminal back.
fn run_on_screen(path: Path?, edit state: State) -> ui.Ending {
  options = ui.Options { theme: view.theme }
  (ending, received) = terminal.full_screen(time_to_stop, screen => with ScreenIo = screen.io() {
    ui.run(edit state, options, (edit draft, edit provider) => with ui.View = edit provider {
      view.show(edit draft.app)
      if path is some(named) { autosave(named, edit draft) }
    })
  }) catch e {
    fail Failure { message: "can't use the terminal: {e}" }
  }

  // If a signal stopped the program, it exits by that signal once main has returned.
  if received is some(signal) { Signals.exit_with_signal(signal) }
  ending
}

fn print(text: Str) {
  io.write_stdout(text) catch e { fail Failure { message: "output was lost: {e}" } }
}

fn edit_part(path: Path?) -> u8 {
  file = if path is some(named) { load(named) } else { PartFile.empty() }
  var state = State { app: App.new(file.saved else Part.bracket()), file }
  ending = run_on_screen(path, edit state)

  // The work is saved however it ended, but only a quit prints the list.
  if path is some(named) {
    state.file.save(named, state.app.plan.part) catch e {
      print(part_file.to_json(state.app.plan.part))
      fail Failure { message: "can't save the part, so it's printed above: {e}" }
    }
  }

  if ending is :interrupted { return 130 }  // as a shell reports Ctrl-C
  print(marking_list.text(state.app.plan))
  0
}

fn list_part(path: Path) -> u8 {
  // What's printed and the exit code are both for the part that was read.
  claim if succeeds {
    last load returned file
      and file.saved is some(part)
      and (last print(list) returned _ and list == marking_list.text(Plan.new(part)))
      and result == if plan.can_be_cut(part) { 0 } else { 3 }
  }

  saved = load(path).saved else fail Failure { message: "there's no such file" }
  plan = Plan.new(saved)
  print(marking_list.text(plan))
  if plan.is_ready() { 0 } else { 3 }
}

fn run(options: Options) -> u8 {
  path = options.file?.path()
  if options.list and path is some(named) { list_part(named) } else { edit_part(path) }
}

fn main() -> u8 {
  options = cli.read<Options>("bendtable") catch e { return cli.report(e) }
  run(options) catch failure { io.report(1, "bendtable: {failure.message}") }
}
