// bendtable
//
// Shows the bend table on the terminal until the member quits, and then prints the marking list.
import cli
import io
import screen_io { ScreenIo }
import terminal
import extra/term_ui as ui
import ./app { App }
import ./marking_list
import ./part { Part }
import ./view

// Works out the flat length and the bend lines of a sheet metal part.
data Options is cli.Cli {}

// How long the program has to finish after a signal such as SIGTERM.
const time_to_stop = 5s

// Takes over the terminal, runs the view until it ends, and then puts the terminal back.
fn run_on_screen(edit app: App) -> ui.Ending {
  (ending, received) = terminal.full_screen(time_to_stop, screen => with ScreenIo = screen.io() {
    ui.run(
      edit app,
      ui.Options { theme: view.theme },
      (edit draft, edit provider) => with ui.View = edit provider { view.show(edit draft) },
    )
  })

  // If a signal stopped the program, it exits by that signal once main has returned.
  if received is some(signal) { Signals.exit_with_signal(signal) }
  ending
}

fn main() -> u8 {
  _ = cli.read<Options>("bendtable") catch e { return cli.report(e) }
  var app = App.new(Part.bracket())
  ending = run_on_screen(edit app) catch e {
    return io.report(1, "bendtable: can't use the terminal: {e}")
  }

  if ending is :interrupted { return 130 }  // as a shell reports Ctrl-C
  io.write_stdout(marking_list.text(app.plan)) catch e {
    return io.report(1, "bendtable: can't print the marking list: {e}")
  }

  0
}
