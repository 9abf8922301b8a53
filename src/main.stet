// lichen-key [TABLE]
//
// Identifies a lichen from its traits.
import cli
import csv
import io
import screen_io { ScreenIo }
import terminal
import extra/term_ui as ui
import ./app { App }
import ./key_file
import ./look
import ./practice
import ./view

// Identifies a lichen from its traits. TABLE is a CSV file of species and traits. Without one, you
// practice on an invented set.
data Options { file: cli.File? }

Options is cli.Cli { file as "TABLE" }

// How long the program has to finish after a signal such as SIGTERM.
const time_to_stop = 5s

// Takes over the terminal, runs the view until it ends, and then puts the terminal back.
fn run_on_screen(edit app: App) -> ui.Ending {
  (ending, received) = terminal.full_screen(time_to_stop, screen => with ScreenIo = screen.io() {
    ui.run(
      edit app,
      ui.Options { theme: look.theme },
      (edit draft, edit provider) => with ui.View = edit provider { view.show(edit draft) },
    )
  })

  // If a signal stopped the program, it exits by that signal once main has returned.
  if received is some(signal) { Signals.exit_with_signal(signal) }
  ending
}

fn open(file: cli.File?) -> App {
  path = file?.path() else return App.new(practice.key(), :practice)
  App.new(key_file.parse(io.read_text(path)), :file(path.display()))
}

fn main() -> u8 {
  options = cli.read<Options>("lichen-key") catch e { return cli.report(e) }
  var app = open(options.file) catch e {
    return match e {
      io.Error { reason: :not_utf8, .. } =>
        io.report(1, "lichen-key: the table isn't UTF-8 text. Save it as CSV in UTF-8")
      io.Error(problem) => io.report(1, "lichen-key: {problem}")
      csv.ParseError(problem) => io.report(1, "lichen-key: {problem}")
      key_file.Problem(problem) => io.report(1, "lichen-key: {problem}")
    }
  }

  ending = run_on_screen(edit app) catch e {
    return io.report(1, "lichen-key: can't use the terminal: {e}")
  }

  match ending {
    :quit => 0
    :interrupted => 130  // as a shell reports Ctrl-C
  }
}
