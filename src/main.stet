// takeapart PARTS
//
// An editor for repair manuals, which tracks the parts that are off the machine.
import cli
import io
import screen_io { ScreenIo }
import system
import terminal
import extra/term_ui as ui
import ./app { App }
import ./parts { Catalog }
import ./view

// Edits a repair procedure, and tracks which parts are off the machine at each sentence.
data Options {
  parts: cli.File,  // the machine's parts, and what blocks what
}

Options is cli.Cli { parts as "PARTS" }

// How long the program has to finish after a signal such as SIGTERM.
const time_to_stop = 5s

type Failure { message: LogLine }

fn read_catalog(file: cli.File) -> Catalog {
  text = io.read_text(file.path()) catch e { fail Failure { message: "{e}" } }
  parts.parse(text.trim_prefix("\u{feff}")) catch e {
    fail Failure { message: "{file}, line {e.line_number}: {system.unquoted_line(e.message)}" }
  }
}

// Takes over the terminal, runs the view until it ends, and then puts the terminal back.
fn run_on_screen(edit app: App) -> ui.Ending {
  (ending, received) = terminal.full_screen(time_to_stop, screen => with ScreenIo = screen.io() {
    ui.run(
      edit app,
      ui.Options { uses_mouse: false },
      (edit draft, edit provider) => with ui.View = edit provider { view.show(edit draft) },
    )
  }) catch e {
    fail Failure { message: "can't use the terminal: {e}" }
  }

  // If a signal stopped the program, it exits by that signal once main has returned.
  if received is some(signal) { Signals.exit_with_signal(signal) }
  ending
}

fn run(options: Options) -> ui.Ending {
  var app = App.new(read_catalog(options.parts), "")
  run_on_screen(edit app)
}

fn main() -> u8 {
  options = cli.read<Options>("takeapart") catch e { return cli.report(e) }
  ending = run(options) catch e { return io.report(1, "takeapart: {e.message}") }
  match ending {
    :quit => 0
    :interrupted => 130  // as a shell reports Ctrl-C
  }
}
