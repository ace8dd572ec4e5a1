// takeapart PARTS PROCEDURE INSTRUCTIONS
//
// An editor for repair manuals, which tracks the parts that are off the machine.
import cli
import io
import printf
import screen_io { ScreenIo }
import system
import terminal
import extra/term_ui as ui
import ./app { App }
import ./document { Document }
import ./finishing { Output }
import ./parts { Catalog }
import ./saving { Saving }
import ./view

// Edits a repair procedure, and tracks which parts are off the machine at each sentence.
data Options {
  parts: cli.File,         // the machine's parts, and what blocks what
  procedure: cli.File,     // the text to edit, which is created if it's missing
  instructions: cli.File,  // where the finished instructions go, in Markdown
}

Options is cli.Cli {
  parts as "PARTS", procedure as "PROCEDURE", instructions as "INSTRUCTIONS"
}

// How long the program has to finish after a signal such as SIGTERM.
const time_to_stop = 5s

type Failure { message: LogLine }

type State { app: App, saving: Saving, output: Output }

fn read_catalog(file: cli.File) -> Catalog {
  text = io.read_text(file.path()) catch e { fail Failure { message: "{e}" } }
  parts.parse(text.trim_prefix("\u{feff}")) catch e {
    fail Failure { message: "{file}, line {e.line_number}: {system.unquoted_line(e.message)}" }
  }
}

// Takes over the terminal, runs the view until it ends, and then puts the terminal back.
fn run_on_screen(edit state: State) -> ui.Ending {
  (ending, received) = terminal.full_screen(time_to_stop, screen => with ScreenIo = screen.io() {
    ui.run(
      edit state,
      ui.Options { uses_mouse: false },
      (edit draft, edit provider) => with ui.View = edit provider {
        view.show(edit draft.app, edit draft.saving, draft.output)
      },
    )
  }) catch e {
    fail Failure { message: "can't use the terminal: {e}" }
  }

  // If a signal stopped the program, it exits by that signal once main has returned.
  if received is some(signal) { Signals.exit_with_signal(signal) }
  ending
}

fn run(options: Options) -> ui.Ending {
  catalog = read_catalog(options.parts)
  opened = Document.open(options.procedure.path()) catch e { fail Failure { message: "{e}" } }
  var state = State {
    app: App.new(catalog, opened.text),
    saving: Saving { document: opened },
    output: Output {
      path: options.instructions.path(),
      inputs: [options.parts.path(), options.procedure.path()],
    },
  }

  ending = run_on_screen(edit state) catch e {
    save_or_print(edit state)
    fail e
  }

  save_or_print(edit state)
  ending
}

// However the editor ended, the writer's text has to end up somewhere.
fn save_or_print(edit state: State) {
  _ = state.saving.document.save(state.app.text)
  problem = state.saving.document.problem else return
  for line in state.app.text.lines() { Console.print(printf.replace_control_chars(line)) }
  fail Failure {
    message: "the procedure is printed above, since it isn't saved: {system.unquoted_line(problem.message())}",
  }
}

fn main() -> u8 {
  options = cli.read<Options>("takeapart") catch e { return cli.report(e) }
  ending = run(options) catch e { return io.report(1, "takeapart: {e.message}") }
  match ending {
    :quit => 0
    :interrupted => 130  // as a shell reports Ctrl-C
  }
}
