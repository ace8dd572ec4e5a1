// Shows the finished instructions, and writes them to their file.
import io
import extra/term_ui as ui
import extra/tui { Style }
import ./app { App }

// `inputs` are the files that the instructions mustn't replace.
pub data Output { path: Path, inputs: List<Path> }

pub fn show(edit app: App, output: Output, instructions: Str) {
  ui.dialog(
    "finished",
    "Finished instructions",
    width: :percent(100),
    height: :percent(100),
    () => {
      lines = instructions.lines()
      ui.scroll_list("lines", lines.size, index => {
        line = lines[index]
        ui.text(if line.is_empty() { " " } else { line }, style: Style {
          bold: line.starts_with("#"),
        })
      })

      ui.separator()
      ui.text("Enter writes {output.path.display()}, replacing any that's there. Esc goes back.")
      if ui.is_pressed(:escape) { app.resume_editing() }
      if ui.is_pressed(:enter) {
        app.resume_editing()
        app.notice = output.write(instructions) catch e { "Not written: {e}" }
      }
    },
  )
}

// Returns what to tell the writer.
fn Output.write(self, instructions: Str) -> Text {
  claim before io.save(_, _) { Output.is_an_input returned false }

  if @is_an_input() {
    return "Not written: that would replace one of your own files."
  }

  io.save(@path, instructions)
  "Wrote {@path.display()}."
}

fn Output.is_an_input(self) -> Bool {
  for input in @inputs {
    // Only `is_within` sees that two paths are one before the file exists.
    if io.is_same_file(input, @path) or io.is_within(@path, input) { return true }
  }

  false
}
