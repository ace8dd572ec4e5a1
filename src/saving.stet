// Saving and quitting, as the writer sees them. Changes are saved without being asked for, so the
// only questions are about a save that has failed.
import extra/term_ui as ui
import ./document { Document }

const interval = 1s

pub data Saving { document: Document, is_asking: Bool = false }

pub fn Saving.status(self, text: Str) -> Str {
  if @document.problem is not none { return "NOT SAVED" }
  if text == @document.text { "saved" } else { "saving" }
}

pub fn Saving.handle_events(edit self, text: Str) {
  if ui.every("save", interval) { _ = @document.save(text) }
  if ui.is_pressed(:char('s'), mods: :ctrl) { @is_asking = not @document.save_now(text) }
  if ui.is_pressed(:char('q'), mods: :ctrl) {
    if @document.save(text) { ui.quit() } else { @is_asking = true }
  }

  if @document.problem is none { @is_asking = false }
  if @is_asking { @ask(text) }
}

fn Saving.ask(edit self, text: Str) {
  problem = copy @document.problem else return
  ui.dialog("not saved", "Not saved", width: :fixed(64), gap: 1, () => {
    ui.text("The procedure isn't saved: {problem.message()}.")
    ui.row(gap: 1, () => {
      if ui.button("back", "Keep editing") or ui.is_pressed(:escape) { @is_asking = false }
      if problem == :changed_by_another and ui.button("overwrite", "Overwrite it") {
        _ = @document.save(text, overwrites_others: true)
      }

      // main prints a procedure that it can't save.
      if ui.button("quit", "Quit and print my text") { ui.quit() }
    })
  })
}
