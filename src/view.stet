// What the screen shows, and what each key does.
import extra/term_ui as ui
import ./parts { Catalog }

pub fn show(catalog: Catalog) {
  ui.panel(catalog.title, height: :fill, () => {
    for part in catalog.parts { ui.label("{part.quantity} {part.noun(part.quantity)}") }
  })

  if ui.is_pressed(:char('q'), mods: :ctrl, help: "quit") { ui.quit() }
  ui.key_help()
}
