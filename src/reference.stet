// The pages that a writer looks things up in: the table of parts, and the help.
import extra/term_ui as ui
import extra/tui { Style }
import ./app { App }
import ./machine { Machine }

table Column | title: Str   | width: ui.Length | align: ui.Align {
  part       | "Part"       | :at_most(26)     | :left
  stock      | "Stock"      | :fit             | :right
  new        | "+ New"      | :fit             | :right
  fitted     | "= Fitted"   | :fit             | :right
  on_bench   | "+ Bench"    | :fit             | :right
  discarded  | "+ Bin"      | :fit             | :right
  blocked_by | "Blocked by" | :fill            | :left
}

pub fn show_parts(edit app: App, selected: Size) {
  current = app.machine_at_caret()
  page(edit app, "Parts at the caret", :function(2), (edit shown) => {
    columns = Column.all.map(column => ui.TableColumn {
      title: column.title,
      width: column.width,
      align: column.align,
    })

    row = ui.table_list("parts", columns, current.parts.size, selected, (id, index) => {
      column = Column.all[index]
      ui.label(cell(current, id, column), align: column.align)
    })

    shown.show_parts(row)
  })
}

fn cell(current: Machine, id: Size, column: Column) -> Text {
  part = current.parts[id]
  tally = current.tallies[id]
  match column {
    :part => if part.is_single_use { "{part.name} (replace)" } else { copy part.name }
    :stock => "{part.quantity}"
    :new => "{tally.replacements}"
    :fitted => "{tally.fitted}"
    :on_bench => "{tally.on_bench}"
    :discarded => "{tally.discarded}"
    :blocked_by => {
      cover = current.fitted_cover(id) else return ""
      copy current.parts[cover].noun(current.tallies[cover].fitted)
    }
  }
}

const help = """
  # Keys
  ^D  draft the reassembly         ^P  preview and write the instructions
  ^N  go to the next flag          F2  count every part at the caret
  ^Z  undo      ^R  redo           ^K  cut to the line's end    ^Y  paste
  Tab complete a part's name       Ctrl-Home, Ctrl-End  go to either end
  ^Q  quit      ^S  save now (changes are also saved every second)

  # Sentences
  Remove the four cover screws.    or unscrew, withdraw, take off, lift out
  Lever out the seal.              or pry, drift, draw, scrape, peel, cut
  Discard the seal.                or scrap, bin, throw away
  Refit two of the screws.         or fit, install, put back, press in
  Fit a new seal.                  adds it to the parts to order
  Replace the seal.                or renew: the old one out, a new one in
  Inspect the bearing.             or clean, measure, oil, tighten

  Steps can be joined: “Remove and discard the seal, then fit a new one.”
  So can parts: “Remove the drain plug with its sealing washer.”
  A part turns cyan when the editor has understood a step that names it.
  It skips (asides), # headings, and lines with Note:, Caution: or Warning:.
  """

pub fn show_help(edit app: App) {
  page(edit app, "Help", :function(1), (edit _) => {
    lines = help.lines()
    ui.scroll_list("help", lines.size, index => {
      ui.label(lines[index].trim_prefix("# "), style: Style { bold: lines[index].starts_with("#") })
    })
  })
}

// The key that opened a page closes it too.
fn page(edit app: App, title: Str, key: tui.Key, content: fn(edit App)) {
  ui.dialog(title, "{title} (Esc closes)", width: :percent(100), height: :percent(100), () => {
    content(edit app)
    if ui.is_pressed(:escape) or ui.is_pressed(key) { app.resume_editing() }
  })
}
