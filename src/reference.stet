// The pages that a writer looks things up in: the table of parts, and the help.
import extra/term_ui as ui
import extra/tui { Style }
import ./app { App }
import ./machine { Machine }

table Column | title: Str   | width: ui.Length | align: ui.Align {
  part       | "Part"       | :at_most(26)     | :left
  stock      | "Stock"      | :fit             | :right
  new        | "+ New"      | :fit             | :right
  fitted     | "= Fitted"   | :fit             | :right
  on_bench   | "+ Bench"    | :fit             | :right
  discarded  | "+ Bin"      | :fit             | :right
  blocked_by | "Blocked by" | :fill            | :left
}

pub fn show_parts(edit app: App, selected: Size) {
  current = app.machine_at_caret()
  page(edit app, "Parts at the caret", :function(2), (edit shown) => {
    columns = Column.all.map(column => ui.TableColumn {
      title: column.title,
      width: column.width,
      align: column.align,
    })

    // The fluids come after the parts.
    part_count = current.parts.size
    row = ui.table_list(
      "parts",
      columns,
      part_count + current.fluids.size,
      selected,
      (at, index) => {
        column = Column.all[index]
        text = if at < part_count {
          cell(current, at, column)
        } else {
          fluid_cell(current, at - part_count, column)
        }

        ui.label(text, align: column.align)
      },
    )

    shown.show_parts(row)
  })
}

fn cell(current: Machine, id: Size, column: Column) -> Text {
  part = current.parts[id]
  tally = current.tallies[id]
  match column {
    :part => if part.is_single_use { "{part.name} (replace)" } else { copy part.name }
    :stock => "{part.quantity}"
    :new => "{tally.replacements}"
    :fitted => "{tally.fitted}"
    :on_bench => "{tally.on_bench}"
    :discarded => "{tally.discarded}"
    :blocked_by => {
      cover = current.fitted_cover(id) else return ""
      copy current.parts[cover].noun(current.tallies[cover].fitted)
    }
  }
}

fn fluid_cell(current: Machine, id: Size, column: Column) -> Text {
  match column {
    :part => copy current.fluids[id].name
    :stock => current.fluids[id].amount.spell()
    :fitted => if current.levels[id].is_full { "full" } else { "empty" }
    :new | :on_bench | :discarded | :blocked_by => ""
  }
}

const help = """
  # Keys
  ^D  draft the reassembly         ^P  preview and write the instructions
  ^N  go to the next flag          F2  count every part at the caret
  ^Z  undo      ^R  redo           ^K  cut to the line's end    ^Y  paste
  Tab complete a part's name       Ctrl-Home, Ctrl-End  go to either end
  ^Q  quit      ^S  save now (changes are also saved every second)

  # Sentences
  Remove the four cover screws.    or unscrew, withdraw, take off, lift out
  Lever out the seal.              or pry, drift, draw, scrape, peel, cut
  Discard the seal.                or scrap, bin, throw away
  Refit two of the screws.         or fit, install, put back, press in
  Fit a new seal.                  adds it to the parts to order
  Replace the seal.                or renew: the old one out, a new one in
  Inspect the bearing.             or clean, measure, oil, tighten
  Fill with 1.8 L of oil.          or refill: scroll down for fluids

  Steps can be joined: “Remove and discard the seal, then fit a new one.”
  So can parts: “Remove the drain plug with its sealing washer.”
  A part turns cyan when the editor has understood a step that names it.
  It skips (asides), # headings, and lines with Note:, Caution: or Warning:.

  # Fluids
  A listed fluid starts full, and is empty once its drain has come off.
  Until then, “Drain the oil” is flagged, as is removing what holds it.
  To fill it, refit all that keeps it in, and remove its filler. Then write
  “Refill the oil” or “Fill the gearbox with oil”, and it's ordered too.
  “Change the oil” is flagged: write the steps. “Top up” changes nothing.
  The bench names each empty fluid, and a draft fills them last.
  """

pub fn show_help(edit app: App) {
  page(edit app, "Help", :function(1), (edit _) => {
    lines = help.lines()
    ui.scroll_list("help", lines.size, index => {
      ui.label(lines[index].trim_prefix("# "), style: Style { bold: lines[index].starts_with("#") })
    })
  })
}

// The key that opened a page closes it too.
fn page(edit app: App, title: Str, key: tui.Key, content: fn(edit App)) {
  ui.dialog(title, "{title} (Esc closes)", width: :percent(100), height: :percent(100), () => {
    content(edit app)
    if ui.is_pressed(:escape) or ui.is_pressed(key) { app.resume_editing() }
  })
}
