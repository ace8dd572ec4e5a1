// A Session runs the view with no terminal.
import io
import system { FakeDisk }
import ./document { Document }
import ./parts { Catalog }
import ./review
import ./samples { gearbox, housing, oiled, opened, opening, trap }

with Fs, Disk, FileInfo, FileControl = FakeDisk.new()

const up = "\x1b[A"
const down = "\x1b[B"
const to_end = "\x1b[1;5F"

type Desk { app: App, saving: Saving, session: ui.Session }

fn Desk.new(procedure: Str, size: (Int, Int) = (80, 20)) -> Desk {
  Desk {
    app: App.new(housing(), procedure),
    saving: Saving { document: Document.open("repair.txt") },
    session: ui.Session.new(size),
  }
}

fn desk_for(catalog: Catalog, procedure: Str) -> Desk {
  Desk { ..Desk.new("", (80, 24)), app: App.new(catalog, procedure) }
}

fn Desk.frame_after(edit self, keys: Str) -> tui.Frame {
  output = Output { path: "repair.md", inputs: [] }
  @session.send_keys(keys)
  @session.render((edit provider) => with ui.View = edit provider {
    show(edit @app, edit @saving, output)
  })
}

// Returns the text on the screen after these keys are typed.
fn Desk.press(edit self, keys: Str) -> Text { @frame_after(keys).text() }

test "the bench follows the caret" {
  var desk = Desk.new("# Removal\nRemove the cover screws.\nRemove the cover.\nDiscard the seal.")
  expect desk.press("").contains("│ Nothing")
  screws_off = desk.press(down)
  expect screws_off.contains("│ 4 cover screws  ") and not screws_off.contains("│ 1 cover")
  expect screws_off.contains("4 cover screws: machine → bench.")
  expect desk.press(down).contains("│ 1 cover  ")
  expect desk.press(down).contains("Discarded")
  expect not desk.press(up).contains("Discarded")
}

test "the bench lists the latest parts first, and then what's discarded and what's new" {
  screen = desk_for(gearbox(), "{opened}Replace the seal.").press(to_end)
  bench = screen.lines().filter_map(line => line.cut_text("││").1?.trim_suffix("│").trim())
  expect bench.filter(line => not line.is_empty())
    == ["1 cover", "4 cover screws", "Discarded", "1 seal", "New parts fitted", "1 seal"]
}

test "a step is flagged as it's typed, and the flag goes when it's mended" {
  var desk = Desk.new("")
  flagged = desk.press("Remove the cover.")
  expect flagged.contains("! Remove the cover.")
  expect flagged.contains("Can't reach the cover: the cover screws are still fitted.")
  expect not desk.press("\x01Remove the cover screws.\r").contains("!")
  expect desk.app.text == "Remove the cover screws.\nRemove the cover."
}

test "undo and redo" {
  var desk = Desk.new(opening)
  expect desk.press("{to_end}\x1b[200~Remove the seal.\x1b[201~").contains("1 seal (replace)")
  expect not desk.press("\x1a").contains("seal") and desk.app.text == opening
  expect desk.press("\x12").contains("1 seal (replace)")
}

test "Ctrl-K cuts a line, which flags the next, and Ctrl-Y brings it back" {
  written = "Remove the cover screws.\nRemove the cover."
  var desk = desk_for(gearbox(), written)
  expect desk.press("\x0b").contains("! Remove the cover.")
  expect desk.app.text == "\nRemove the cover."
  expect not desk.press("\x19").contains("!")
  expect desk.app.text == written and desk.app.review.flagged_count() == 0
}

test "Up and Down keep their column past a short row" {
  var desk = Desk.new("Wait here.\n\nWait there.")
  expect desk.frame_after("\x05{down}{down}").cursor == (13, 3)
}

test "a long procedure scrolls" {
  var desk = Desk.new("First.\n{"Wait.\n".repeat(50)}Last.")
  expect not desk.press("").contains("Last.")

  // A page is 12 rows.
  expect not desk.press("\x1b[6~".repeat(4)).contains("Last.")
  expect desk.press("\x1b[6~").contains("Last.")
  expect desk.press("\x1b[1;5H").contains("First.")
}

const draft_key = "\x04"
const next_flag = "\x0e"

test "Ctrl-N goes round the flagged steps" {
  expect Desk.new(opening).press(next_flag).contains("No step is flagged.")
  var desk = Desk.new("Wait. Remove the lid.\nWait.\nRemove the cap.")
  for name in ["“lid”", "“cap”", "“lid”"] { expect desk.press(next_flag).contains(name) }
}

test "Ctrl-D drafts the reassembly, and one undo takes it back" {
  var desk = Desk.new(opening)
  drafted = desk.press(draft_key)
  expect drafted.contains("Refit the four cover screws (25 Nm).") and drafted.contains("│ Nothing")
  expect desk.press(draft_key).contains("The reassembly is up to date.")
  _ = desk.press("\x1a")
  expect desk.app.text == opening
}

test "with no text, the editor says what to type, and Tab and Ctrl-D change nothing" {
  var desk = desk_for(gearbox(), "")
  expect desk.press("").contains("Type a step, such as “Remove the cover.”")
  expect desk.press("\t").contains("Type the start of a part's name, and then Tab.")
  expect desk.press(draft_key).contains("Nothing is off the machine.")
  expect desk.app.text == ""
}

test "a draft is refused if a count would read as a part's name" {
  catalog = parts.parse("part: way valve\nquantity: 2\npart: two way valve")
  var desk = desk_for(catalog, "Remove both way valves.")
  expect desk.press(draft_key).contains("Can't draft: a count would read as a part's name.")
  expect desk.app.text == "Remove both way valves."
}

test "a draft waits for a flagged step to be mended" {
  var desk = Desk.new("Wait.\nRemove the cover.")
  expect desk.press(draft_key).contains("Mend this step") and desk.app.caret() == 6
}

test "a reassembly that's there is only replaced once that's confirmed" {
  written = "{opening}# Reassembly\nMy own words.\n"
  var desk = Desk.new(written)
  expect desk.press("{draft_key}x").contains("Draft again?")
  expect not desk.press("\r").contains("Draft again?") and desk.app.text == written
  _ = desk.press("{draft_key}\t\r")
  expect desk.app.text.ends_with(
    "# Reassembly\nRefit the cover.\nRefit the four cover screws (25 Nm).\n"
  )
}

const finish_key = "\x10"

test "Ctrl-P says what's left to do, and then shows the instructions" {
  expect Desk.new("Remove the cover.").press(finish_key).contains("Mend this step before finishing")
  var desk = Desk.new("{opening}Discard the seal.")
  expect desk.press(finish_key).contains("Not finished: the cover screws are still to be fitted.")
  expect desk.press("{draft_key}{finish_key}").contains("- 1 seal, part number R-20")
  expect not desk.press("\x1b").contains("R-20") and not Fs.files.has("repair.md")
}

test "F2 counts every part at the caret" {
  var desk = Desk.new("Remove two cover screws. Replace one.")
  rows =
    desk.press("{to_end}\x1bOQ").lines().map(line => line.trim_prefix("│").words().list().join(" "))
  expect rows.has("cover screw 4 1 3 1 1 │") and rows.has("seal (replace) 1 0 1 0 0 cover │")
  expect desk.press("{down}\x1bOQ").contains("This sentence")
}

test "F1 shows the help, where typing changes nothing" {
  var desk = Desk.new("")
  expect desk.press("\x1bOPx").contains("draft the reassembly") and desk.app.text == ""
  expect desk.press("\x1b").contains("This sentence")
}

test "Tab completes a part's name" {
  var desk = Desk.new("")
  expect desk.press("Remove a co\t").contains("cover screw, cover")
  expect desk.press(" s\t.").contains("Remove a cover screw.")
}

type Side = Int where 1 <= it <= 90

// This runs on whatever text and screen size, and fails on any panic.
test "the review always matches the text" (
  start: Text,
  picks: [u8; 24],
  columns: Side,
  rows: Side,
) {
  keys: List<Str> = [
    opening,
    "Discard the seal. ",
    "é歯\u{301}",
    "\r",
    "\t",
    "\x7f",
    "\x1b[3~",
    "\x1b[D",
    up,
    down,
    to_end,
    "\x1b[5~",
    "\x1a",
    "\x12",
    "\x0b",
    "\x19",
    draft_key,
    next_flag,
    finish_key,
    "\x1bOP",
    "\x1bOQ",
    "\x1b",
  ]

  var desk = Desk.new(start, (columns, rows))
  for pick in picks {
    key = keys[pick % keys.size]
    _ = desk.press(if key == opening { "\x1b[200~{key}\x1b[201~" } else { copy key })
    expect desk.app.review.steps == review.Review.new(housing(), desk.app.text).steps
  }
}

type Meddling = types | saves | another_writes | another_deletes

test "after Ctrl-S, the file has my text unless the screen says that it isn't saved" (
  events: [Meddling; 8],
) {
  var desk = Desk.new("")
  _ = desk.press("Mine.\x13")
  for event in events {
    match event {
      :types => _ = desk.press(".")
      :another_writes => io.save("repair.txt", "Theirs.")
      :another_deletes => io.remove("repair.txt")
      :saves => {
        is_theirs = io.exists("repair.txt") and io.read_text("repair.txt") == "Theirs."
        expect desk.press("\x13").contains("Overwrite it") == is_theirs
        expect io.exists("repair.txt")
        expect io.read_text("repair.txt") == if is_theirs { "Theirs." } else { desk.app.text[..] }
        if is_theirs { _ = desk.press("\x1b") }
      }
    }
  }
}

test "a draft replaces the subsections of the reassembly too, after the usual question" {
  steps = "## Cover\nRefit the cover.\nRefit the cover screws.\n"
  written = "# Removal\n{opening}# Reassembly\n{steps}# Test\nRun the gearbox."
  var desk = Desk.new(written)
  expect desk.press(draft_key).contains("Draft again?") and desk.app.text == written
  _ = desk.press("\t\r")
  expect desk.app.text
    == written.replace(steps, "Refit the cover.\nRefit the four cover screws (25 Nm).\n\n")
  expect desk.app.review.flagged_count() == 0
  _ = desk.press("\x1a")
  expect desk.app.text == written
}

test "the bench names a fluid that's empty at the caret, and the sentence says what emptied it" {
  var desk = desk_for(oiled(), "Wait.\nRemove the drain plug.\nRefit the drain plug.")
  expect not desk.press("").contains("oil")
  drained = desk.press(down)
  expect drained.contains("1 drain plug: machine → bench. The oil is drained.")
  expect drained.contains("│ The oil is empty")
  closed = desk.press(down)
  expect closed.contains("│ The oil is empty") and not closed.contains("drained")
  expect desk_for(oiled(), "Remove a cover screw.")
    .press("")
    .contains("plug first. The oil is drained.")
}

test "the sentence panel says when a fluid is filled" {
  var desk = desk_for(oiled(), "Remove the filler plug. Replace the drain plug.\nRefill the oil.")
  filled = desk.press(to_end)
  expect filled.contains("│ The oil is filled.") and not filled.contains("empty")
}

test "Ctrl-P is refused while a fluid is empty, until Ctrl-D has drafted its filling" {
  var desk = desk_for(oiled(), "Remove the drain plug.\nRefit the drain plug.")
  expect desk.press(finish_key).contains("Not finished: the oil is empty.")
  expect desk.press("{draft_key}{finish_key}").contains("- 1.8 L of oil, part number GX-9000")
}

test "F2 shows whether each fluid is full at the caret" {
  (keys, level) = each(("", "full"), (to_end, "empty"))
  screen = desk_for(oiled(), "Wait.\nRemove the drain plug.").press("{keys}\x1bOQ")
  expect screen.lines().any(line => line.words().list().join(" ").contains("oil 1.8 L {level}"))
}

test "the help explains fluids, in lines that fit the screen" {
  var desk = desk_for(oiled(), "")
  expect desk.press("\x1bOP").contains("scroll down for fluids")
  bottom = desk.press(down.repeat(30))
  expect bottom.contains("a draft fills them last") and not bottom.contains("…")
}

test "a draft that's refused names the spoiled part that can't be reached" {
  var desk = Desk.new("")
  desk.app = App.new(trap(), "Remove the knob.")
  expect desk.press("\x04").contains("Can't draft: removing the spoiled ring would spill a fluid.")
  expect desk.app.text == "Remove the knob."
}
