// What the screen shows, and what each key does.
import extra/term_ui as ui
import extra/tui { Style }
import ./app { App }
import ./finishing { Output }
import ./machine { Event, Machine, Move, Tally }
import ./reference
import ./saving { Saving }
import ./text_pane { flag_style, muted }

// This runs again after every key or timer, so the state only changes inside a handler.
pub fn show(edit app: App, edit saving: Saving, output: Output) {
  saving.handle_events(app.text)
  if ui.is_pressed(:char('n'), mods: :ctrl) { app.go_to_next_flag() }
  if ui.is_pressed(:char('d'), mods: :ctrl) { app.draft_reassembly() }
  if ui.is_pressed(:char('p'), mods: :ctrl) { app.finish() }
  if ui.is_pressed(:function(1)) { app.show_help() }
  if ui.is_pressed(:function(2)) { app.show_parts(0) }
  ui.on_event(event => app.edit_text(event))

  ui.row(height: :fill, () => {
    title = if app.catalog.title.is_empty() { "Procedure" } else { app.catalog.title[..] }
    ui.panel(copy title, width: :fill, () => text_pane.show(edit app))
    ui.panel(
      "On the bench",
      width: :percent(34),
      padding: (1, 0),
      () => bench(app.machine_at_caret()),
    )
  })

  ui.panel("This sentence", height: :fixed(4), padding: (1, 0), () => current_sentence(app))
  status_line(app, saving)
  ui.label("F1 help  F2 parts  ^D draft reassembly  ^N next flag  ^P finish  ^Q quit", style: muted)
  match app.mode {
    :editing => {}
    :confirming(_) => confirm_draft(edit app)
    :finished(instructions) => finishing.show(edit app, output, instructions)
    :parts(selected) => reference.show_parts(edit app, selected)
    :help => reference.show_help(edit app)
  }
}

fn confirm_draft(edit app: App) {
  ui.dialog("confirm draft", "Draft again?", gap: 1, () => {
    ui.text("This replaces the Reassembly section, with anything that you've written in it.")
    ui.row(gap: 1, () => {
      if ui.button("keep", "Keep it") or ui.is_pressed(:escape) { app.resume_editing() }
      if ui.button("replace", "Replace it") { app.confirm_draft() }
    })
  })
}

fn status_line(app: App, saving: Saving) {
  ui.row(gap: 2, () => {
    if app.notice.is_empty() and saving.document.problem is some(problem) {
      ui.label("Press ^S: {problem.message()}", style: flag_style, width: :fill)
    } else {
      ui.label(app.notice, style: Style { bold: true }, width: :fill)
    }

    flagged = app.review.flagged_count()
    if flagged > 0 { ui.label("{flagged} flagged", style: flag_style) }
    ui.label(
      saving.status(app.text),
      style: if saving.document.problem is none { muted } else { flag_style },
    )
  })
}

fn bench(current: Machine) {
  if current.tallies.all(tally => tally.on_bench == 0) { ui.label("Nothing", style: muted) }
  for id, level in current.levels {
    if level.is_full { continue }
    ui.text("The {current.fluids[id].name} is empty", style: Style { color: :yellow })
  }

  // The latest come first, in case there's no room for them all.
  ids = List
    .filled_by(current.parts.size, id => id)
    .sorted_by(id => -current.tallies[id].removed_at)
  for id in ids {
    count = current.tallies[id].on_bench
    if count == 0 { continue }
    if current.parts[id].is_single_use {
      ui.label("{pieces(current, id, count)} (replace)", style: Style { color: :yellow })
    } else {
      ui.label(pieces(current, id, count))
    }
  }

  tally_list("Discarded", current, ids, tally => tally.discarded)
  tally_list("New parts fitted", current, ids, tally => tally.replacements)
}

fn tally_list(title: Str, current: Machine, ids: [Int], count_of: fn(Tally) -> Int) {
  listed = ids.filter(id => count_of(current.tallies[id]) > 0)
  if listed.is_empty() { return }
  ui.label("")
  ui.label(title, style: Style { bold: true })
  for id in listed { ui.label(pieces(current, id, count_of(current.tallies[id]))) }
}

fn pieces(current: Machine, id: Int, count: Int) -> Text {
  "{count} {current.parts[id].noun(count)}"
}

fn current_sentence(app: App) {
  step = app.current_step() else return
  if not step.flags.is_empty() {
    flows = step.events.filter(event => event is not :move(_))
    lines = step.flags + flows.map(event => describe(event, app.review.end))
    ui.text(lines.join(" "), style: flag_style)
  } else if step.events.is_empty() {
    ui.label("No part moves.", style: muted)
  } else {
    ui.text(step.events.map(event => describe(event, app.review.end)).join(" "))
  }
}

fn describe(event: Event, current: Machine) -> Text {
  match event {
    :move(move) => describe_move(move, current)
    :drain(id) => "The {current.fluids[id].name} is drained."
    :fill(id) => "The {current.fluids[id].name} is filled."
  }
}

fn describe_move(move: Move, current: Machine) -> Text {
  journey = match move.action {
    :remove => "machine → bench"
    :discard => "bench → bin"
    :refit => "bench → machine"
    :fit_new => "new → machine"
    :reach => "within reach"
  }

  "{pieces(current, move.part, move.count)}: {journey}."
}
