// Types into the built program, PROGRAM, on a terminal of its own, and checks what it draws.
// The machine has 1,000 nested parts, which is several times as many as a large gearbox.
import exec
import io
import net
import settings
import tasks
import extra/tui

// Plays the program's output on `screen`, which is a terminal emulator, until that shows `text`.
fn wait_for(terminal: net.Conn, edit screen: tui.Pane, text: Str) {
  while not screen.frame(0).text().contains(text) {
    output = tasks.limit_waits(10s, () => terminal.next()) catch _ { none }
    _ = screen.push(output else panic("it didn't show {text}, but {screen.frame(0).text()}"))
  }
}

const part_count = 1000

// Every tenth part has to be replaced. The procedure takes off all but the innermost. Each part
// holds a fluid of its own, if there are any, and those all have one drain. If that spoils every
// tenth part, the procedure leaves them all on, for the draft to take off.
fn write_inputs(has_fluids: Bool, is_spoiled: Bool) {
  var parts = "machine: Onion\n", procedure = ""
  if has_fluids {
    parts.add("part: tap\n")
    procedure.add("Remove the tap.\n")
  }

  for n in 1..=part_count {
    if has_fluids {
      parts.add("fluid: grade {n} oil\namount: 0.25 L\ndrain: tap\nheld by: layer {n} ring\n")
    }

    parts.add("part: layer {n} ring\nquantity: 2\nnumber: R{n}\n")
    if n % 10 == 0 { parts.add("replace: yes\n") }
    if n % 10 == 0 and is_spoiled { parts.add("spoiled by: tap\n") }
    if n < part_count { parts.add("blocks: layer {n + 1} ring\n") }
    if n < part_count and not is_spoiled {
      procedure.add("Inspect the layer {n} rings. Remove both layer {n} rings, and clean them.\n")
    }
  }

  io.save("parts", parts)
  io.save("repair.txt", procedure)
}

fn main() {
  repair(has_fluids: false)
  repair(has_fluids: true)
  repair(has_fluids: true, is_spoiled: true)
}

fn repair(has_fluids: Bool, is_spoiled: Bool = false) {
  program = settings.program("PROGRAM") else panic("PROGRAM isn't set")
  options = exec.Start {
    input: :terminal,
    output: :terminal,
    rows: 24,
    columns: 80,
    input_permit: exec.any_input(),
  }

  write_inputs(has_fluids, is_spoiled)
  :started(child) =
    exec.start("{program} parts repair.txt repair.md", options) else panic("it didn't start")
  terminal = Exec.stream(child, :input) else panic("it has no terminal")
  var screen = tui.Pane.new(80, 24, 0)
  wait_for(terminal, edit screen, "Onion")

  // Ctrl-End and a sentence, then Ctrl-D, Ctrl-P, Enter and Ctrl-Q.
  terminal.add("\x1b[1;5FDiscard {if is_spoiled { "the tap" } else { "a layer 1000 ring" }}.".bytes)
  wait_for(terminal, edit screen, "bench → bin")
  terminal.add("\x04\x10".bytes)
  wait_for(terminal, edit screen, "New parts to order")
  terminal.add("\r".bytes)
  wait_for(terminal, edit screen, "Wrote repair.md")
  terminal.add("\x11".bytes)

  // Read to the end, since it can't end while the terminal's buffer is full.
  while tasks.limit_waits(10s, () => terminal.next()) is not none {}
  if not exec.wait_for_end(child) is :exited(0) { panic("it didn't end cleanly") }

  instructions = io.read_text("repair.md")
  if instructions.count("part number") != 100 { panic("the order list is wrong") }
  if instructions.count("- 0.25 L of") != Int(has_fluids) * part_count {
    panic("the fluids are wrong")
  }

  last_step = if has_fluids {
    "Fill with 0.25 L of grade 1000 oil."
  } else {
    "Refit the two layer 1 rings."
  }

  if not instructions.ends_with("{last_step}\n") { panic("the last step is wrong") }

  if not io.read_text("repair.txt").contains("# Reassembly") { panic("the draft wasn't saved") }
}
