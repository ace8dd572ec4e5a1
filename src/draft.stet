// Writes the planned reassembly as sentences, and finds where they go in the procedure.
import ./line_kinds
import ./machine { Event, Move }
import ./parts { Catalog, Part }
import ./phrases
import ./reassembly
import ./review { Review }

const heading = "Reassembly"

// `text` takes the place of a range of the procedure's bytes.
pub data Draft { start: Size, end: Size, text: Text }

pub type Refusal =
  | flagged(offset: Size)  // The sentence that starts there has to be mended first.
  | nothing_off
  | trapped(part: Size)  // A spoiled piece of it can't come off without a spill.
  | ambiguous_names      // The drafted sentences wouldn't be read as they were meant.

// Drafts the last section that's headed "Reassembly", or a new one at the end.
pub fn write(catalog: Catalog, procedure: Str) -> Draft {
  section = find_section(procedure)
  (start, end) = section else (procedure.size, procedure.size)
  removal = Review.new(catalog, procedure[..start])
  if removal.first_flagged() is some(offset) { fail Refusal.flagged(offset) }

  events = reassembly.events(removal.end) catch trapped { fail Refusal.trapped(trapped.part) }
  if events.is_empty() { fail Refusal.nothing_off }

  var text = if procedure[..start].ends_with("\n") { "" } else { "\n" }
  if section is none {
    if not procedure.ends_with("\n\n") { text.add("\n") }
    text.add("# {heading}\n")
  }

  for event in events { text.add("{sentence_for(event, catalog)}\n") }
  if end < procedure.size { text.add("\n") }

  // What's proved of the events only holds for the text if that reads back as the same ones. A
  // fluid drains by itself when its drain comes off, and has no sentence for that.
  drafted = Review.new(catalog, procedure[..start] + text)
  read_back = drafted.steps[removal.steps.size..]
    .flat_map(step => step.events)
    .filter(event => event is not :drain(_))
  if drafted.flagged_count() > 0 or read_back != events { fail Refusal.ambiguous_names }

  Draft { start, end, text }
}

// Returns the range from below the heading to the next one of its own level or higher.
fn find_section(procedure: Str) -> (Size, Size)? {
  var section: (Size, Size)? = none, section_level: Size = 0, line_start: Size = 0
  for line in procedure.split('\n') {
    next_start = min(line_start + line.size + 1, procedure.size)
    if line_kinds.of(line) == :heading {
      level = line_kinds.heading_level(line)
      if edit section is some(open) and level <= section_level { open.1 = min(open.1, line_start) }
      if line_kinds.heading_title(line).equals_no_case_ascii(heading) {
        section = (next_start, procedure.size)
        section_level = level
      }
    }

    line_start = next_start
  }

  section
}

fn sentence_for(event: Event, catalog: Catalog) -> Text {
  match event {
    :move(move) => sentence_for_move(move, catalog.parts[move.part])
    :fill(id) => {
      fluid = catalog.fluids[id]
      "Fill with {fluid.amount.spell()} of {fluid.name}{as_aside(fluid.filling_note)}."
    }
    :drain(_) => panic("a reassembly only drains by a move")
  }
}

// In parentheses, a note can't be mistaken for a step.
fn as_aside(note: Str) -> Text {
  if note.is_empty() { "" } else { " ({note.replace("(", "[").replace(")", "]")})" }
}

fn sentence_for_move(move: Move, part: Part) -> Text {
  number = phrases.spell(move.count)
  noun = part.noun(move.count)
  amount = if move.count != part.quantity {
    number
  } else if move.count == 1 {
    "the"
  } else {
    "the {number}"
  }

  aside = as_aside(part.fitting_note)
  match move.action {
    :discard => "Discard {amount} old {noun}."
    :refit => "Refit {amount} {noun}{aside}."
    :fit_new => "Fit {if move.count == 1 { "a" } else { number }} new {noun}{aside}."
    :remove => "Remove {amount} {noun}."
    :reach => panic("a reassembly only moves parts")
  }
}
