// What the program makes of a procedure, in forms that a test can compare. The machine is the
// sample gearbox without oil, unless a test gives another.
//
// Many tests try whole families of sentences. Their words come from the workshop, and not from the
// program's lists, and "frob" stands for every word that nobody has thought of.
import ./draft
import ./instructions
import ./parts { Catalog }
import ./review { Review }
import ./samples { gearbox }

// A few choices from a list, for a test to draw.
pub type Picks = List<u8> where 1 <= it.size <= 3

pub fn flags(procedure: Str, catalog: Catalog = gearbox()) -> List<Text> {
  Review.new(catalog, procedure).steps.flat_map(step => step.flags)
}

// Says what `steps` move once `before` has been carried out, and then gives the flags of both.
pub fn outcome(steps: Str, before: Str = "") -> Text {
  catalog = gearbox()
  skipped = Review.new(catalog, before).steps.size
  read = Review.new(catalog, "{before}\n{steps}").steps
  moves = read[skipped..]
    .flat_map(step => step.events)
    .filter_map(event => if event is :move(move) and move.action != :reach { move } else { none })
  moved = moves.map(move => "{move.action} {move.count} {catalog.parts[move.part].name}")
  (moved + read.flat_map(step => step.flags)).join(", ")
}

// Returns the steps that a draft adds, one to a line.
pub fn drafted(procedure: Str, catalog: Catalog = gearbox()) -> Text {
  draft.write(catalog, procedure).text.trim().trim_prefix("# Reassembly\n")
}

// Returns the instructions, after a draft if one is needed, or none if a step is flagged.
pub fn finished(procedure: Str, catalog: Catalog = gearbox()) -> Text? {
  reassembly = draft.write(catalog, procedure).text catch :nothing_off | :flagged(_) { "" }
  instructions.write(catalog, procedure + reassembly) catch :flagged(_) { return none }
}

// Returns the order list of those instructions, as it's written there.
pub fn ordered(procedure: Str, catalog: Catalog = gearbox()) -> Text {
  text = finished(procedure, catalog) else panic("a step is flagged")
  (_, some(rest)) = text.cut_text("## New parts to order\n\n") else panic("there's no order list")
  rest.cut_text("\n\n").0
}
