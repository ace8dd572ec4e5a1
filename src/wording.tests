// What everyday sentences do to the sample gearbox, from the text to the bench and the order list.
import ./draft
import ./instructions
import ./review { Review }
import ./samples { gearbox }

const opened = "Remove the cover screws and the cover.\n"

fn flags(procedure: Str) -> List<Text> {
  Review.new(gearbox(), procedure).steps.flat_map(step => step.flags)
}

// Says what `steps` move once `before` has been carried out, and then gives their flags.
fn outcome(steps: Str, before: Str = "") -> Text {
  catalog = gearbox()
  skipped = Review.new(catalog, before).steps.size
  read = Review.new(catalog, "{before}\n{steps}").steps
  moves = read[skipped..].flat_map(step => step.moves).filter(move => move.action != :reach)
  moved = moves.map(move => "{move.action} {move.count} {catalog.parts[move.part].name}")
  (moved + read.flat_map(step => step.flags)).join(", ")
}

const seal_is_covered = "Can't reach the seal: the cover is still fitted."
const seal_is_unclear = "If the seal comes off, write “remove”."

test "a step that reaches through the cover is flagged, and can't be finished" {
  step = each(
    "Lever out the seal.",
    "Drift out the bearings.",
    "Wipe off the seal.",
    "Grease up the seal.",
    "Apply grease to the seal.",
  )

  expect flags(step) is [flag] and flag.starts_with("Can't reach the ")
  expect instructions.write(gearbox(), step) fails :flagged(0)
}

test "what's levered or scraped off is drafted and ordered" {
  steps = "Lever out the seal. Scrape the gasket off.\n"
  expect outcome(steps, opened) == "remove 1 seal, remove 1 gasket"

  drafted = draft.write(gearbox(), opened + steps).text
  expect drafted == """

    # Reassembly
    Discard the old gasket.
    Fit a new gasket.
    Discard the old seal.
    Fit a new seal (lip facing inward).
    Refit the cover.
    Refit the four cover screws (25 Nm, in a cross pattern).

    """
  expect instructions.write(gearbox(), opened + steps + drafted)
    .contains("order\n\n- 1 gasket, part number GX-1110\n- 1 seal, part number GX-1120\n\n")
}

test "off and out aren't guessed at" {
  expect outcome(each("Ease out the seal.", "Work the seal out."), opened) == seal_is_unclear
}

test "some steps with off and out are only work, or none" {
  step = each(
    "Wipe off the seal.",
    "Lay out the cover screws.",
    "Leave the cover off.",
    "Keep the cover off.",
  )

  expect outcome(step, opened) == ""
}
