// What sentences do to the sample gearbox with oil, from the text to the order list.
import ./parts { Catalog }
import ./review { Review }
import ./samples { oiled, oiled_with }

// Says what `steps` do once `before` has been carried out with no flag, and then gives their flags.
fn outcome(steps: Str, before: Str = "", catalog: Catalog = oiled()) -> Text {
  earlier = Review.new(catalog, before)
  expect earlier.flagged_count() == 0
  review = Review.new(catalog, "{before}\n{steps}")
  read = review.steps[earlier.steps.size..]
  events = read.flat_map(step => step.events).map(event => match event {
    :move(move) => "{move.action} {catalog.parts[move.part].name}"
    :drain(id) => "drain {catalog.fluids[id].name}"
  })

  expect review.machine_after(review.steps.size).levels == review.end.levels
  (events + read.flat_map(step => step.flags)).join(", ")
}

const spill = "The oil would spill: remove the drain plug first."

// Water shares the oil's cover, and has a drain of its own, in two pieces.
fn with_water() -> Catalog {
  oiled_with(
    "fluid: oil",
    """
      fluid: water
        amount: 300 ml
        drain: tap
        held by: cover screw
      part: tap
        quantity: 2
      fluid: oil
      """,
  )
}

test "taking off what holds a full fluid is flagged once, and empties it" {
  expect outcome("Remove the cover screws.\nRemove the cover.")
    == "remove cover screw, drain oil, remove cover, {spill}"
  expect outcome("Replace a cover screw.")
    == "remove cover screw, drain oil, discard cover screw, fit_new cover screw, {spill}"
  expect outcome("Remove the cover screws.\nRemove the cover.", "Remove the drain plug.")
    == "remove cover screw, remove cover"
}

test "a step has a flag for each fluid that it spills, whatever else is wrong" {
  expect outcome("Remove the cover.")
    == "remove cover, drain oil, Can't reach the cover: the cover screws are still fitted., {spill}"
  expect outcome("Remove a cover screw.", "", with_water())
    == "remove cover screw, drain water, drain oil, The water would spill: remove the tap first., {spill}"
}

test "a fluid empties when any piece of its drain comes off, whatever the verb" {
  expect outcome("Replace the drain plug.")
    == "remove drain plug, drain oil, discard drain plug, fit_new drain plug"
  expect outcome("Discard the drain plug.") == "remove drain plug, drain oil, discard drain plug"
  expect outcome("Take one tap off.", "", with_water()) == "remove tap, drain water"
}

test "a fluid stays in if nothing comes off" {
  expect outcome("Loosen the drain plug and the cover screws.")
    == "reach drain plug, reach cover screw"
  expect outcome("Remove five cover screws.") == "Only four cover screws are fitted."
  expect outcome("Remove the filler plug.") == "remove filler plug"
}
