// Steps that say "by removing" or "after removing".
import ./helpers { outcome }
import ./samples { opened }

const plug_is_on = "If the drain plug comes off, write “remove the drain plug”."

// "*" stands for "by removing the drain plug" and the like.
const commands_with_means: List<Text> = [
  "Drain the oil *.",
  "Drain oil *.",
  "Start *.",
  "3. Then gain access *.",
  "Inspect the cover screws *.",
  "Let the oil out *, and wait.",
  "Make sure it is empty *.",
  "*, wait.",
  "*, keep the area clean.",
  "* check the oil level.",
  "The oil is hot, so check the level *.",
  "Do not tilt the gearbox, but drain it *.",
]

test "in a command, removing a part that's all fitted is flagged, and moves nothing" {
  means = "{each("by", "after")} {each("removing", "first removing")} the drain plug"
  for command in commands_with_means {
    step = command.replace("*", means)
    expect (step, outcome(step)) == (step, plug_is_on)
    expect (step, outcome(step, "Remove the drain plug.")) == (step, "")
  }
}

test "each part that's said to be removed is checked, as it was when the sentence began" {
  expect outcome("Start by removing the cover screws and the drain plug.", "Remove a cover screw.")
    == plug_is_on
  expect outcome("Loosen the drain plug, and drain the oil by removing it.") == plug_is_on
  expect outcome("Avoid a spill by removing the drain plug.") == plug_is_on
  expect outcome("After removing the cover, inspect the seal.", opened) == ""
  expect outcome("Remove the drain plug, and after removing it, wait.") == "remove 1 drain plug"
  expect outcome("Fit a new seal after removing the old one.", "{opened}Remove the seal.")
    == "fit_new 1 seal"
}

test "a statement, a prohibition or another name isn't flagged for removing" {
  step = each(
    "Drain the oil.",
    "The seal is reached by removing the cover.",
    "The seal is reached and renewed by removing the cover screws, lid and cover.",
    "Access is gained by removing the cover.",
    "Oil is drained by removing the drain plug.",
    "Disassembly begins by removing the cover.",
    "You can reach the seal by removing the cover.",
    "It comes apart by removing the cover.",
    "Mechanics get in by removing the cover.",
    "After removing the cover, the seal is visible.",
    "After removing the cover, you will see the seal.",
    "After removing the cover, oil runs out.",
    "Do not drain the oil by removing the drain plug.",
    "Never touch the seal after removing the cover.",
    "After removing the cover, do not touch the seal.",
    "After removing the cover, take care not to touch the seal.",
    "Drain the oil, but not by removing the cover.",
    "Note: Drain the oil by removing the drain plug.",
    "Wait before removing the cover.",
    "Start by removing the cover plate.",
    "Clean the bench after removing the oil.",
  )

  expect outcome(step) == ""
}
