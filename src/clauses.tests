// Telling a command from the same word as a noun, or in a statement.
import ./draft
import ./helpers { Picks, flags, outcome }
import ./samples { gear_off, gearbox, seal_is_covered }

test "a command needs no comma before it" {
  expect outcome("Using a puller remove both bearings.", gear_off) == "remove 2 bearing"
  expect outcome("Step 1 Remove cover screws.") == "remove 4 cover screw"
  expect outcome("Remove the key. If worn discard it.", gear_off) == "remove 1 key, discard 1 key"
}

test "a comma before a command changes nothing, however its parts are named" {
  opening = each("Using a puller", "If worn", "After draining the oil", "Step 12")
  before = each("Do not bend the bearings.", gear_off + "Remove a bearing.")
  for command in [
    "remove *",
    "discard *",
    "refit *",
    "replace *",
    "inspect *",
    "pull off *",
    "pull * off",
    "press * in",
  ] {
    for object in [
      "the bearings",
      "both bearings",
      "2 bearings",
      "one of the bearings",
      "each bearing",
      "new bearings",
      "bearings",
      "it",
    ] {
      step = command.replace("*", object)
      expect (step, outcome("{opening} {step}.", before))
        == (step, outcome("{opening}, {step}.", before))
    }
  }
}

test "a number that isn't a count doesn't make a noun a command" {
  expect outcome("Turn the seal a quarter turn 90 gasket.") == seal_is_covered
  expect outcome("This is a tight fit 6205 bearing.", gear_off + "Remove the bearings.") == ""
}

test "a verb with a subject of its own isn't a command" {
  step = each(
    "Most mechanics replace it.",
    "Some kits replace bearings in pairs.",
    "Wait until they refit it.",
    "You'll refit the key in step 9.",
    "You may refit it in step 9.",
  )

  expect outcome(step, gear_off + "Remove the key.") == ""
  expect outcome("With pliers remove both bearings.", gear_off) == "remove 2 bearing"
}

test "a noun that could be a verb isn't a command" {
  step = each(
    "Check that the bearings fit their bores.",
    "Never mind the tight fit of the bearings.",
    "These are press fit bearings.",
    "Give the cover screws a quarter turn each.",
  )

  expect outcome(step, gear_off + "Remove the bearings.") == ""
}

test "a key that's checked for wear and fit is still to be refitted" {
  before = "{gear_off}Remove the key.\n"
  check = each("Check the key for wear and fit.", "Check the key for wear, damage and fit.")
  expect outcome(check, before) == ""
  expect draft.write(gearbox(), before + check).text
    .contains("Refit the key.\nRefit the output gear.")
}

const qualities: List<Text> = [
  "wear", "damage", "oil", "grease", "torque", "signs of scoring", "play in the bore", "lift",
]

test "checking a part never fits it, whatever it's checked for" (picks: Picks, place: u8) {
  before = "{gear_off}Remove the key and the bearings."
  var items = picks.map(pick => copy qualities[pick % qualities.size])
  items.insert(place % (items.size + 1), "fit")
  for last_link in [" and ", ", and ", " or ", " & "] {
    list = items[..items.size - 1].join(", ") + last_link + items[items.size - 1]
    for phrasing in [
      "Check the key for LIST.",
      "Gauge the bearings for LIST",
      "Inspect the key and the bearings for LIST on the shaft.",
      "Clean the key and check for LIST, then wait.",
      "Examine the key for: LIST before going on.",
      "Check the key for LIST and clean it.",
    ] {
      step = phrasing.replace("LIST", list)
      expect (step, outcome(step, before)) == (step, "")
    }

    // With no "for", a longer item can hide the "of". The step is then flagged, and fits nothing.
    step = "Check the {list} of the key."
    allowed = if list.contains(" in ") { flags("{before} {step}").join(", ") } else { "" }
    expect (step, outcome(step, before)) == (step, allowed)
  }
}

test "an aside or a time in the list doesn't make “fit” a command" {
  items = each("wear, including the corners,", "wear after ten hours", "wear, cut marks")
  expect outcome("Check the key for {items} and fit.", "{gear_off}Remove the key.") == ""
}

test "“fit” is still a command with an object, or outside such a list" {
  step = each(
    "Check the key for wear and fit it.",
    "Check the key for wear and fit the key.",
    "Check the key for wear and fit key.",
    "Check the key for wear and refit.",
    "Check the key for wear and fit, and refit it.",
    "Check the key for wear, then fit.",
    "Check the key for wear and, if sound, fit.",
    "Check the key for wear, clean and fit.",
    "Check the key for wear, degrease it and fit.",
    "Check the key for wear, fit and tighten it.",
    "Clean the key and fit.",
    "Heat the key for ten minutes and fit.",
    "For reassembly, oil the key and fit.",
  )

  expect outcome(step, "{gear_off}Remove the key.") == "refit 1 key"
}
