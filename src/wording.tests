// What everyday sentences do to the sample gearbox, from the text to the bench and the order list.
import ./helpers { Picks, finished, flags, outcome }
import ./samples { bearings_off, gear_off, opened, seal_is_covered }

test "a new part is within reach until it has been fitted and covered" {
  step = each("Apply grease to the new seal.", "Oil the new seal.")
  expect flags("{step} {opened}Discard the seal. {step} Fit a new seal. {step}") == []
  expect flags("{opened}Replace the seal. Refit the cover. {step}") == [seal_is_covered]
}

test "a part that's put back on the bench isn't fitted" {
  expect outcome("Remove the key, clean it and put it back on the bench.", gear_off)
    == "remove 1 key"
}

test "no verb fits a part to the bench or a bin" {
  (verb, place) =
    (each("Put", "Slide", "Push"), each("the bench", "a clean workbench", "the parts bin"))
  for way in ["on", "onto", "into", "back on", "back in", "gently back onto", "down onto"] {
    for object in ["the key", "a new seal", "the key with a new seal"] {
      step = "{verb} {object} {way} {place}."
      expect (step, outcome(step, "{gear_off}Discard the seal. Remove the key.")) == (step, "")
    }
  }
}

const bearings_and_circlip =
  "order\n\n- 1 circlip, part number GX-1210\n- 2 bearings, part number 6205-C3\n\n"

test "bearings that go in the bin are discarded, and new ones are ordered" {
  step = each("Throw the bearings in the bin.\n", "Bin them.\n")
  expect outcome(step, bearings_off) == "discard 2 bearing"
  expect finished(bearings_off + step) is some(text)
    and text.contains("Fit two new bearings.")
    and text.contains(bearings_and_circlip)
  expect outcome("Put the bearings in the parts bin.", bearings_off) == ""
}

// Each has its verb for putting something in the bin, and then its object, in place of "*".
const binnings: List<(Text, Text)> = [
  ("*.", "the bearings"),
  ("*.", "a bearing"),
  ("*.", "the key and the old bearings"),
  ("*.", "the seal with the gasket"),
  ("*.", "the gaskit"),
  ("*.", "them"),
  ("* straight away.", "both bearings"),
  ("If worn *.", "them"),
  ("Remove the key and *.", "it"),
  ("Remove the key and *.", ""),
  ("Remove the key, then *.", ""),
  ("*, and refit the key.", "the bearings"),
  ("Do not *.", "the bearings"),
]

test "what's put in the bin is read just as if it were discarded" {
  var ways: List<Text> = ["bin *"]
  for verb in ["throw", "put", "drop"] {
    for place in ["in the bin", "into the bin", "in the scrap bin", "straight into the scrap bin"] {
      ways.push("{verb} * {place}")
    }
  }

  (way, before) = (each(ways), each("Inspect the bearings.", bearings_off))
  for (phrasing, object) in binnings {
    step = phrasing.replace("*", way.replace("*", object))
    meant = outcome(phrasing.replace("*", "discard {object}"), before)
    expect (step, outcome(step, before)) == (step, meant)
  }
}

test "a part that goes in the bin is discarded or flagged, and never fitted, whatever the verb" {
  verb = each("Throw", "Put", "Drop", "Toss", "Place", "Slide", "Push", "Knock", "Frob")
  before = "{gear_off}Discard the seal. Remove the key."
  for way in [
    "in",
    "into",
    "back in",
    "gently back into",
    "down into",
    "away in",
    "to",
    "at once in",
    "from the bench into",
    ", if worn, in",
  ] {
    for step in [
      "{verb} the key {way} the bin.",
      "{verb} the key with a new seal {way} the bin.",
      "{verb} the cover on the bench and the key {way} the bin.",
    ] {
      moved = outcome(step, before)
      expect (step, moved == "discard 1 key" or flags(before + step).size > 0) == (step, true)
      expect (step, moved.contains("refit 1") or moved.contains("fit_new")) == (step, false)
    }
  }

  step = "Clean the key and {verb} in the bin."
  expect outcome(step, before) == "discard 1 key" or flags(before + step).size > 0
}

test "any other bin, and any other part, stays as it is" {
  step = each(
    "Put the bearings in a bin.",
    "Drop the bearings into the parts bin all together.",
    "Put the bearings in the bin marked B.",
    "Put the bearings in bin 4.",
    "Put the bearings on rack A, bin 4.",
    "Put the bearings in a tray or bin.",
    "Put the bearings next to the bin.",
    "Wash the bearings in the bin.",
    "Oil the bearings and toss the rag in the bin.",
  )

  expect outcome(step, bearings_off) == ""
  place = each("on the bench", "in a tray", "in the parts bin")
  expect outcome("Put the bearings in the bin, and the cover {place}.", bearings_off)
    == "discard 2 bearing"
}

const bearings_gone = "{gear_off}Remove the key and the bearings.\nDiscard the bearings.\n"
const key_is_unclear = "Say which key to fit: write “the” or “new” before it."

test "“new bearings and key” isn't guessed at" {
  expect outcome("Fit new bearings and key.", bearings_gone)
    == "fit_new 2 bearing, {key_is_unclear}"
  expect outcome("Fit new bearings and the key.", bearings_gone) == "fit_new 2 bearing, refit 1 key"
  expect outcome("Fit new bearings and a new key.", bearings_gone)
    == "fit_new 2 bearing, fit_new 1 key"
}

test "a bare name after a new one is flagged and stays put, however they're listed" {
  first = each("new bearings", "a new bearing", "the replacement bearings", "fresh oil")
  phrasing = each(
    "Fit FIRST and NAME.",
    "Press FIRST & NAME in.",
    "Fit FIRST, the oil and NAME.",
    "Fit FIRST, then NAME.",
    "Fit FIRST as well as NAME.",
    "Fit FIRST with NAME.",
    "Fit FIRST together with NAME.",
    "Oil FIRST and NAME. Fit them.",
    "Oil and install FIRST and NAME, and tap them in.",
  )

  step = phrasing.replace("FIRST", first)
  alone = outcome("Fit {first}.", bearings_gone)
  expect outcome(step.replace("NAME", "key"), bearings_gone)
    == "{alone}, {key_is_unclear}".trim_prefix(", ")

  for (name, move) in [
    ("the key", "refit 1 key"),
    ("a key", "refit 1 key"),
    ("1 key", "refit 1 key"),
    ("new key", "fit_new 1 key"),
    ("a fresh key", "fit_new 1 key"),
  ] {
    named = step.replace("NAME", name)
    expect (named, outcome(named, bearings_gone).contains(move), flags(bearings_gone + named))
      == (named, true, [])
  }
}

test "a bare name needs nothing if no new one comes before it in a list to fit" {
  step = each(
    "Fit key and new bearings.",
    "Fit new bearings and refit key.",
    "Fit new bearings. Fit key.",
    "Oil new bearings and key. Fit key and new bearings.",
    "Fit new bearings and the key. Remove new bearings and key. Refit them.",
  )

  expect flags(bearings_gone + step) == []
  expect outcome(step, bearings_gone).contains("refit 1 key")
}

const trial_fit =
  "{bearings_off}Discard the bearings.\nFit new bearings.\nRemove the new bearings.\n"

test "bearings that are tried in place are ordered once" {
  expect outcome("Refit the new bearings.", trial_fit) == "refit 2 bearing"
  expect finished("{trial_fit}Refit the new bearings.\n") is some(once)
    and once.contains(bearings_and_circlip)
  expect finished("{trial_fit}Fit new bearings.\n") is some(twice)
    and twice.contains("- 4 bearings")
}

// Each takes the two new bearings off, and puts them back.
const trials: List<Text> = [
  "Remove the new bearings. Refit the new bearings.",
  "Remove the bearings. Fit the two new bearings.",
  "Remove both bearings and press the new ones in.",
  "Pull off the bearings. Oil the new bearings. Fit them.",
  "Remove and refit the new bearings.",
  "Remove the new bearings. Refit them.",
  "Remove the bearings. Fit both new bearings.",
  "Remove a bearing. Refit the new bearing.",
  "Remove the bearings. Fit one of the new bearings, then fit the other one.",
  "Remove the key and the bearings. Refit the key with the new bearings.",
  "Remove the bearings. Replace the bearings with the new ones.",
]

test "a new piece is ordered once, however often it's tried in place" (picks: Picks) {
  tried = picks.map(pick => trials[pick % trials.size][..]).join("\n")
  for procedure in [
    "{bearings_off}Discard the bearings. Fit new bearings.\n{tried}\n",
    "{bearings_off}Fit new bearings.\n{tried}\n",
    "{bearings_off}Fit new bearings. Remove them. Discard the old bearings. Fit the new bearings.\n{tried}\n",
    "{bearings_off}Fit new bearings. Remove them. Refit the old bearings.\nReplace them with the new bearings.\n{tried}\n",
  ] {
    expect (procedure, finished(procedure)?.contains(bearings_and_circlip))
      == (procedure, some(true))
  }
}

test "“the new” is flagged if it can't go back, or is more than are there" {
  expect outcome("Fit the new seal.", "{opened}Replace the seal. Remove the new seal.")
    == "refit 1 seal, A used seal can't go back. Fit a new one."
  one_tried = "{bearings_off}Fit a new bearing. Remove it."
  expect outcome("{each("Refit", "Discard")} the two new bearings.", one_tried)
    == "Only one new bearing is on the bench."
}

test "a piece is ordered if “the new” one isn't on the bench, or if “a new” one is fitted" {
  (before, step) = each(
    (trial_fit, "Fit a new bearing."),
    (trial_fit, "Oil the new bearings. Fit a new one."),
    ("{trial_fit}Discard the new bearings.", "Fit the new bearing."),
    (bearings_off, "Fit the new bearing."),
    ("{bearings_off}Fit a new bearing. Remove it. Discard it.", "Fit the new bearing."),
    ("{gear_off}Replace a bearing. Remove the old bearing.", "Fit the new bearing."),
    ("{gear_off}Replace a bearing. Remove the other one.", "Fit the new bearing."),
  )

  expect outcome(step, before) == "fit_new 1 bearing"
}

const plug_is_on = "If the drain plug comes off, write “remove the drain plug”."

// "*" stands for "by removing the drain plug" and the like.
const commands_with_means: List<Text> = [
  "Drain the oil *.",
  "Drain oil *.",
  "Start *.",
  "3. Then gain access *.",
  "Inspect the cover screws *.",
  "Let the oil out *, and wait.",
  "Make sure it is empty *.",
  "*, wait.",
  "*, keep the area clean.",
  "* check the oil level.",
  "The oil is hot, so check the level *.",
  "Do not tilt the gearbox, but drain it *.",
]

test "in a command, removing a part that's all fitted is flagged, and moves nothing" {
  means = "{each("by", "after")} {each("removing", "first removing")} the drain plug"
  for command in commands_with_means {
    step = command.replace("*", means)
    expect (step, outcome(step)) == (step, plug_is_on)
    expect (step, outcome(step, "Remove the drain plug.")) == (step, "")
  }
}

test "each part that's said to be removed is checked, as it was when the sentence began" {
  expect outcome("Start by removing the cover screws and the drain plug.", "Remove a cover screw.")
    == plug_is_on
  expect outcome("Loosen the drain plug, and drain the oil by removing it.") == plug_is_on
  expect outcome("Avoid a spill by removing the drain plug.") == plug_is_on
  expect outcome("After removing the cover, inspect the seal.", opened) == ""
  expect outcome("Remove the drain plug, and after removing it, wait.") == "remove 1 drain plug"
  expect outcome("Fit a new seal after removing the old one.", "{opened}Remove the seal.")
    == "fit_new 1 seal"
}

test "a statement, a prohibition or another name isn't flagged for removing" {
  step = each(
    "Drain the oil.",
    "The seal is reached by removing the cover.",
    "The seal is reached and renewed by removing the cover screws, lid and cover.",
    "Access is gained by removing the cover.",
    "Oil is drained by removing the drain plug.",
    "Disassembly begins by removing the cover.",
    "You can reach the seal by removing the cover.",
    "It comes apart by removing the cover.",
    "Mechanics get in by removing the cover.",
    "After removing the cover, the seal is visible.",
    "After removing the cover, you will see the seal.",
    "After removing the cover, oil runs out.",
    "Do not drain the oil by removing the drain plug.",
    "Never touch the seal after removing the cover.",
    "After removing the cover, do not touch the seal.",
    "After removing the cover, take care not to touch the seal.",
    "Drain the oil, but not by removing the cover.",
    "Note: Drain the oil by removing the drain plug.",
    "Wait before removing the cover.",
    "Start by removing the cover plate.",
    "Clean the bench after removing the oil.",
  )

  expect outcome(step) == ""
}
