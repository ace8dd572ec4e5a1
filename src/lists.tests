// Parts that share a verb, and second parts that may or may not be meant.
import ./helpers { flags, outcome }
import ./samples { bearings_off, gaskit_is_unknown, opened, plug_and_washer_off, seal_is_covered }

test "a part comes off even if it shares an earlier part's verb" {
  step = each(
    "Remove the drain plug with a spanner and the sealing washer with a hook.",
    "Remove the drain plug from the housing and the sealing washer from the plug.",
    "Take the drain plug out and the sealing washer off.",
    "Remove the drain plug, then the sealing washer.",
    "Remove the drain plug and then the sealing washer.",
    "Remove the drain plug, followed by the sealing washer.",
    "Remove the drain plug as well as the sealing washer.",
  )

  expect outcome(step) == plug_and_washer_off
}

test "a list doesn't lose its parts at a word that the editor doesn't know" {
  expect outcome("Remove the seal, gaskit and circlip.", opened)
    == "remove 1 seal, remove 1 circlip, {gaskit_is_unknown}"
  expect outcome("Remove the seal and also the gasket.", opened) == "remove 1 seal, remove 1 gasket"
  expect outcome("Remove the drain plug and washer and let the oil drain.")
    == "remove 1 drain plug, The parts file has nothing called “washer”."
}

const links: List<Text> = [
  " and",
  ", and",
  ", then",
  " and also",
  ", and next",
  " and finally",
  ", then finally",
  " and, if worn,",
  ", if fitted, and",
  " carefully and",
  " from its bore, and",
  " with a hook, and",
]

test "each part of a list comes off, or else the step is flagged" {
  (link, article) = (each(links), each("the ", ""))
  for ending in [".", ", then wait."] {
    step = "Remove the seal{link} {article}gasket{ending}"
    expect (step, outcome(step, opened)) == (step, "remove 1 seal, remove 1 gasket")
  }

  // After plain "with", a name that isn't listed is a tool.
  if link.contains("with") { return }
  for name in ["gaskit", "spacer ring", "inner bearing", "washer"] {
    step = "Remove the seal{link} {article}{name}."
    if article.is_empty() and link is not " and" | ", and" { continue }
    expect (step, outcome(step, opened))
      == (step, "remove 1 seal, The parts file has nothing called “{name}”.")
  }
}

test "a name that isn't listed hides none of those after it" {
  name = each("gaskit", "spacer ring", "inner bearing", "shim, spacer ring")
  list = each("the drain plug, {name} and seal", "the drain plug, {name}, and the seal")
  expect flags("Inspect {list}.").has(seal_is_covered)
  moved = outcome("Remove {list}.", opened)
  expect moved.starts_with("remove 1 drain plug, remove 1 seal, The parts file has nothing called")
}

test "what follows a list isn't always more of it" {
  rest = each(
    " and let the oil drain",
    " and drain oil",
    " and set aside",
    " and keep safe",
    " and use gloves",
    " and repeat steps 2-4",
    ", and wait overnight",
    " and store in a bag",
    " and wait, then check the oil",
    " and degrease and inspect it",
    ", lip facing inward",
    ", then the oil will drain",
    ", then wait",
    " with a hook, and the gasket will drop",
  )

  expect outcome("Remove the seal{rest}.", opened) == "remove 1 seal"
}

const gasket_may_come_off = "If the gasket comes off, write “remove the gasket”."

test "a second part that may be meant to come off is flagged" {
  rest = each(" from its bore and the gasket", " or the gasket", " from its bore or the gasket")
  expect outcome("Remove the seal{rest}.", opened) == "remove 1 seal, {gasket_may_come_off}"
  expect outcome("Remove the seal, discarding the gasket.", opened)
    == "remove 1 seal, If the gasket goes in the bin, write “discard the gasket”."
  expect outcome("Remove the drain plug with its sealing washer intact.")
    == "remove 1 drain plug, If the sealing washer comes off, write “remove the sealing washer”."
}

test "a second part comes off after “including”, or from its own place" {
  rest = each(", including the gasket", " from its bore and the gasket from the housing")
  expect outcome("Remove the seal{rest}.", opened) == "remove 1 seal, remove 1 gasket"
}

const second_parts: List<Text> = [
  " and the gasket",
  " and gasket",
  " and the gasket too",
  " and the gasket on the housing",
  " and the housing, then the gasket",
  ", the gasket and the circlip",
  " or the gasket",
  ", or else the gasket",
  " or, if worn, the gasket",
  " or the gasket from the housing",
  " or the paper gasket",
  " plus the gasket",
  " including the gasket",
  " with its gasket intact",
  ", with the gasket still undamaged",
  " with its paper gasket",
  ", discarding the gasket",
  " discarding the gasket",
  ", disposing of the gasket",
  ", removing the gasket too",
  " while replacing the old gasket",
  ", throwing the gasket in the bin",
]

test "a second part leaves the machine or is flagged, whatever comes between them" {
  first = each("Remove the seal", "Lever the seal out", "Discard the seal", "Replace the seal")
  between = each("", " from its bore", " using a hook", " with the cover off", " slowly by hand")
  for second in second_parts {
    step = "{first}{between}{second}."

    // This one only describes the machine.
    if step.ends_with("with the cover off and the gasket on the housing.") { continue }
    moved = outcome(step, opened)
    is_flagged = flags(opened + step).any(flag => flag.contains("gasket"))
    expect (step, moved.contains("remove 1 gasket") or is_flagged) == (step, true)

    // Words that run on from the name make it another, which is flagged.
    is_run_on = between.is_empty() and moved.contains("nothing called “seal ")
    expect (step, moved.contains("remove 1 seal") or is_run_on) == (step, true)
  }
}

test "a loose part that may be meant for the bin is flagged too" {
  step = each(
    "Discard the key or the bearings.",
    "Put the key in the bin and the bearings too.",
    "Clean the key, discarding the bearings.",
    "Refit the key, throwing away the bearings.",
    "Inspect the bearings, scrapping them if worn.",
    "Drain the oil without delay, binning the bearings.",
  )

  expect flags("{bearings_off}Remove the key. {step}")
    == ["If the bearing goes in the bin, write “discard the bearing”."]
}

test "a tool, a place or a part that's off already isn't a second part" {
  rest = each(
    " with a hook and a rag",
    " with a hook or a bearing puller",
    " using a hook and the gasket scraper",
    " from the housing and the cover",
    " from its bore and oil the gasket and the circlip",
    " from its bore, the gasket still in place",
    " with its gasket face down",
    ", withdrawing it squarely",
    ", holding the gasket",
    " without bending, removing or discarding the gasket",
    " before cleaning and removing the gasket",
  )

  expect outcome("Remove the seal{rest}.", opened) == "remove 1 seal"
  expect flags("{opened}Replace the seal, discarding the old one.") == []
  expect flags("{opened}Replacing the seal in good time is best.") == []
  expect outcome("Put the bearings in the bin and the cover in a tray.", bearings_off)
    == "discard 2 bearing"
}
