// What the mechanic is told not to do, or to avoid, and the commands beside that.
import ./helpers { Picks, outcome }
import ./samples { opened }

test "a warning covers all its verbs and all its parts" {
  step = each(
    "Do not loosen, remove or discard the cover screws.",
    "Do not remove the drain plug, the cover or the seal.",
  )

  expect outcome(step) == ""
}

test "a command after a warning is still read" {
  expect outcome("Do not remove the cover, the seal or the gasket, but remove the drain plug.")
    == "remove 1 drain plug"
}

const warnings: List<Text> = [
  "Do not",
  "Don’t",
  "Never",
  "You must not",
  "Do not attempt to",
  "Do not use a hammer, drift or lever to",
  "Do not, under any circumstances,",
  "Take care not to",
  "There is no need to",
  "On no account",
  "Avoid using a screwdriver to",
  "Always avoid trying to",
  "You should avoid using a hammer, drift or lever to",
  "Take care to avoid having to",
  "When working avoid the use of force to",
]

const forbidden_verbs: List<Text> = [
  "remove", "discard", "loosen", "lever out", "ease out", "refit", "apply heat to", "frob",
]

const forbidden_objects: List<Text> = [
  "the cover screws",
  "the seal",
  "gasket",
  "a new bearing",
  "the oil",
  "the widget",
  "the drain plug with its sealing washer",
]

type Lists = List<(Picks, Picks)> where 1 <= it.size <= 3

// Returns "a, b or c", with a comma before the "or" too if it's serial.
fn listed(items: [Text], is_serial: Bool) -> Text {
  [.., last] = items else panic("the list is empty")
  if items.size == 1 { return last }
  "{items[..items.size - 1].join(", ")}{if is_serial { "," } else { "" }} or {last}"
}

fn picked(choices: [Text], picks: Picks, is_serial: Bool) -> Text {
  listed(picks.map(pick => copy choices[pick % choices.size]), is_serial)
}

test "what the mechanic is told not to do moves nothing, and hides no command" (
  prohibition: u8,
  lists: Lists,
  is_serial: Bool,
  is_opened: Bool,
) {
  deeds = lists.map(((verbs, objects)) => {
    "{picked(forbidden_verbs, verbs, is_serial)} {picked(forbidden_objects, objects, is_serial)}"
  })

  forbidden = listed(deeds, is_serial)
  warning = "{warnings[prohibition % warnings.size]} {forbidden}"
  before = if is_opened { opened } else { "" }
  expect (warning, outcome("{warning}.", before)) == (warning, "")
  for step in [
    "{warning}, but remove the drain plug.",
    "{warning} but remove the drain plug.",
    "{warning}, then remove the drain plug.",
    "{warning}; remove the drain plug.",
    "{warning}. Remove the drain plug.",
    "Remove the drain plug, but {warning}.",
    "Remove the drain plug and {warning}.",
    "Remove the drain plug, taking care not to {forbidden}.",
    "Taking care not to {forbidden}, remove the drain plug.",
  ] {
    expect (step, outcome(step, before)) == (step, "remove 1 drain plug")
  }
}

test "other warnings move nothing too" {
  step = each(
    "Do not remove, clean and refit the cover screws.",
    "Do not remove the cover screws, the cover and the seal.",
    "Do not loosen, remove, discard the cover screws.",
    "Take care not to loosen, remove and discard the cover screws.",
    "Do not remove the cover, or otherwise the seal, the gasket and the key will fall out.",
    "Drain the oil without loosening, removing or discarding the cover.",
    "Do not remove the cover, nor discard the seal.",
    "Never, ever remove the cover screws.",
    "Neither loosen nor remove the cover screws.",
    "It is not necessary to remove the cover screws.",
    "Avoid scratching the drain plug, the cover or the seal.",
    "Do not apply sealant, grease or oil to the seal.",
    "When draining the oil do not loosen, remove or discard the cover screws.",
  )

  expect outcome(step) == ""
}

test "a “not” doesn't hide the command that it leads up to" {
  step = each(
    "Do not forget to remove the drain plug.",
    "Do not remove the cover, remove the drain plug.",
    "Do not remove the cover: instead remove the drain plug.",
    "Do not hurry, and use a spanner to remove the drain plug.",
    "Do not reuse the drain plug; remove it.",
    "If the output gear does not turn, loosen and remove the drain plug.",
    "If the bearings do not turn, loosen or remove the drain plug.",
    "If you do not want to remove the cover, loosen and remove the drain plug.",
    "If not, remove the drain plug.",
    "Check that the bearings do not rumble and remove the drain plug.",
    "Taking care not to slip, loosen and remove the drain plug.",
    "Taking care not to damage the cover, loosen or remove the drain plug.",
    "Loosen the drain plug, taking care not to damage the cover, and remove it.",
  )

  expect outcome(step) == "remove 1 drain plug"
}

test "a condition with no comma doesn't hide its command" {
  step = each(
    "If the output gear does not turn remove the drain plug.",
    "If it won't turn remove the drain plug.",
    "The oil must not be hot so remove the drain plug.",
  )

  expect outcome(step) == "remove 1 drain plug"
}

test "a command after a denial is read with a comma or without" {
  opening = each(
    "If the shaft doesn't turn",
    "If the bearings do not rotate",
    "If you cannot remove the cover",
    "If you do not want to remove the cover",
    "When it will not pull out",
    "The oil needn't be hot so",
    "You must not remove the cover so",
  )

  for command in ["remove the drain plug", "take out two cover screws", "inspect the seal"] {
    expect (command, outcome("{opening} {command}.")) == (command, outcome("{command}."))
    expect (command, outcome("{opening.trim_suffix(" so")}, {command}."))
      == (command, outcome("{command}."))
  }
}

test "what the mechanic is told to avoid isn't done" {
  step = "Avoid using a screwdriver to remove the seal."
  expect outcome(step, each("", opened)) == ""
}

test "“avoid” hides no command that follows it" {
  opening = each(
    "To avoid damage,",
    "To avoid damage",
    "To protect the bore and avoid damage,",
    "Avoid damaging the bore, and",
    "Avoid damaging the bore and",
    "Avoid scratches,",
    "Avoid damage to paintwork and",
    "Avoid applying heat to bearings and",
    "Avoid damage by using a hook to",
    "Avoid using a screwdriver to remove the gasket, and",
    "Use a hook to avoid damage and",
    "If you cannot avoid damage",
  )

  for command in ["remove the seal", "remove and discard the seal", "ease the seal out"] {
    // With no comma before it, a command has to be a known verb with its object.
    if opening is "To avoid damage" | "If you cannot avoid damage"
        and command != "remove the seal" {
      continue
    }

    expect (command, outcome("{opening} {command}.", opened))
      == (command, outcome("{command}.", opened))
  }
}

test "after a warning against a tool, “it” is the part that the tool was for" {
  warning = "{each("Avoid using", "Do not use")} a screwdriver to remove the seal"
  command = each("; pull it out with a hook.", ", use a hook to remove it.")
  expect outcome(warning + command, opened) == "remove 1 seal"

  // A prohibition leaves nothing for the next sentence's "it" to stand for.
  expect outcome("{warning}. Lever it out.", opened) == "Say which part to lever."
  expect outcome("{warning}. Throw it in the bin.", opened) == "Say which part to throw."
  expect outcome("Loosen the drain plug and, taking care to avoid the cover, remove it.")
    == "remove 1 drain plug"
  expect outcome("Loosen the drain plug. Taking care to avoid the cover, remove it.")
    == "Say which part to remove."
}

const spared_work: List<Text> = [
  "remove the seal",
  "lever the seal out",
  "remove or replace the seal",
  "remove, clean and refit the seal",
  "loosen, remove or discard the seal",
  "discard the gasket, the seal and the circlip",
  "use a hook to remove the seal",
  "heat the bearings",
]

test "the work that a step is meant to spare isn't done, and hides no command" {
  purpose = "{each("To", "In order to")} avoid having to"
  for work in spared_work {
    for step in ["{purpose} {work}, tape the shaft.", "Tape the shaft {purpose} {work}."] {
      expect (step, outcome(step, opened), outcome(step)) == (step, "", "")
    }

    for step in [
      "{purpose} {work}, remove the drain plug.",
      "{purpose} {work}, loosen or remove the drain plug.",
      "Remove the drain plug {purpose} {work}.",
      "Tape the shaft {purpose} {work}, and remove the drain plug.",
    ] {
      expect (step, outcome(step, opened)) == (step, "remove 1 drain plug")
    }
  }

  expect outcome("{purpose} remove the seal remove the drain plug.") == "remove 1 drain plug"
  expect outcome("{purpose} replace the seal, remove it gently.", opened) == "remove 1 seal"
}

test "avoiding the need to remove a part still removes it, which is a known limit" {
  expect outcome("To avoid the need to remove the seal, tape the shaft.", opened) == "remove 1 seal"
}
