// Parts that are joined to a step by "with", "together with" or "using".
import ./helpers { drafted, flags, ordered, outcome }
import ./instructions
import ./samples { gasket_order, gaskit_is_unknown, gear_off, gearbox, opened, plug_and_washer_off }

test "a part that comes off with another is counted, and its new one is ordered" {
  procedure = """
    Remove the drain plug with its sealing washer. Discard the sealing washer.
    Refit the drain plug with a new sealing washer.
    """

  expect outcome(procedure)
    == "remove 1 drain plug, remove 1 sealing washer, "
      + "discard 1 sealing washer, fit_new 1 sealing washer, refit 1 drain plug"
  expect instructions.write(gearbox(), procedure)
    .contains("order\n\n- 1 sealing washer, part number GX-1003\n\n")
}

test "joined parts come off outermost first, but not through another part" {
  step = "Remove the gasket together with the cover."
  expect outcome("Remove the cover screws. {step}")
    == "remove 4 cover screw, remove 1 cover, remove 1 gasket"
  expect flags(step) == ["Can't reach the cover: the cover screws are still fitted."]
}

test "a tool, or the state of the machine, moves nothing" {
  step = each("Remove the seal with a hook.", "Remove the seal with the cover off.")
  expect outcome(step, opened) == "remove 1 seal"
}

test "replacing a seal with a new seal replaces it once" {
  expect outcome("Replace the seal with a new seal.", opened)
    == "remove 1 seal, discard 1 seal, fit_new 1 seal"
}

const joiners: List<Text> = ["with", "together with", "along with", "complete with", "including"]

test "a joined part comes off wherever it's named" {
  joiner = each(joiners)
  for phrasing in [
    "Remove the drain plug WITH the sealing washer.",
    "Remove the sealing washer, WITH the drain plug.",
    "Remove the drain plug WITH sealing washer.",
    "Take out the drain plug WITH its sealing washer.",
    "Take the drain plug out WITH its sealing washer.",
    "Take the drain plug WITH its sealing washer out.",
    "Pull the drain plug WITH the sealing washer off the housing.",
    "Pull the drain plug WITH the sealing washer from the housing.",
    "Remove the drain plug from the housing WITH its sealing washer.",
    "Remove the drain plug with a spanner, WITH its sealing washer.",
    "Remove the drain plug, using a spanner, WITH its sealing washer.",
    "Remove the drain plug WITH the sealing washer in one piece.",
    "Remove the drain plug WITH the sealing washer still attached.",
    "Remove the drain plug WITH the sealing washer on it.",
    "Remove the drain plug WITH its sealing washer, with the cover in place.",
    "Loosen the drain plug and remove it WITH its sealing washer.",
    "WITH its sealing washer, remove the drain plug.",
  ] {
    step = phrasing.replace("WITH", joiner)
    expect (step, outcome(step)) == (step, plug_and_washer_off)
  }
}

test "joined parts are discarded and replaced together" {
  joiner = each(joiners)
  both_in_bin =
    "remove 1 drain plug, discard 1 drain plug, remove 1 sealing washer, discard 1 sealing washer"
  expect outcome("Discard the sealing washer {joiner} the drain plug.") == both_in_bin
  expect outcome("Replace the drain plug {joiner} its sealing washer.")
    == "{both_in_bin}, fit_new 1 sealing washer, fit_new 1 drain plug"
}

test "a part that only describes the machine or the work stays where it is" {
  aside = each(
    "with the cover off",
    "with the cover completely off the gearbox",
    "with the cover and the gasket removed",
    "with the cover out of the way",
    "with the cover on the bench",
    "with the cover to one side",
    "with the gasket in place",
    "with the gasket and the circlip still in position",
    "with the cover off and the gasket out",
    "with a bearing puller",
  )

  expect outcome("Remove the seal {aside}.", opened) == "remove 1 seal"
  expect outcome("Lever the seal out, {aside}.", opened) == "remove 1 seal"
  expect outcome("{aside}, remove the seal.", opened) == "remove 1 seal"
  expect outcome("Pull the seal {aside}.", opened) == ""
}

test "a part that another is lined up with stays where it is" {
  step = each(
    "Refit the circlip in line with the key.",
    "Press the circlip in flush with the output gear.",
    "Refit the circlip, aligning its gap with the key.",
    "Refit the circlip so that it engages with the key.",
    "Refit the circlip and compare it with the gasket.",
  )

  expect outcome(step.replace("the circlip", "a new circlip"), "{opened}Discard the circlip.")
    == "fit_new 1 circlip"
}

test "a part is replaced once, however its new one is named" {
  step = each(
    "Replace the seal with a new one.",
    "Replace the old seal with the seal from the kit.",
    "Remove and replace the seal with a new seal.",
    "Remove the seal and replace it with a new seal.",
  )

  expect outcome(step, opened) == "remove 1 seal, discard 1 seal, fit_new 1 seal"
}

test "after joined parts, “it” is the first and “them” is all" {
  before = "Remove the drain plug with its sealing washer."
  expect outcome("Discard them.", before) == "discard 1 drain plug, discard 1 sealing washer"
  expect outcome("Refit {each("it", "them")} with a new sealing washer.", before)
    == "fit_new 1 sealing washer, refit 1 drain plug"
}

test "a misspelled part after “together with” is flagged, wherever it's named" {
  joiner = each("together with", "along with", "complete with", "including")
  for phrasing in [
    "Remove the seal WITH the gaskit.",
    "Remove the seal, WITH gaskit.",
    "Remove the seal WITH the sealant and the gaskit.",
    "Remove the seal with a hook, WITH the gaskit.",
    "Take the seal WITH the gaskit out.",
    "WITH the gaskit, remove the seal.",
  ] {
    step = phrasing.replace("WITH", joiner)
    expect (step, outcome(step, opened)) == (step, "remove 1 seal, {gaskit_is_unknown}")
  }

  expect outcome("Remove the seal {joiner} the gaskit. Discard it.", opened)
    == "remove 1 seal, discard 1 seal, {gaskit_is_unknown}"
  expect outcome("Remove the seal {joiner} the gasket face.", opened)
    == "remove 1 seal, The parts file has nothing called “gasket face”."
}

test "what's untracked, a tool, or joined to mere work has no flag" {
  step = each(
    "Remove the seal together with the sealant.",
    "Take the seal together with the sealant out.",
    "Remove the seal with a hook.",
    "Remove the seal with the gaskit.",
    "Inspect the seal together with the gaskit. Remove it.",
    "Do not remove the gasket together with the gaskit, but remove the seal.",
  )

  expect outcome(step, opened) == "remove 1 seal"
}

test "a part comes off after “and with it” too" {
  step = each(
    "Remove the drain plug and with it the sealing washer.",
    "Remove the sealing washer, and with it the drain plug.",
    "Pull the drain plug out of the housing and with it its sealing washer.",
  )

  expect outcome(step) == plug_and_washer_off
  expect outcome("Remove the drain plug and with it out check the oil.") == "remove 1 drain plug"
}

test "new screws after “using” are fitted and ordered" {
  procedure = "{opened}Refit the cover using new cover screws."
  expect drafted(procedure) == "Discard the four old cover screws."
  expect ordered(procedure) == "- 4 cover screws, part number GX-1040"
}

test "a new gasket after “using” goes on before the cover, if there's room" {
  step = each("Refit the cover using a new gasket.", "Using a new gasket, refit the cover.")
  before = "{opened}Discard the gasket.\n"
  expect outcome(step, before) == "fit_new 1 gasket, refit 1 cover"
  expect ordered(before + step) == gasket_order
  expect flags(opened + step) == ["No room: the gasket is already fitted."]
}

test "an old bearing after “using” is a tool" {
  step = "Fit a new bearing using the old bearing as a drift."
  expect outcome(step, "{gear_off}Remove one bearing.") == "fit_new 1 bearing"
}

// "#" stands for "with" or "using", and the new parts after it.
const joined_fittings: List<Text> = [
  "Refit the cover #.",
  "Refit the cover, #.",
  "#, refit the cover.",
  "#, put it back.",
  "Clean and refit it #.",
  "Refit the cover on the housing #, and wait.",
  "Refit the cover with a mallet, #.",
  "Press the cover # onto the housing.",
  "Put the cover back # in a cross pattern.",
  "Refit the cover #, then the cover screws.",
  "Refit the cover #. Remove them.",
  "Fit a new cover #.",
  "Replace the cover #.",
  "Refit the cover # on reassembly.",
  "Mount the cover in a vice #.",
  "Do not refit the cover #.",
]

const new_items: List<Text> = [
  "a new gasket",
  "the new gasket",
  "fresh cover screws",
  "two replacement cover screws",
  "a new gasket and new cover screws",
  "a new gasket and cover screws",
  "sealant and a new gasket",
  "a new gasket and a torque wrench",
]

test "in a step that fits, a new part after “using” reads as it does after “with”" {
  before = opened + each("", "Discard the gasket.", "Discard the cover screws.") + " Oil the cover."
  for phrasing in joined_fittings {
    for listed in new_items {
      step = phrasing.replace("#", "using {listed}")
      expect (step, outcome(step, before))
        == (step, outcome(phrasing.replace("#", "with {listed}"), before))
    }
  }
}

test "anything else after “using” is a tool" {
  tool = each(
    "the key",
    "an old bearing",
    "cover screws",
    "the gasket as a guide",
    "a new mallet",
    "a new seal driver",
    "fresh sealant",
  )

  before = "{opened}Discard the gasket. Fit a new gasket."
  expect outcome("Refit the cover using {tool}.", before) == "refit 1 cover"
  expect outcome("Using {tool}, refit the cover.", before) == "refit 1 cover"
  expect outcome("Refit the cover using new cover screws and the key.", before)
    == "refit 1 cover, fit_new 4 cover screw"
}

test "a new part after “using” is a tool in a step that fits nothing" {
  (verb, moved) = each(("remove", "remove 1 seal"), ("check", ""))
  expect outcome("{verb} the seal using a new key.", opened) == moved
  expect outcome("Using a new key, {verb} the seal.", opened) == moved
}
