// Steps that use a verb for fitting, and what they do and don't put on the machine.
import ./wording { drafted, flags, gear_off, opened, outcome }

const key_off = "{gear_off}Remove the key.\n"
const key_is_later = "This only speaks of fitting a new key later. Write a step for it, or a note."

test "bearings that are marked in order to refit them are still to be refitted" {
  step = "Remove the bearings and mark them in order to refit them in the same places."
  expect outcome(step, gear_off) == "remove 2 bearing"
  expect drafted(gear_off + step).starts_with("Refit the two bearings.")
}

test "a fitting that's only spoken of moves nothing, and is flagged if it's of a new piece" {
  expect outcome("Remove the key, and note how to refit it.", gear_off) == "remove 1 key"
  expect outcome("Remove the key, and remember to fit a new one on reassembly.", gear_off)
    == "remove 1 key, {key_is_later}"
  expect outcome("Use a drift to refit the key.", key_off) == "refit 1 key"
}

const parts_off = "{key_off}Remove the bearings. Discard the seal. Inspect the key.\n"

// "#" stands for what's fitted.
const fittings: List<Text> = [
  "refit #",
  "install #",
  "put # back",
  "press # into the housing",
  "carefully slide # onto the shaft",
  "clean and refit #",
  "refit #, using a drift,",
  "refit # in the same place",
]

const old_pieces: List<Text> = ["the key", "it", "both bearings", "the key and a bearing"]

const new_pieces: List<Text> = [
  "a new key",
  "a new one",
  "the key and a new seal",
  "the key with a new seal",
]

// "*" stands for a fitting.
const talk_of_later: List<Text> = [
  "Go slowly in order to *.",
  "Go slowly in order to be able to *.",
  "Go slowly in order to save time and *.",
  "In order to *, heat the shaft.",
  "Tap the key in order to *.",
  "Note how to *.",
  "Note how to clean, oil and *.",
  "See section 4 for how to *.",
  "* on reassembly.",
  "* during reassembly.",
  "*, during reassembly.",
  "Remember to * on reassembly, and wait.",
  "On reassembly, *.",
  "During reassembly *.",
  "On reassembly, heat the shaft, then *.",
  "Wait and, on reassembly, *.",
  "Be careful during reassembly to *.",
  "* on reassembly, and tap it in.",
]

test "a part that's only to be fitted later stays off, and a new one isn't left unordered" {
  phrasing = each(talk_of_later)
  for fitting in fittings {
    for object in old_pieces + new_pieces {
      command = fitting.replace("#", object)
      expect (command, outcome("{command}.", parts_off).contains("fit")) == (command, true)

      step = phrasing.replace("*", command)
      flagged = flags(parts_off + step)
      expect (step, outcome(step, parts_off)) == (step, flagged.join(", "))
      expect (step, flagged.size) == (step, Int(object.contains("new")))
      expect flagged.all(flag => flag.ends_with("Write a step for it, or a note."))
    }
  }
}

test "a renewal that's only spoken of is flagged too, since it fits a new piece" {
  step = each(talk_of_later).replace("*", each("replace the key", "renew it"))
  expect outcome(step, parts_off) == key_is_later
}

test "a new piece for later is flagged even if it isn't named, or isn't listed" {
  expect outcome("Remove the key, and fit new on reassembly.", gear_off)
    == "remove 1 key, Say which part to fit."
  expect outcome("Fit a new gaskit on reassembly.") == "The parts file has nothing called “gaskit”."
  expect outcome("Remove the key, and replace it on reassembly.", gear_off)
    == "remove 1 key, {key_is_later}"
}

test "talk of later hides no step that's for now" {
  step = each(
    "Heat the shaft in order to expand it, and refit the key.",
    "Heat the shaft in order to expand it then refit the key.",
    "In order to save time, refit the key.",
    "In order to save time refit the key.",
    "In order to refit the key, press it in.",
    "Note how to refit the bearings, and refit the key.",
    "Note how to refit the key. Refit it.",
    "Refit the key, and refit the bearings on reassembly.",
    "Refit the key and check it on reassembly.",
    "Refit the key, and wear gloves during reassembly.",
    "Refit the bearings on reassembly, and refit the key.",
    "On reassembly, refit the bearings, but refit the key first.",
    "On reassembly, refit the bearings, and refit the key now.",
  )

  expect outcome(step, parts_off) == "refit 1 key"
}

test "only a fitting is put off" {
  step = each(
    "In order to remove the key, use a drift.",
    "Use a drift in order to remove the key and refit it.",
  )
  expect outcome(step, gear_off) == "remove 1 key"
  expect outcome("Remove the key, and take a photo in order to refit it.", gear_off)
    == "remove 1 key"
  expect outcome("Tap the key in order to loosen it.", key_off) == ""
  expect outcome("Do not fit a new key on reassembly.", key_off) == ""
}

const closing = "Refit the cover. Refit the four cover screws (25 Nm, in a cross pattern)."

test "a cover that's mounted in a vice is still to be refitted" {
  step = each("Mount the cover in a soft-jawed vice.", "Slide the cover onto a pallet.")
  expect drafted(opened + step) == closing
  expect outcome("Mount the cover on the housing.", opened) == "refit 1 cover"
}

test "screws that are put back in the tray stay on the bench" {
  expect outcome("Remove the cover screws and put them back in the tray.") == "remove 4 cover screw"
  expect outcome("Remove the cover screws and put them back in their holes.")
    == "remove 4 cover screw, refit 4 cover screw"
}

test "only the first place counts" {
  bearings_gone = "{gear_off}Discard the bearings."
  expect outcome("Press new bearings into the housing in a vice.", bearings_gone)
    == "fit_new 2 bearing"
}
