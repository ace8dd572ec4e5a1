// Steps that use a verb for fitting, and what they do and don't put on the machine.
import ./helpers { drafted, flags, outcome }
import ./review { Review }
import ./samples { gear_off, key_off, opened }

const key_is_later = "This only speaks of fitting a new key later. Write a step for it, or a note."

test "bearings that are marked in order to refit them are still to be refitted" {
  step = "Remove the bearings and mark them in order to refit them in the same places."
  expect outcome(step, gear_off) == "remove 2 bearing"
  expect drafted(gear_off + step).starts_with("Refit the two bearings.")
}

test "a fitting that's only spoken of moves nothing, and is flagged if it's of a new piece" {
  expect outcome("Remove the key, and note how to refit it.", gear_off) == "remove 1 key"
  expect outcome("Remove the key, and remember to fit a new one on reassembly.", gear_off)
    == "remove 1 key, {key_is_later}"
  expect outcome("Use a drift to refit the key.", key_off) == "refit 1 key"
}

const parts_off = "{key_off}Remove the bearings. Discard the seal. Inspect the key.\n"

// "#" stands for what's fitted.
const fittings: List<Text> = [
  "refit #",
  "install #",
  "put # back",
  "press # into the housing",
  "carefully slide # onto the shaft",
  "clean and refit #",
  "refit #, using a drift,",
  "refit # in the same place",
]

const old_pieces: List<Text> = ["the key", "it", "both bearings", "the key and a bearing"]

const new_pieces: List<Text> = [
  "a new key",
  "a new one",
  "the key and a new seal",
  "the key with a new seal",
]

// "*" stands for a fitting.
const talk_of_later: List<Text> = [
  "Go slowly in order to *.",
  "Go slowly in order to be able to *.",
  "Go slowly in order to save time and *.",
  "In order to *, heat the shaft.",
  "Tap the key in order to *.",
  "Note how to *.",
  "Note how to clean, oil and *.",
  "See section 4 for how to *.",
  "* on reassembly.",
  "* during reassembly.",
  "*, during reassembly.",
  "*, if sound, on reassembly.",
  "Remember to * on reassembly, and wait.",
  "On reassembly, *.",
  "During reassembly *.",
  "On reassembly, heat the shaft, then *.",
  "Wait and, on reassembly, *.",
  "Be careful during reassembly to *.",
  "* on reassembly, and tap it in.",
]

test "a part that's only to be fitted later stays off, and a new one isn't left unordered" {
  phrasing = each(talk_of_later)
  for fitting in fittings {
    for object in old_pieces + new_pieces {
      command = fitting.replace("#", object)
      expect (command, outcome("{command}.", parts_off).contains("fit")) == (command, true)

      step = phrasing.replace("*", command)
      flagged = flags(parts_off + step)
      expect (step, outcome(step, parts_off)) == (step, flagged.join(", "))
      expect (step, flagged.size) == (step, Int(object.contains("new")))
      expect flagged.all(flag => flag.ends_with("Write a step for it, or a note."))
    }
  }
}

test "a renewal that's only spoken of is flagged too, since it fits a new piece" {
  step = each(talk_of_later).replace("*", each("replace the key", "renew it"))
  expect outcome(step, parts_off) == key_is_later
}

test "a new piece for later is flagged even if it isn't named, or isn't listed" {
  expect outcome("Remove the key, and fit new on reassembly.", gear_off)
    == "remove 1 key, Say which part to fit."
  expect outcome("Fit a new gaskit on reassembly.") == "The parts file has nothing called “gaskit”."
  expect outcome("Remove the key, and replace it on reassembly.", gear_off)
    == "remove 1 key, {key_is_later}"
}

test "talk of later hides no step that's for now" {
  step = each(
    "Heat the shaft in order to expand it, and refit the key.",
    "Heat the shaft in order to expand it then refit the key.",
    "In order to save time, refit the key.",
    "In order to save time refit the key.",
    "In order to refit the key, press it in.",
    "Note how to refit the bearings, and refit the key.",
    "Note how to refit the key. Refit it.",
    "Refit the key, and refit the bearings on reassembly.",
    "Refit the key and check it on reassembly.",
    "Refit the key, and wear gloves during reassembly.",
    "Refit the bearings on reassembly, and refit the key.",
    "On reassembly, refit the bearings, but refit the key first.",
    "On reassembly, refit the bearings, and refit the key now.",
  )

  expect outcome(step, parts_off) == "refit 1 key"
}

test "only a fitting is put off" {
  step = each(
    "In order to remove the key, use a drift.",
    "Use a drift in order to remove the key and refit it.",
  )
  expect outcome(step, gear_off) == "remove 1 key"
  expect outcome("Remove the key, and take a photo in order to refit it.", gear_off)
    == "remove 1 key"
  expect outcome("Tap the key in order to loosen it.", key_off) == ""
  expect outcome("Do not fit a new key on reassembly.", key_off) == ""
}

const closing = "Refit the cover.\nRefit the four cover screws (25 Nm, in a cross pattern)."

test "a cover that's mounted in a vice is still to be refitted" {
  step = each("Mount the cover in a soft-jawed vice.", "Slide the cover onto a pallet.")
  expect drafted(opened + step) == closing
  expect outcome("Mount the cover on the housing.", opened) == "refit 1 cover"
}

test "screws that are put back in the tray stay on the bench" {
  expect outcome("Remove the cover screws and put them back in the tray.") == "remove 4 cover screw"
  expect outcome("Remove the cover screws and put them back in their holes.")
    == "remove 4 cover screw, refit 4 cover screw"
}

test "only the first place counts" {
  bearings_gone = "{gear_off}Discard the bearings."
  expect outcome("Press new bearings into the housing in a vice.", bearings_gone)
    == "fit_new 2 bearing"
}

const holder_names: List<Text> = ["vice", "vise", "tray", "pallet", "jig", "stand", "bag"]

// "#" stands for the pieces, and "*" for the place.
const placings: List<Text> = [
  "Mount # in *.",
  "Install # securely on *.",
  "Attach # to *.",
  "Insert # into *, and wait.",
  "Slide # onto *.",
  "Put # back in *.",
  "Put back # in *.",
  "Press # gently down into *.",
  "Clean and mount # in *.",
  "Mount #, if need be, in *.",
  "Mount # in position on *.",
  "Mount # with clamps in *.",
  "Mount # on the bench in *.",
  "Mount # in * on the housing.",
  "Use a hoist to mount # on *.",
]

const holder_phrases: List<Text> = [
  "a #",
  "the #",
  "#s",
  "their #",
  "a clean, dry #",
  "the soft-jawed bench #",
  "the bearing #",
  "the jaws of a #",
  "the # marked B",
  "the # provided",
  "# 4",
  "a # overnight",
  "the # beside you",
  "the first #",
  "the large, padded #",
  "a drip-#",
  "the # holding the others",
]

test "a part that's put in a holder is just worked on, whatever the verb and the holder" {
  (holder, object) =
    (each(holder_names), each("the key", "it", "a new seal", "the key and a bearing"))
  for before in [parts_off, "Inspect the key."] {
    like = outcome("Inspect {object}.", before)
    for placing in placings {
      for phrase in holder_phrases {
        step = placing.replace("#", object).replace("*", phrase.replace("#", holder))
        expect (step, outcome(step, before)) == (step, like)
      }
    }
  }
}

test "a holder covers each part that goes in it, and no other" {
  (step, moved) = each(
    ("Mount the key with a new seal in a jig.", ""),
    ("Mount the key in a jig, then the bearings.", ""),
    ("Mount the key, then the bearings, in a jig.", ""),
    ("Oil the key and mount in a vice.", ""),
    ("Slide the bearings onto a pallet and the key onto the shaft.", "refit 1 key"),
    ("Slide the key onto the shaft and the bearings onto a pallet.", "refit 1 key"),
    ("Mount the key in a vice, file it and refit it.", "refit 1 key"),
  )

  expect outcome(step, parts_off) == moved
}

test "a holder that isn't where the part goes changes nothing" {
  step = each(
    "Refit the key from the tray.",
    "Refit the key in its slot on the stand.",
    "Fit the key to the shaft in a vice.",
    "Fit the key in the stand pipe.",
    "Fit the key on a dowel, bag the rest.",
    "Press the key in with a vice.",
    "Press the key in using a jig.",
    "Refit the key with the gearbox on a stand.",
    "Refit the key, holding the shaft in a vice.",
    "Refit the key while the shaft is in a vice.",
    "Refit the key and place the bearings in a tray.",
    "With the gearbox on a stand, refit the key.",
  )

  expect outcome(step, parts_off) == "refit 1 key"
}

test "a holder that's a listed part is a place on the machine" {
  catalog = parts.parse("untracked: parts tray\npart: oil tray\npart: stand\npart: pin")
  (place, fitted) = each(
    ("the oil tray", 1),
    ("the stand", 1),
    ("the rear stand", 1),
    ("the tray", 0),
    ("the parts tray", 0),
    ("the stand jig", 0),
  )

  checked = Review.new(catalog, "Remove the pin. Mount it on {place}.")
  expect (checked.flagged_count(), checked.end.tallies[2].fitted) == (0, fitted)
}

test "a part that's put back on the bench isn't fitted" {
  expect outcome("Remove the key, clean it and put it back on the bench.", gear_off)
    == "remove 1 key"
}

test "no verb fits a part to the bench or a bin" {
  (verb, place) =
    (each("Put", "Slide", "Push"), each("the bench", "a clean workbench", "the parts bin"))
  for way in ["on", "onto", "into", "back on", "back in", "gently back onto", "down onto"] {
    for object in ["the key", "a new seal", "the key with a new seal"] {
      step = "{verb} {object} {way} {place}."
      expect (step, outcome(step, "{gear_off}Discard the seal. Remove the key.")) == (step, "")
    }
  }
}
