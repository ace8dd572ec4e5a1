// What words such as "off", "free" and "into" make of a verb, wherever they stand.
import ./draft
import ./helpers { flags, outcome }
import ./instructions
import ./samples { gearbox, opened, seal_is_covered }

const seal_is_unclear = "If the seal comes off, write “remove”."

test "what's levered or scraped off is drafted and ordered" {
  steps = "Lever out the seal. Scrape the gasket off.\n"
  expect outcome(steps, opened) == "remove 1 seal, remove 1 gasket"

  reassembly = draft.write(gearbox(), opened + steps).text
  expect reassembly == """

    # Reassembly
    Discard the old gasket.
    Fit a new gasket.
    Discard the old seal.
    Fit a new seal (lip facing inward).
    Refit the cover.
    Refit the four cover screws (25 Nm, in a cross pattern).

    """
  expect instructions.write(gearbox(), opened + steps + reassembly)
    .contains("order\n\n- 1 gasket, part number GX-1110\n- 1 seal, part number GX-1120\n\n")
}

test "off and out aren't guessed at" {
  expect outcome(each("Ease out the seal.", "Work the seal out."), opened) == seal_is_unclear
}

test "some steps with off and out are only work, or none" {
  step = each(
    "Wipe off the seal.",
    "Lay out the cover screws.",
    "Leave the cover off.",
    "Keep the cover off.",
  )

  expect outcome(step, opened) == ""
}

const prying: List<Text> = ["pry", "lever", "drift", "draw", "scrape", "peel", "cut", "pull"]
const cleaning: List<Text> = ["wipe", "clean", "wash", "blow", "dry"]
const other_work: List<Text> = ["ease", "work", "turn", "loosen", "grease", "put", "back", "frob"]

// VERB and WAY are filled in.
const phrasings: List<Text> = [
  "VERB WAY the seal.",
  "VERB the seal WAY.",
  "VERB WAY seal.",
  "VERB seal WAY.",
  "Carefully VERB the old seal straight WAY.",
  "VERB the seal gently WAY with a hook.",
  "VERB the seal up and WAY.",
  "VERB WAY and inspect the seal.",
  "Find a hook and VERB WAY the seal.",
  "Use a hook to VERB WAY the seal.",
  "Use a hook to VERB the seal WAY.",
]

fn phrased(phrasing: Str, verb: Str, way: Str) -> Text {
  phrasing.replace("VERB", verb).replace("WAY", way)
}

test "work on a covered part is flagged, whatever the verb" {
  verb = each(prying + cleaning + other_work)
  for phrasing in phrasings {
    for way in ["off", "out", "away", "up", "down", "over"] {
      step = phrased(phrasing, verb, way)
      expect (step, flags(step).first()) == (step, some(seal_is_covered))
    }
  }
}

test "a part that's said to come off is counted as off, or else the step is flagged" {
  (verbs, expected) = each((prying, "remove 1 seal"), (other_work, seal_is_unclear), (cleaning, ""))

  verb = each(verbs)
  for phrasing in phrasings {
    for way in ["off", "out", "away"] {
      step = phrased(phrasing, verb, way)
      expect (step, outcome(step, opened)) == (step, expected)
    }
  }
}

test "a part is pried from where it sits" {
  step = "{each(prying)} the seal {each("", "carefully")} from its bore."
  expect outcome(step, opened) == "remove 1 seal"
}

test "off and out that aren't about taking a part off give no flag" {
  step = each(
    "Check the drain plug and turn off the pump.",
    "Switch off and check the drain plug.",
    "Guard off, check the drain plug.",
    "Wipe the dirt and grease off the drain plug.",
    "Keep sand and swarf out of the bearings.",
    "Measure the play in the bearings.",
    "Check for wear and play in the bearings.",
    "Check for oil on the seal.",
    "Look for a loose screw in the cover.",
    "Leave the cover and gasket off and check the drain plug.",
    "Pull the drain plug.",
  )

  expect outcome(step) == ""
}

test "a part comes off once, however many words say so" {
  step = each(
    "Loosen and pull the seal out.",
    "Cut and peel the seal off.",
    "Ease out and remove the seal.",
    "Using a hammer and drift, remove the seal.",
  )

  expect outcome(step, opened) == "remove 1 seal"
}

test "free and clear aren't guessed at" {
  expect outcome("Lever the seal free.", opened) == seal_is_unclear
  expect outcome("Pull the gasket clear of the housing.", opened)
    == "If the gasket comes off, write “remove”."
  expect draft.write(
    gearbox(),
    "{opened}Lever the seal free. Pull the gasket clear.",
  ) fails :flagged(_)
}

test "a part that's wiped or kept free of something stays where it is" {
  expect outcome(each("Wipe the seal free of oil.", "Keep the seal free of dirt."), opened) == ""
}

// VERB and WAY are filled in.
const freeings: List<Text> = [
  "VERB the seal WAY.",
  "VERB seal WAY.",
  "VERB WAY the seal.",
  "VERB the seal WAY of the housing.",
  "VERB the seal WAY from its bore.",
  "Carefully VERB the old seal well WAY with a hook.",
  "VERB the seal up and WAY.",
  "VERB the seal gently and evenly WAY.",
  "VERB the seal all the way WAY.",
  "Use a hook to VERB the seal WAY.",
  "Do not bend the seal; VERB it WAY.",
]

test "a part that's worked free or clear is treated like one that's eased out" {
  (verbs, like) = each((prying + other_work, "Ease the seal out."), (cleaning, "Wipe the seal."))
  (verb, way) = (each(verbs), each("free", "clear"))
  for phrasing in freeings {
    step = phrased(phrasing, verb, way)
    for before in ["", opened, "{opened}Remove the seal."] {
      expect (step, outcome(step, before)) == (step, outcome(like, before))
    }
  }
}

test "free and clear cover a whole list, and leave no doubt after “remove”" {
  way = each("free", "clear")
  expect outcome("Lever the seal{each("", " free")} and the gasket {way}.", opened)
    == "{seal_is_unclear}, If the gasket comes off, write “remove”."
  expect outcome("{each("Remove", "Withdraw")} the seal {way} of the housing.", opened)
    == "remove 1 seal"
}

test "free and clear that aren't about taking a part off give no flag" {
  step = each(
    "Leave the seal free.",
    "Keep the cover and seal clear of dirt.",
    "Keep the cover clean and clear of the bearing races.",
    "Check the seal is free of nicks.",
    "Check the seal and the gasket are clean and free of nicks.",
    "Inspect the seal carefully and clear debris from the bore.",
    "Inspect the seal closely and thoroughly clean off the dirt.",
    "Turn the seal with the gasket clear.",
    "Apply clear grease to the seal.",
    "Stand clear of the output gear.",
    "Do not lever the seal free or pull the gasket clear.",
  )

  expect outcome(step, opened) == ""
  expect outcome("Remove the seal with the gasket clear of it.", opened) == "remove 1 seal"
}

test "a seal that's tapped gently in is fitted, and ordered once" {
  procedure = "{opened}Discard the seal. Tap a new seal gently into the cover.\n"
  expect outcome(procedure.trim_prefix(opened), opened)
    == "remove 1 seal, discard 1 seal, fit_new 1 seal"

  reassembly = draft.write(gearbox(), procedure).text
  expect outcome(reassembly, procedure) == "refit 1 cover, refit 4 cover screw"
  expect instructions.write(gearbox(), procedure + reassembly)
    .contains("order\n\n- 1 seal, part number GX-1120\n\n")
}

// HOW is filled in. Each is a fitting, once the seal is in the bin and the key is on the bench.
const fittings: List<Text> = [
  "Tap a new seal HOW in.",
  "Drive a new seal HOW into the cover.",
  "Press the key HOW onto the shaft.",
  "Slide the key HOW on.",
  "Put the key HOW back.",
  "Put the key HOW back in the output gear, then remove it.",
  "Put the key back HOW on the shaft.",
  "Press the key HOW back into its slot.",
  "Tap a new seal HOW down into its bore.",
  "Tap HOW in a new seal.",
  "Put HOW back the key.",
  "Oil a new seal and press it HOW in.",
  "Use a mallet to tap a new seal HOW in.",
  "Slide a new seal HOW onto the shaft with the key.",
  "Slide a new seal with the key HOW on the shaft.",
  "Press the key into its slot and a new seal HOW into the cover.",
]

const manners: List<Text> = ["gently", "squarely", "frobly", "straight", "slowly and evenly"]

test "a part goes on, however it's said to be done" {
  before = "{opened}Discard the seal. Remove the circlip, the output gear and the key."
  how = each(manners)
  for phrasing in fittings {
    (plain, step) = (phrasing.replace(" HOW", ""), phrasing.replace("HOW", how))
    moved = outcome(plain, before)
    expect (plain, moved.contains("refit 1 key") or moved.contains("fit_new 1 seal"))
      == (plain, true)
    expect (step, outcome(step, before)) == (step, moved)
  }
}

test "how a thing is done changes nothing, whatever the verb and the particle" {
  (verb, how) = (each("tap", "slide", "put", "pull", "fit", "wipe", "frob"), each(manners))
  for way in ["in", "into", "onto", "on", "back", "off", "out", "from"] {
    for phrasing in [
      "VERB the seal WAY the housing.",
      "VERB the seal with the gasket WAY the housing.",
      "Pull the gasket off and the seal WAY the housing.",
    ] {
      (plain, step) = (phrased(phrasing, verb, way), phrased(phrasing, verb, "{how} {way}"))
      for before in ["", opened, "{opened}Remove the seal."] {
        expect (step, outcome(step, before)) == (step, outcome(plain, before))
      }
    }
  }
}

test "a part that's only put down, or tapped home, isn't fitted" {
  step = each(
    "Put the cover gently on the bench.",
    "Put the cover gently down in a tray.",
    "Screw the drain plug down in two stages.",
    "Tap a new seal home.",
    "Do not tap a new seal gently into the cover.",
  )

  expect outcome(step, "{opened}Discard the seal.") == ""
}
