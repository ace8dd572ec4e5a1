// Work has to reach its part, whatever the verb, and whatever words go with the part's name.
import ./helpers { Picks, flags, outcome }
import ./instructions
import ./review { Review }
import ./samples { gear_off, gearbox, opened, seal_is_covered }

test "a step that reaches through the cover is flagged, and can't be finished" {
  step = each(
    "Lever out the seal.",
    "Drift out the bearings.",
    "Wipe off the seal.",
    "Grease up the seal.",
    "Apply grease to the seal.",
  )

  expect flags(step) is [flag] and flag.starts_with("Can't reach the ")
  expect instructions.write(gearbox(), step) fails :flagged(0)
}

test "other ways to work on a covered part are flagged too" {
  step = each(
    "Apply a thin film of oil to the seal.",
    "Apply 2 to 3 drops of fresh, clean oil to the old seal.",
    "Apply grease and oil to the housing and the seal.",
    "Use a brush to apply grease to the seal.",
    "Use a torch to heat the seal.",
    "Using a hook lever out the seal.",
    "Hammer in the seal.",
    "Press down on the seal.",
    "Bend back the seal.",
    "Wipe the seal clean.",
  )

  expect flags(step) == [seal_is_covered]
}

test "a word after a part's name doesn't hide the step" {
  step = each(
    "Turn the output gear clockwise.",
    "Rotate the output gear several times.",
    "Tap the seal home.",
    "Inspect the output gear teeth.",
    "Grease the seal lip.",
  )

  expect flags(step) is [flag] and flag.starts_with("Can't reach the ")
  expect instructions.write(gearbox(), step) fails :flagged(0)
}

test "with more words, work that's within reach has no flag" {
  step = each(
    "Tighten the cover screws a quarter turn.",
    "Check the drain plug threads.",
    "Check the oil level.",
    "Do not turn the output gear clockwise.",
  )

  expect outcome(step) == ""
  expect outcome("Grease the seal lip.", opened) == ""
  expect outcome("Discard the gasket. Clean the gasket face.", opened)
    == "remove 1 gasket, discard 1 gasket"
}

test "a longer name that's untracked is kept apart from the part" {
  procedure = "{opened}Clean the bearing housing{each("", " bore")}."
  expect flags(procedure) == ["Can't reach the bearings: the output gear is still fitted."]
  expect Review.new(samples.gearbox_with_untracked("bearing housing"), procedure).flagged_count()
    == 0
}

// TAIL is filled in with more words.
const work_on_the_seal: List<Text> = [
  "Turn the seal TAIL.",
  "Frob the old seal TAIL.",
  "Inspect seal TAIL.",
  "Inspect the seal's TAIL.",
  "Check the two seal TAIL.",
  "Clean and grease the seal TAIL with a brush.",
  "Wipe off the seal TAIL.",
  "Hammer in the seal TAIL.",
  "Press down on the seal TAIL.",
  "Bend back the seal TAIL.",
  "Apply grease to the seal TAIL.",
  "Use a torch to heat the seal TAIL.",
  "Inspect the drain plug TAIL and the seal TAIL.",
  "Inspect the drain plug, then the seal TAIL.",
  "Check the drain plug and the seal can move TAIL.",
  "Inspect the drain plug and seal lip TAIL.",
  "Inspect the drain plug together with the seal TAIL.",
  "Check the drain plug, turning the seal TAIL.",
  "Holding the seal TAIL, check the drain plug.",
  "Do not remove the seal; turn it TAIL.",
]

// Two of them name other parts, and two could be verbs.
const tail_words: List<Text> = [
  "clockwise", "home", "lip", "several times", "a quarter turn", "turn", "fit", "90", "degrees",
  "is", "very", "seating", "frob", "gasket", "cover",
]

test "work has to reach its part, whatever words follow the name" (picks: Picks) {
  tail = picks.map(pick => tail_words[pick % tail_words.size][..]).join(" ")
  for phrasing in work_on_the_seal {
    step = phrasing.replace("TAIL", tail)
    expect (step, outcome(step)) == (step, seal_is_covered)
    for before in [opened, "{opened}Remove the seal.", "{opened}Discard the seal."] {
      expect (step, outcome(step, before)) == (step, "")
    }

    expect (step, outcome("Do not {step.cut(',').0.cut(';').0}")) == (step, "")
  }
}

test "the longest name is the one that has to be reached" {
  tail = each(" twice", " a quarter turn", "'s head")
  expect flags("Turn the cover screw{tail}.") == []
  expect flags("Turn the cover{tail}.")
    == ["Can't reach the cover: the cover screws are still fitted."]
}

test "a part with more words after its name never moves" {
  step = each(
    "Remove the cover plate.",
    "Lift the cover plate off.",
    "Inspect the cover plate and discard it.",
    "Remove the oil and cover plate.",
    "Remove the oil, then the cover plate.",
  )

  expect outcome(step, "Remove the cover screws.")
    == "The parts file has nothing called “cover plate”."
}

test "a name with more words isn't worked on if it's a tool, a verb or in a statement" {
  step = each(
    "Use a bearing puller.",
    "Apply bearing grease to the drain plug.",
    "Check the drain plug with a seal pick.",
    "Check the drain plug and seal the hole.",
    "Remove the oil, then cover the hole.",
    "Turn the drain plug and the output gear will rotate.",
    "Wedge the shaft to prevent the bearings dropping out.",
    "The seal must be discarded.",
    "Removing the cover exposes the seal.",
    "Failure of the seal causes leaks.",
    "Loose bearings wear out.",
    "Wear on the output gear teeth is normal.",
    "Tools needed: seal pick, bearing puller, torque wrench.",
    "Check the cover screws are out.",
    "Sometimes the seal leaks.",
    "Is the seal worn?",
    "Although the seal looks sound, it may leak.",
    "A lip faces inward and protects the bearing races.",
    "Do not overfill it, lest the seal leak.",
  )

  expect outcome(step) == ""
}

test "more words after a name hide no other command, and don't change what “it” is" {
  step = each(
    "Holding the cover screws steady remove the drain plug, then refit it.",
    "Remove the drain plug, wipe off the cover screw heads and refit it.",
    "Remove the drain plug, degrease the drain plug threads and refit it.",
  )

  expect outcome(step) == "remove 1 drain plug, refit 1 drain plug"
}

test "a part that's said to come off is counted or flagged, whatever words are near" (
  picks: Picks,
) {
  tail = picks.map(pick => tail_words[pick % tail_words.size][..]).join(" ")
  for verb in ["pull", "ease", "remove"] {
    for way in ["off", "out", "away", "free", "clear"] {
      for words in [
        "{way} {tail}",
        "{tail} {way}",
        "gently and evenly {way}",
        "all the way {way}",
      ] {
        step = "{verb} the seal {words}."
        is_counted = outcome(step, opened) == "remove 1 seal"
        expect (step, is_counted or flags(opened + step).size > 0) == (step, true)
      }
    }
  }
}

test "a word before a part's name doesn't hide the step" {
  expect flags("Inspect the oil seal.") == [seal_is_covered]
  expect flags("Heat the inner bearing.")
    == ["Can't reach the bearings: the output gear is still fitted."]
  expect outcome("Ease out the inner bearing.", gear_off)
    == "If the bearing comes off, write “remove”."
}

const describing_words: List<Text> = ["inner", "left-hand", "oil", "damaged", "rubber", "frob"]

test "work has to reach its part, whatever words describe it" (picks: Picks) {
  described = picks.map(pick => describing_words[pick % describing_words.size][..]).join(" ")
  for phrasing in [
    "Inspect the SEAL.",
    "Frob the old SEAL.",
    "Grease the SEAL lip.",
    "Wipe off the SEAL.",
    "Ease the SEAL out.",
    "Lever the SEAL free.",
    "Apply grease to the SEAL.",
    "Inspect the drain plug and the SEAL.",
    "Do not remove the SEAL; turn it.",
  ] {
    (plain, step) = (phrasing.replace("SEAL", "seal"), phrasing.replace("SEAL", "{described} seal"))
    for before in ["", opened] {
      expect (step, outcome(step, before)) == (step, outcome(plain, before))
    }
  }

  expect outcome("Remove the {described} seal.", opened)
    == "The parts file has nothing called “{described} seal”."
}

test "a name after other words isn't worked on if it's a tool, untracked or in passing" {
  step = each(
    "Take an Allen key.",
    "Use the Allen key.",
    "Lay out the spare bearings.",
    "Clean the pump seal.",
    "Clean the main pump seal lip.",
    "Measure the gap between bearings.",
    "Check the condition of the seal.",
    "Check the drain plug and heat bearing.",
  )

  expect Review.new(samples.gearbox_with_untracked("pump seal"), step).flagged_count() == 0
}
