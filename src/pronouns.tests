// What "it" and "them" stand for, when their own sentence has named a part.
import ./helpers { drafted, flags, ordered, outcome }
import ./samples {
  circlip_order, gear_off, key_off, opened, seal_is_covered, seal_order, washer_order,
}

const say_which = "Say which part to replace."

test "“it” is the washer that its sentence names, and not the plug before that" {
  procedure = "Remove the drain plug.\nIf the sealing washer is crushed, replace it."
  expect drafted(procedure) == "Refit the drain plug (30 Nm)."
  expect ordered(procedure) == washer_order
}

test "a part that's only looked at, or named in a condition, is the one that's replaced" {
  (step, orders) = each(
    ("If the seal is worn, replace it.", "{seal_order}\n{circlip_order}"),
    ("Look at the seal and replace it if worn.", "{seal_order}\n{circlip_order}"),
    ("Check that the seal is sound, and replace it if not.", "{seal_order}\n{circlip_order}"),
    (
      "If the bearings are pitted, replace them.",
      "{circlip_order}\n- 2 bearings, part number 6205-C3",
    ),
  )

  expect ordered(key_off + step) == orders
  expect drafted(key_off + step).starts_with("Refit the key.")
}

test "that part has to be within reach" {
  expect flags("If the seal is worn, replace it.") == [seal_is_covered]
}

test "“it” isn't guessed at where two parts could be meant" {
  expect outcome("If the seal has marked the cover, replace it.", key_off) == say_which
  expect outcome("Remove the key and, if the seal is worn, replace it.", gear_off)
    == "remove 1 key, {say_which}"
}

test "“it” still looks back past a bystander, or if its sentence has named no part" {
  expect outcome("If it is worn, replace it.", key_off) == "discard 1 key, fit_new 1 key"
  expect outcome("Remove the key, taking care not to damage the seal, and discard it.", gear_off)
    == "remove 1 key, discard 1 key"
}

// Each has just one part, in place of "#", and a command in place of "*".
const about_one_part: List<Text> = [
  "If # failed the test, *.",
  "If # must go *.",
  "Unless # can stay, *.",
  "Should # be worn, *.",
  "When there is any play in #, *.",
  "If oil leaks past #, *.",
  "If there is a problem with #, *.",
  "If the gearbox leaks and # may be worn, *.",
  "If the edge of # is worn, *.",
  "Look at # and * if worn.",
  "Look closely at #; then *.",
  "Look for wear on #, and *.",
  "Check that # will last, and * if not.",
  "Check # will last, and * if not.",
  "Check the condition of # and *.",
  "Make sure # can turn, or else *.",
  "# may be worn, so *.",
  "Using a bearing puller as a lever, look at # and *.",
  "Remove the sealant and, if # can move, *.",
]

const commands: List<Text> = [
  "replace #",
  "discard #",
  "remove #",
  "refit #",
  "pull # out",
  "ease # out",
  "toss # in the bin",
  "heat #",
  "clean # and remove #",
]

test "where a sentence has named one part, “it” or “them” reads as that name does" {
  (name, pronoun) =
    each(("the seal", "it"), ("the bearings", "them"), ("one of the bearings", "it"))
  before = each(key_off, "{key_off}Wait.", "{opened}Inspect the oil.", "Remove the drain plug.")
  for phrasing in about_one_part {
    for command in commands {
      sentence = phrasing.replace("#", name)
      (step, spelled) = (command.replace("#", pronoun), command.replace("#", name))
      expect (sentence, step, outcome(sentence.replace("*", step), before))
        == (sentence, step, outcome(sentence.replace("*", spelled), before))
    }
  }
}

const openings: List<Text> = [
  "if # is worn",
  "if # leaks",
  "look at #",
  "check that # is sound",
  "ensure # is sound",
  "with # off",
  "using # as a guide",
  "taking care not to damage #",
  "to avoid damage to #",
  "without touching #",
  "do not reuse #",
  "compare it with #",
  "if it has marked #",
  "wipe off the oil from #",
  "behind #",
  "# is next",
  "frob near #",
]

const others: List<Text> = [
  "the seal",
  "the bearings",
  "a bearing",
  "the cover",
  "the seal lip",
  "the seal's lip",
  "the inner bearing",
  "the seal or the gasket",
]

type Openings = List<(u8, u8)> where 1 <= it.size <= 3

test "“it” never skips a part in its own sentence to move one from an earlier sentence" (
  picks: Openings,
  is_comma: Bool,
) {
  clauses = picks.map(((opening, other)) => {
    openings[opening % openings.size].replace("#", others[other % others.size])
  })

  for command in ["replace it", "discard them", "refit it", "fit a new one", "oil it and bin it"] {
    step = "{clauses.join(if is_comma { ", " } else { " and " })}, {command}."
    moved = outcome(step, key_off)
    is_flagged = not flags(key_off + step).is_empty()
    expect (step, moved.contains("1 key")) == (step, false)
    expect (step, is_flagged or not moved.is_empty()) == (step, true)
  }
}

test "a second part in a condition or a check leaves it unclear which is meant" {
  middle = each(
    " and, if the seal is worn,",
    ", and when there is play in the bearings,",
    ", look at the seal and",
    ", check that the seal is sound, and",
    ", make sure the seal is sound, and",
    ", ensure the seal is sound, and",
    ", but do not reuse the seal,",
    " and, as the seal is worn,",
    " and, if the seal is worn, clean it and",
  )

  expect outcome("Remove the key{middle} {each("replace it", "replace")}.", gear_off)
    == "remove 1 key, {say_which}"
}

test "a place, a tool or a bystander doesn't take over from the part that's being worked on" {
  middle = each(
    " from the output gear",
    " with a bearing puller",
    " with the cover off",
    " if the seal is worn",
    " without damaging the seal",
    ", making sure that the seal stays put",
    ", check it against the output gear",
    ", inspect the key for marks from the bearings",
    " and, if it has marked the output gear",
    " and, if the key is worn",
  )

  expect outcome("Remove the key{middle}, and discard it.", gear_off)
    == "remove 1 key, discard 1 key"
}

test "a tool or a verb isn't a part that's skipped" {
  step = each(
    "Using a bearing puller, discard it.",
    "With the bearing puller, discard it.",
    "Use a hammer, a drift or an Allen key to discard it.",
    "Use tape to seal the hole, and discard it.",
    "Seal and discard it.",
    "If the key is worn, discard it.",
    "Discard it if the seal is worn.",
  )

  expect outcome(step, key_off) == "discard 1 key"
}

test "“it” is flagged where the one part may not be what's meant" {
  step = each(
    "If the seal lip is worn, replace it.",
    "If the pump seal leaks, replace it.",
    "If the cover bolts leak, replace them.",
    "If the washer is crushed, replace it.",
    "If the hose behind the cover is cracked, replace it.",
    "If the bearings are pitted, replace it.",
    "If it has marked the seal, replace it.",
    "With the cover off, replace it.",
    "Compare it with the seal lip, and replace it.",
    "With the seal's lip off, replace it.",
    "Taking care not to damage the seal, replace it.",
    "Wipe the oil from the seal and replace it.",
  )

  expect outcome(step, key_off) == say_which
}

test "“it” doesn't skip “the washer” for the plug that the washer came off with" {
  before = "Remove the drain plug with its sealing washer."
  expect outcome("If the washer is crushed, replace it.", before) == say_which
}

test "naming the same part again keeps hold of the same pieces" {
  expect outcome(
    "Check that the bearing is square, and press it in.",
    "{gear_off}Discard the bearings. Fit a new bearing.",
  ) == ""
  expect outcome("If the seal is clean, fit it.", "{opened}Discard the seal. Oil a new seal.")
    == "fit_new 1 seal"
  expect outcome("If the seal is worn, discard it.", "{opened}Remove the seal and the gasket.")
    == "discard 1 seal"
  expect outcome("If a bearing is worn, discard it.", "{gear_off}Remove the bearings.")
    == "discard 1 bearing"
  expect outcome("If the plug is worn, discard it.", "Remove the drain plug.")
    == "discard 1 drain plug"
}

test "a part isn't skipped if it moves too, or if nothing moves" {
  plug_off = "Remove the drain plug. Discard the sealing washer. Oil the drain plug."
  expect outcome("With a new sealing washer, refit it.", plug_off)
    == "fit_new 1 sealing washer, refit 1 drain plug"
  expect outcome("Press it into the output gear and tap it in.", key_off) == "refit 1 key"
  expect outcome("With the cover off, clean it.", key_off) == ""
}
