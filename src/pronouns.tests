// What "it" and "them" stand for, and what a verb with no object does.
import ./draft
import ./helpers { drafted, flags, ordered, outcome }
import ./samples {
  circlip_order, gear_off, gearbox, key_off, opened, seal_is_covered, seal_order, washer_order,
}

const say_which = "Say which part to replace."

test "“it” is the washer that its sentence names, and not the plug before that" {
  procedure = "Remove the drain plug.\nIf the sealing washer is crushed, replace it."
  expect drafted(procedure) == "Refit the drain plug (30 Nm)."
  expect ordered(procedure) == washer_order
}

test "a part that's only looked at, or named in a condition, is the one that's replaced" {
  (step, orders) = each(
    ("If the seal is worn, replace it.", "{seal_order}\n{circlip_order}"),
    ("Look at the seal and replace it if worn.", "{seal_order}\n{circlip_order}"),
    ("Check that the seal is sound, and replace it if not.", "{seal_order}\n{circlip_order}"),
    (
      "If the bearings are pitted, replace them.",
      "{circlip_order}\n- 2 bearings, part number 6205-C3",
    ),
  )

  expect ordered(key_off + step) == orders
  expect drafted(key_off + step).starts_with("Refit the key.")
}

test "that part has to be within reach" {
  expect flags("If the seal is worn, replace it.") == [seal_is_covered]
}

test "“it” isn't guessed at where two parts could be meant" {
  expect outcome("If the seal has marked the cover, replace it.", key_off) == say_which
  expect outcome("Remove the key and, if the seal is worn, replace it.", gear_off)
    == "remove 1 key, {say_which}"
}

test "“it” still looks back past a bystander, or if its sentence has named no part" {
  expect outcome("If it is worn, replace it.", key_off) == "discard 1 key, fit_new 1 key"
  expect outcome("Remove the key, taking care not to damage the seal, and discard it.", gear_off)
    == "remove 1 key, discard 1 key"
}

// Each has just one part, in place of "#", and a command in place of "*".
const about_one_part: List<Text> = [
  "If # failed the test, *.",
  "If # must go *.",
  "Unless # can stay, *.",
  "Should # be worn, *.",
  "When there is any play in #, *.",
  "If oil leaks past #, *.",
  "If there is a problem with #, *.",
  "If the gearbox leaks and # may be worn, *.",
  "If the edge of # is worn, *.",
  "Look at # and * if worn.",
  "Look closely at #; then *.",
  "Look for wear on #, and *.",
  "Check that # will last, and * if not.",
  "Check # will last, and * if not.",
  "Check the condition of # and *.",
  "Make sure # can turn, or else *.",
  "# may be worn, so *.",
  "Using a bearing puller as a lever, look at # and *.",
  "Remove the sealant and, if # can move, *.",
]

const commands: List<Text> = [
  "replace #",
  "discard #",
  "remove #",
  "refit #",
  "pull # out",
  "ease # out",
  "toss # in the bin",
  "heat #",
  "clean # and remove #",
]

test "where a sentence has named one part, “it” or “them” reads as that name does" {
  (name, pronoun) =
    each(("the seal", "it"), ("the bearings", "them"), ("one of the bearings", "it"))
  before = each(key_off, "{key_off}Wait.", "{opened}Inspect the oil.", "Remove the drain plug.")
  for phrasing in about_one_part {
    for command in commands {
      sentence = phrasing.replace("#", name)
      (step, spelled) = (command.replace("#", pronoun), command.replace("#", name))
      expect (sentence, step, outcome(sentence.replace("*", step), before))
        == (sentence, step, outcome(sentence.replace("*", spelled), before))
    }
  }
}

const openings: List<Text> = [
  "if # is worn",
  "if # leaks",
  "look at #",
  "check that # is sound",
  "ensure # is sound",
  "with # off",
  "using # as a guide",
  "taking care not to damage #",
  "to avoid damage to #",
  "without touching #",
  "do not reuse #",
  "compare it with #",
  "if it has marked #",
  "wipe off the oil from #",
  "behind #",
  "# is next",
  "frob near #",
]

const others: List<Text> = [
  "the seal",
  "the bearings",
  "a bearing",
  "the cover",
  "the seal lip",
  "the seal's lip",
  "the inner bearing",
  "the seal or the gasket",
]

type Openings = List<(u8, u8)> where 1 <= it.size <= 3

test "“it” never skips a part in its own sentence to move one from an earlier sentence" (
  picks: Openings,
  is_comma: Bool,
) {
  clauses = picks.map(((opening, other)) => {
    openings[opening % openings.size].replace("#", others[other % others.size])
  })

  for command in ["replace it", "discard them", "refit it", "fit a new one", "oil it and bin it"] {
    step = "{clauses.join(if is_comma { ", " } else { " and " })}, {command}."
    moved = outcome(step, key_off)
    is_flagged = not flags(key_off + step).is_empty()
    expect (step, moved.contains("1 key")) == (step, false)
    expect (step, is_flagged or not moved.is_empty()) == (step, true)
  }
}

test "a second part in a condition or a check leaves it unclear which is meant" {
  middle = each(
    " and, if the seal is worn,",
    ", and when there is play in the bearings,",
    ", look at the seal and",
    ", check that the seal is sound, and",
    ", make sure the seal is sound, and",
    ", ensure the seal is sound, and",
    ", but do not reuse the seal,",
    " and, as the seal is worn,",
    " and, if the seal is worn, clean it and",
  )

  expect outcome("Remove the key{middle} {each("replace it", "replace")}.", gear_off)
    == "remove 1 key, {say_which}"
}

test "a place, a tool or a bystander doesn't take over from the part that's being worked on" {
  middle = each(
    " from the output gear",
    " with a bearing puller",
    " with the cover off",
    " if the seal is worn",
    " without damaging the seal",
    ", making sure that the seal stays put",
    ", check it against the output gear",
    ", inspect the key for marks from the bearings",
    " and, if it has marked the output gear",
    " and, if the key is worn",
  )

  expect outcome("Remove the key{middle}, and discard it.", gear_off)
    == "remove 1 key, discard 1 key"
}

test "a tool or a verb isn't a part that's skipped" {
  step = each(
    "Using a bearing puller, discard it.",
    "With the bearing puller, discard it.",
    "Use a hammer, a drift or an Allen key to discard it.",
    "Use tape to seal the hole, and discard it.",
    "Seal and discard it.",
    "If the key is worn, discard it.",
    "Discard it if the seal is worn.",
  )

  expect outcome(step, key_off) == "discard 1 key"
}

test "“both” after a bare name only makes it a verb where a command could start" {
  expect outcome("If bearings both leak, replace them.", key_off)
    == "remove 2 bearing, discard 2 bearing, fit_new 2 bearing"
  expect outcome("Check the drain plug and seal both holes.") == ""
}

test "“it” is flagged where the one part may not be what's meant" {
  step = each(
    "If the seal lip is worn, replace it.",
    "If the pump seal leaks, replace it.",
    "If the cover bolts leak, replace them.",
    "If the washer is crushed, replace it.",
    "If the hose behind the cover is cracked, replace it.",
    "If the bearings are pitted, replace it.",
    "If it has marked the seal, replace it.",
    "With the cover off, replace it.",
    "Compare it with the seal lip, and replace it.",
    "With the seal's lip off, replace it.",
    "Taking care not to damage the seal, replace it.",
    "Wipe the oil from the seal and replace it.",
  )

  expect outcome(step, key_off) == say_which
}

test "“it” doesn't skip “the washer” for the plug that the washer came off with" {
  before = "Remove the drain plug with its sealing washer."
  expect outcome("If the washer is crushed, replace it.", before) == say_which
}

test "naming the same part again keeps hold of the same pieces" {
  expect outcome(
    "Check that the bearing is square, and press it in.",
    "{gear_off}Discard the bearings. Fit a new bearing.",
  ) == ""
  expect outcome("If the seal is clean, fit it.", "{opened}Discard the seal. Oil a new seal.")
    == "fit_new 1 seal"
  expect outcome("If the seal is worn, discard it.", "{opened}Remove the seal and the gasket.")
    == "discard 1 seal"
  expect outcome("If a bearing is worn, discard it.", "{gear_off}Remove the bearings.")
    == "discard 1 bearing"
  expect outcome("If the plug is worn, discard it.", "Remove the drain plug.")
    == "discard 1 drain plug"
}

test "a part isn't skipped if it moves too, or if nothing moves" {
  plug_off = "Remove the drain plug. Discard the sealing washer. Oil the drain plug."
  expect outcome("With a new sealing washer, refit it.", plug_off)
    == "fit_new 1 sealing washer, refit 1 drain plug"
  expect outcome("Press it into the output gear and tap it in.", key_off) == "refit 1 key"
  expect outcome("With the cover off, clean it.", key_off) == ""
}

test "dirt and tools don't stand in for the part" {
  expect outcome("Remove the drain plug, wipe off the oil and refit it.")
    == "remove 1 drain plug, refit 1 drain plug"
  expect outcome("Discard the seal using a hammer and drift.", opened)
    == "remove 1 seal, discard 1 seal"
}

test "a verb that says more than “it” doesn't take the earlier parts" {
  expect outcome("Remove the four cover screws and discard two.")
    == "remove 4 cover screw, Say which part to discard."
  expect outcome("Remove the drain plug and fit new.")
    == "remove 1 drain plug, Say which part to fit."
  expect outcome("Remove two cover screws, then remove and bag the drain plug.")
    == "remove 2 cover screw, Say which part to remove."
}

test "a second verb does just what's said of its parts, or else is flagged" {
  verb = each("discard *", "refit *", "renew *", "put * back", "throw * away")
  for (short, full) in [
    ("two", "two of them"),
    ("2", "two of them"),
    ("the last three", "three of them"),
    ("all but one", "three of them"),
    ("new", "new ones"),
    ("two new", "two new ones"),
    ("and bag the drain plug", "the drain plug"),
  ] {
    if short.starts_with("and") and not verb.ends_with("*") { continue }
    step = "Remove the cover screws, then {verb.replace("*", short)}."
    meant = outcome("Remove the cover screws, then {verb.replace("*", full)}.")
    expect (step, outcome(step) == meant or flags(step).size > 0) == (step, true)
  }
}

test "a second verb with no object still means the same parts" {
  verb = each("discard", "discard both", "discard all", "dispose of safely", "discard in the bin")
  expect outcome("Remove the seal and the gasket and {verb}.", opened)
    == "remove 1 seal, remove 1 gasket, discard 1 seal, discard 1 gasket"
}

test "pieces aren't moved again by a second verb that means the same" {
  expect outcome("Unscrew two cover screws and lift them out.") == "remove 2 cover screw"
  expect outcome("Undo the four cover screws and remove them.") == "remove 4 cover screw"
  expect outcome("Fit a new bearing and press it in.", gear_off + "Discard the bearings.")
    == "fit_new 1 bearing"
}

test "a step that's put in other words moves its pieces once" {
  (before, step, again) = each(
    ("", "Unscrew two cover screws", "lift * out"),
    ("", "Remove two cover screws", "remove *"),
    ("", "Discard two cover screws", "throw * away"),
    ("Remove the cover screws.", "Insert two cover screws", "screw * in"),
    ("Discard the cover screws.", "Fit two new cover screws", "screw * in"),
    ("", "Replace two cover screws", "fit *"),
  )

  link = each(" and", ", then", ".", ", count them and", ". Inspect them.")
  expect outcome("{step}{link} {again.replace("*", "them")}.", before) == outcome(step, before)
}

test "another piece of the same part does move" {
  again = each("the other one", "a bearing", "one of them")
  expect outcome("Remove a bearing, then remove {again}.", gear_off)
    == "remove 1 bearing, remove 1 bearing"
}

test "“them” isn't just the last of two parts that came off" {
  procedure = "{opened}Remove the circlip, then the output gear, and discard them.\n"
  expect not draft.write(gearbox(), procedure).text.contains("Discard the old circlip")
  expect outcome("Remove the key, then a bearing, and discard them.", gear_off)
    == "remove 1 key, remove 1 bearing, discard 1 key, discard 1 bearing"
}

test "“them” is every part of a list, however they're linked, and “it” is the last" {
  removal = each(
    "Remove the key, then a bearing",
    "Remove the key, followed by a bearing",
    "Remove the key as well as a bearing",
    "Pull the key out and a bearing off",
  )

  verb = each("discard", "refit", "replace")
  for (pronoun, named) in [("them", "the key and a bearing"), ("it", "a bearing")] {
    step = "{removal}, and {verb} {pronoun}."
    moved = outcome(step, gear_off).split_text(", ").list().sorted().join(", ")
    meant = outcome("{removal}. {verb} {named}.", gear_off)
    expect (step, moved) == (step, meant.split_text(", ").list().sorted().join(", "))
  }
}

test "a verb with no object means just the last part of such a list" {
  removal = "Remove the cover screws, then the cover"
  step = each("discard", "replace with a new cover")
  expect not outcome("{removal}, and {step}.").contains("discard 4 cover screw")
  expect outcome("{removal}, clean them and refit.").ends_with("refit 1 cover, refit 4 cover screw")
}

test "“them” is just the last part of such a list, if that has several pieces" {
  expect outcome("Remove the key, then the bearings, and discard them.", gear_off)
    == "remove 1 key, remove 2 bearing, discard 2 bearing"
}
