// Which pieces are new, and what "the new" ones are after a trial fit.
import ./helpers { Picks, finished, flags, outcome }
import ./samples { bearings_and_circlip, bearings_off, gear_off, opened, seal_is_covered }

test "a new part is within reach until it has been fitted and covered" {
  step = each("Apply grease to the new seal.", "Oil the new seal.")
  expect flags("{step} {opened}Discard the seal. {step} Fit a new seal. {step}") == []
  expect flags("{opened}Replace the seal. Refit the cover. {step}") == [seal_is_covered]
}

const bearings_gone = "{gear_off}Remove the key and the bearings.\nDiscard the bearings.\n"
const key_is_unclear = "Say which key to fit: write “the” or “new” before it."

test "“new bearings and key” isn't guessed at" {
  expect outcome("Fit new bearings and key.", bearings_gone)
    == "fit_new 2 bearing, {key_is_unclear}"
  expect outcome("Fit new bearings and the key.", bearings_gone) == "fit_new 2 bearing, refit 1 key"
  expect outcome("Fit new bearings and a new key.", bearings_gone)
    == "fit_new 2 bearing, fit_new 1 key"
}

test "a bare name after a new one is flagged and stays put, however they're listed" {
  first = each("new bearings", "a new bearing", "the replacement bearings", "fresh oil")
  phrasing = each(
    "Fit FIRST and NAME.",
    "Press FIRST & NAME in.",
    "Fit FIRST, the oil and NAME.",
    "Fit FIRST, then NAME.",
    "Fit FIRST as well as NAME.",
    "Fit FIRST with NAME.",
    "Fit FIRST together with NAME.",
    "Oil FIRST and NAME. Fit them.",
    "Oil and install FIRST and NAME, and tap them in.",
  )

  step = phrasing.replace("FIRST", first)
  alone = outcome("Fit {first}.", bearings_gone)
  expect outcome(step.replace("NAME", "key"), bearings_gone)
    == "{alone}, {key_is_unclear}".trim_prefix(", ")

  for (name, move) in [
    ("the key", "refit 1 key"),
    ("a key", "refit 1 key"),
    ("1 key", "refit 1 key"),
    ("new key", "fit_new 1 key"),
    ("a fresh key", "fit_new 1 key"),
  ] {
    named = step.replace("NAME", name)
    expect (named, outcome(named, bearings_gone).contains(move), flags(bearings_gone + named))
      == (named, true, [])
  }
}

test "a bare name needs nothing if no new one comes before it in a list to fit" {
  step = each(
    "Fit key and new bearings.",
    "Fit new bearings and refit key.",
    "Fit new bearings. Fit key.",
    "Oil new bearings and key. Fit key and new bearings.",
    "Fit new bearings and the key. Remove new bearings and key. Refit them.",
  )

  expect flags(bearings_gone + step) == []
  expect outcome(step, bearings_gone).contains("refit 1 key")
}

const trial_fit =
  "{bearings_off}Discard the bearings.\nFit new bearings.\nRemove the new bearings.\n"

test "bearings that are tried in place are ordered once" {
  expect outcome("Refit the new bearings.", trial_fit) == "refit 2 bearing"
  expect finished("{trial_fit}Refit the new bearings.\n") is some(once)
    and once.contains(bearings_and_circlip)
  expect finished("{trial_fit}Fit new bearings.\n") is some(twice)
    and twice.contains("- 4 bearings")
}

// Each takes the two new bearings off, and puts them back.
const trials: List<Text> = [
  "Remove the new bearings. Refit the new bearings.",
  "Remove the bearings. Fit the two new bearings.",
  "Remove both bearings and press the new ones in.",
  "Pull off the bearings. Oil the new bearings. Fit them.",
  "Remove and refit the new bearings.",
  "Remove the new bearings. Refit them.",
  "Remove the bearings. Fit both new bearings.",
  "Remove a bearing. Refit the new bearing.",
  "Remove the bearings. Fit one of the new bearings, then fit the other one.",
  "Remove the key and the bearings. Refit the key with the new bearings.",
  "Remove the bearings. Replace the bearings with the new ones.",
]

test "a new piece is ordered once, however often it's tried in place" (picks: Picks) {
  tried = picks.map(pick => trials[pick % trials.size][..]).join("\n")
  for procedure in [
    "{bearings_off}Discard the bearings. Fit new bearings.\n{tried}\n",
    "{bearings_off}Fit new bearings.\n{tried}\n",
    "{bearings_off}Fit new bearings. Remove them. Discard the old bearings. Fit the new bearings.\n{tried}\n",
    "{bearings_off}Fit new bearings. Remove them. Refit the old bearings.\nReplace them with the new bearings.\n{tried}\n",
  ] {
    expect (procedure, finished(procedure)?.contains(bearings_and_circlip))
      == (procedure, some(true))
  }
}

test "“the new” is flagged if it can't go back, or is more than are there" {
  expect outcome("Fit the new seal.", "{opened}Replace the seal. Remove the new seal.")
    == "refit 1 seal, A used seal can't go back. Fit a new one."
  one_tried = "{bearings_off}Fit a new bearing. Remove it."
  expect outcome("{each("Refit", "Discard")} the two new bearings.", one_tried)
    == "Only one new bearing is on the bench."
}

test "a piece is ordered if “the new” one isn't on the bench, or if “a new” one is fitted" {
  (before, step) = each(
    (trial_fit, "Fit a new bearing."),
    (trial_fit, "Oil the new bearings. Fit a new one."),
    ("{trial_fit}Discard the new bearings.", "Fit the new bearing."),
    (bearings_off, "Fit the new bearing."),
    ("{bearings_off}Fit a new bearing. Remove it. Discard it.", "Fit the new bearing."),
    ("{gear_off}Replace a bearing. Remove the old bearing.", "Fit the new bearing."),
    ("{gear_off}Replace a bearing. Remove the other one.", "Fit the new bearing."),
  )

  expect outcome(step, before) == "fit_new 1 bearing"
}
