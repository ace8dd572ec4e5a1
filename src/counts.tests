// Steps that name only some of a part's pieces.
import ./helpers { flags, outcome }

test "a step that leaves some pieces out doesn't move them all" {
  step = each(
    "Remove all the cover screws but one.",
    "Remove the cover screws, leaving one in place.",
    "Remove every other cover screw.",
  )

  expect flags("{step} Remove the cover.")
    .has("Can't reach the cover: the cover screws are still fitted.")
}

test "“both” before a list doesn't count its first part" {
  expect outcome("Remove both the cover screws and the drain plug.")
    == "remove 4 cover screw, remove 1 drain plug"
}

// Ways to name some of the four cover screws, and how many each means.
const shares: List<(Text, Int)> = [
  ("the cover screws but one", 3),
  ("all four cover screws except one", 3),
  ("the cover screws, except for the top one", 3),
  ("the cover screws from the housing, apart from the two lower ones", 2),
  ("the cover screws other than those at the top", 2),
  ("the cover screws, leaving two in place", 2),
  ("the cover screws, but leave one", 3),
  ("all but one of the cover screws", 3),
  ("every other cover screw", 2),
  ("half of the cover screws", 2),
  ("both the cover screws and the oil", 4),
]

test "a step moves as many pieces as it says, or else none and is flagged" {
  (before, verb, action) = each(
    ("", "Remove", "remove"),
    ("", "Take out", "remove"),
    ("Remove the cover screws.", "Discard", "discard"),
    ("Remove the cover screws.", "Refit", "refit"),
  )

  for (share, count) in shares {
    step = "{verb} {share}."
    moved = outcome(step, before)
    is_refused = flags("{before} {step}") is [flag] and flag == moved
    expect (step, is_refused or moved == "{action} {count} cover screw") == (step, true)
  }
}

test "an exception that isn't about the count changes nothing" {
  (step, count) = each(
    ("Remove three cover screws, leaving one in place.", 3),
    ("Remove the cover screws, leaving the cover in place.", 4),
    ("Remove the cover screws, except on early models.", 4),
    ("Remove the cover screws, but not the cover.", 4),
    ("Remove the cover screws and clean all but one.", 4),
    ("Remove both the cover screws.", 2),
  )

  expect outcome(step) == "remove {count} cover screw"
}
