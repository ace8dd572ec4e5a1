// Steps that use a verb for fitting, and what they do and don't put on the machine.
import ./wording { drafted, gear_off, outcome }

const key_off = "{gear_off}Remove the key.\n"
const key_is_later = "This only speaks of fitting a new key later. Write a step for it, or a note."

test "bearings that are marked in order to refit them are still to be refitted" {
  step = "Remove the bearings and mark them in order to refit them in the same places."
  expect outcome(step, gear_off) == "remove 2 bearing"
  expect drafted(gear_off + step).starts_with("Refit the two bearings.")
}

test "a fitting that's only spoken of moves nothing, and is flagged if it's of a new piece" {
  expect outcome("Remove the key, and note how to refit it.", gear_off) == "remove 1 key"
  expect outcome("Remove the key, and remember to fit a new one on reassembly.", gear_off)
    == "remove 1 key, {key_is_later}"
  expect outcome("Use a drift to refit the key.", key_off) == "refit 1 key"
}
