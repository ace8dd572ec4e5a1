// What "it" and "them" stand for, when their own sentence has named a part.
import ./wording { drafted, flags, gear_off, ordered, outcome, seal_is_covered }

const key_off = "{gear_off}Remove the key.\n"
const say_which = "Say which part to replace."

test "“it” is the washer that its sentence names, and not the plug before that" {
  procedure = "Remove the drain plug.\nIf the sealing washer is crushed, replace it."
  expect drafted(procedure) == "Refit the drain plug (30 Nm)."
  expect ordered(procedure) == "1 sealing washer"
}

test "a part that's only looked at, or named in a condition, is the one that's replaced" {
  (step, orders) = each(
    ("If the seal is worn, replace it.", "1 seal, 1 circlip"),
    ("Look at the seal and replace it if worn.", "1 seal, 1 circlip"),
    ("Check that the seal is sound, and replace it if not.", "1 seal, 1 circlip"),
    ("If the bearings are pitted, replace them.", "1 circlip, 2 bearings"),
  )

  expect ordered(key_off + step) == orders
  expect drafted(key_off + step).starts_with("Refit the key.")
}

test "that part has to be within reach" {
  expect flags("If the seal is worn, replace it.") == [seal_is_covered]
}

test "“it” isn't guessed at where two parts could be meant" {
  expect outcome("If the seal has marked the cover, replace it.", key_off) == say_which
  expect outcome("Remove the key and, if the seal is worn, replace it.", gear_off)
    == "remove 1 key, {say_which}"
}

test "“it” still looks back past a bystander, or if its sentence has named no part" {
  expect outcome("If it is worn, replace it.", key_off) == "discard 1 key, fit_new 1 key"
  expect outcome("Remove the key, taking care not to damage the seal, and discard it.", gear_off)
    == "remove 1 key, discard 1 key"
}
