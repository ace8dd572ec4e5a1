// Commands that come after "make sure you" and the like.
import ./wording { flags, gear_off, opened, ordered, outcome, seal_is_covered }

test "a command after “make sure you” is carried out" {
  step = "Make sure you replace the seal."
  expect ordered(opened + step) == "1 seal"
  expect flags(step) == [seal_is_covered]
  expect ordered("{gear_off}Remove the key and ensure that you discard it.") == "1 circlip, 1 key"
}

test "a prohibition or a check after “make sure you” moves nothing" {
  step = each("Make sure you do not remove the seal.", "Make sure you have removed the seal.")
  expect outcome(step, opened) == ""
}
