// Commands that come after "make sure you" and the like.
import ./helpers { flags, ordered, outcome }
import ./machine { Event }
import ./review { Review }
import ./samples { circlip_order, gear_off, opened, seal_is_covered, seal_order }

test "a command after “make sure you” is carried out" {
  step = "Make sure you replace the seal."
  expect ordered(opened + step) == seal_order
  expect flags(step) == [seal_is_covered]
  expect ordered("{gear_off}Remove the key and ensure that you discard it.")
    == "{circlip_order}\n- 1 key, part number GX-1220"
}

test "a prohibition or a check after “make sure you” moves nothing" {
  step = each("Make sure you do not remove the seal.", "Make sure you have removed the seal.")
  expect outcome(step, opened) == ""
}

const reminders: List<Text> = ["make sure you", "be sure you", "ensure you"]

// "*" stands for a command.
const settings: List<Text> = [
  "*.",
  "Wait. *.",
  "3. Always *.",
  "Please *.",
  "If it is worn, *.",
  "If it leaks *.",
  "Wait, and *.",
  "Do not hurry, *.",
  "Do not hurry, but *.",
  "Using a new gasket, *.",
  "On reassembly, *.",
  "If the seal is worn, *.",
  "*, then remove the filler plug.",
]

const commands: List<Text> = [
  "replace the seal",
  "remove and discard both bearings",
  "carefully lever the seal out",
  "first remove the gasket",
  "ease out the seal",
  "discard it",
  "refit the cover",
  "put the cover back",
  "mount the cover in a vice",
  "heat the bearings",
  "use a hook to remove the seal",
  "remove the gaskit",
  "discrad the seal",
  "drain the oil",
  "refill the oil",
  "avoid using a hook to remove the seal",
  "never remove the seal",
  "do not remove the seal",
]

// All that's made of a procedure, on the gearbox with oil.
fn reading(procedure: Str) -> List<(List<Event>, List<Text>)> {
  Review.new(samples.oiled(), procedure).steps.map(step => (step.events, step.flags))
}

test "a command after “make sure you” reads as the bare command, wherever it is" {
  reminder = each(reminders).replace("you", each("you", "that you"))
  before = each("", "Remove the drain plug.\n{opened}")
  for setting in settings {
    for command in commands {
      step = setting.replace("*", "{reminder} {command}")
      expect (step, reading(before + step))
        == (step, reading(before + setting.replace("*", command)))
    }
  }
}

test "a check after “make sure you” needs no reach, and moves nothing" {
  check = each(
    "have removed the seal",
    "have the seal",
    "have not damaged the seal",
    "already have a new seal",
    "removed the seal",
    "took the seal out",
    "can remove the seal",
    "are holding the seal",
    "know the seal's number",
    "don't remove the seal",
  )

  expect outcome("{each(reminders)} {check}.", each("", opened)) == ""
}

test "“ensure you” is no command where it only says what something is for" {
  step = each(
    "Mark the cover to ensure you refit it the same way.",
    "Mark the cover to make sure that you refit it the same way.",
    "Mark the cover so that you can be sure you refit it the same way.",
    "A mark will help ensure you refit the cover the same way.",
    "The marks ensure you refit the cover the same way.",
    "To be sure you refit the cover the same way, mark it.",
  )

  expect outcome(step, opened) == ""
  expect outcome("{each("Remember to", "You must")} make sure you refit the cover.", opened)
    == "refit 1 cover"
}

test "“make sure you” is part of its sentence" {
  step = Review.new(samples.gearbox(), "Wait. Make sure you remove the drain plug.").steps[1]
  expect step.sentence.start == 6
}
