// Step numbers, bullets, and sentences that are broken over two lines.
import ./helpers { finished, outcome }
import ./instructions
import ./review { Review }
import ./samples { gearbox, opened, plug_and_washer_off }

test "a numbered or bulleted step is read like any other" {
  expect outcome("1. Remove the seal.\n2. Discard it.", opened) == "remove 1 seal, discard 1 seal"
  expect outcome("- Together with its sealing washer, remove the drain plug.")
    == plug_and_washer_off
  expect outcome("1) To remove the drain plug, use a spanner.") == ""
  expect outcome("* Note: remove the drain plug when it's cold.") == ""
}

const lines_of_manuals: List<Text> = [
  "Remove the drain plug.",
  "Discard it.",
  "Turn it.",
  "Replace the sealing washer.",
  "Do not remove the seal.",
  "To remove the cover, wait.",
  "Together with its sealing washer, remove the drain plug.",
  "Taking care not to slip, loosen or remove the cover screws.",
  "Caution: remove the drain plug slowly.",
]

const markers: List<Text> = ["", "1. ", "12) ", "3.\t", "- ", "  * ", "+ ", "• "]

test "the writer's numbers and bullets change no move, flag or finished step" (
  picks: List<(u8, u8)>,
) {
  var plain = "", marked = ""
  for (pick, marker) in picks {
    line = lines_of_manuals[pick % lines_of_manuals.size]
    plain.add("{line}\n")
    marked.add("{markers[marker % markers.size]}{line}\n")
  }

  expect outcome(marked) == outcome(plain)
  expect finished(marked) == finished(plain)
}

const line_is_broken = "This seems to go on from the line above. Join the two lines."

test "a sentence that was wrapped by hand is flagged" {
  expect outcome("Remove the seal and\nthe gasket.", opened) == "remove 1 seal, {line_is_broken}"
  expect outcome("{each("", "Caution: ")}Do not\nremove the seal.", opened) == line_is_broken
  expect outcome("remove the cover screws\nremove the cover")
    == "remove 4 cover screw, remove 1 cover"
}

test "a sentence can't be finished with a break in it, and its second line moves nothing" {
  sentence = each(
    "Remove the seal and the gasket, then discard them.",
    "Do not loosen or remove the seal.",
    "Caution: never remove the seal.",
    "Ölig? Étirez, étirez and remove the seal. Then wait",
  )

  (marker, indent, ending) = (each(markers), each("", "   "), each("", " ", "\r"))
  words = sentence.words().list()
  for at in 1..words.size {
    (upper, lower) = (marker + words[..at].join(" ") + ending, indent + words[at..].join(" "))
    if words[at] is "Étirez," | "Then" | "never" { continue }
    procedure = "{opened}{upper}\n{lower}"
    step = Review.new(gearbox(), procedure).steps.last() else panic("there's no step")
    expect (lower, step.events, step.flags) == (lower, [], [line_is_broken])
    expect procedure[step.sentence.start..step.sentence.end] == lower.trim()
    expect instructions.write(gearbox(), procedure) fails :flagged(_)
  }
}

test "a line that doesn't go on from the one above is a step of its own" {
  (upper, lower) = each(
    ("Wait.", "remove"),
    ("Wait! ", "remove"),
    ("Is it cold?", "remove"),
    ("Do this:", "remove"),
    ("# Removal", "remove"),
    ("wait", "remove"),
    ("1. wait", "remove"),
    ("Wait\n", "remove"),
    ("Wait", "Remove"),
    ("Wait", "2. remove"),
    ("Wait", "  - remove"),
  )

  expect outcome("{upper}\n{lower} the seal.", opened) == "remove 1 seal"
}
