// Signs and contractions read as the words that they stand for.
import ./draft
import ./helpers { outcome }
import ./instructions
import ./samples { gearbox, opened, plug_and_washer_off, seal_is_covered }

test "the part after “&” is counted, and its new one is ordered" {
  procedure = "Remove the drain plug & sealing washer.\n"
  expect outcome(procedure) == plug_and_washer_off
  expect instructions.write(gearbox(), procedure + draft.write(gearbox(), procedure).text)
    .contains("order\n\n- 1 sealing washer, part number GX-1003\n\n")
  expect outcome("Remove & discard the seal + the gasket.", opened)
    == "remove 1 seal, remove 1 gasket, discard 1 seal, discard 1 gasket"
}

const pieces_of_sentences: List<Text> = [
  "remove", "discard", "refit", "lever", "ease", "wipe", "frob", "do not", "the seal", "gasket",
  "the cover screws", "the bearing races", "the gaskit", "the oil", "it", "out", "free", "gently",
  "together with", "then", "or", ",", "and", "and", "and", "and",
]

test "“&” and “+” mean “and” anywhere in a sentence" (picks: List<u8>, is_opened: Bool) {
  pieces = picks.map(pick => pieces_of_sentences[pick % pieces_of_sentences.size][..])
  before = if is_opened { opened } else { "" }
  for opening in ["Remove", "Remove the seal and", "Do not loosen and", "Inspect the drain plug"] {
    spelled = "{opening} {pieces.join(" ")} ."
    for sign in ["&", "+"] {
      step = spelled.replace(" and", " {sign}")
      expect (step, outcome(step, before)) == (step, outcome(spelled, before))
    }
  }
}

test "a sign between two parts joins them, however it's spaced" {
  (sign, space, article) = (each("&", "+"), each(("", ""), (" ", ""), ("", " ")), each("", "the "))
  expect outcome("Remove the drain plug{space.0}{sign}{space.1}{article}sealing washer.")
    == plug_and_washer_off
}

test "a bullet, or the sign of a number, isn't “and”" {
  expect outcome("+ Hammer in the seal.") == seal_is_covered
  expect outcome("Remove the drain plug +20 minutes after stopping.") == "remove 1 drain plug"
}

test "“mustn't” and “won't need to” forbid a step" {
  step = each(
    "You mustn't remove the drain plug.",
    "You needn't loosen, remove or discard the drain plug.",
    "You won't need to remove the drain plug.",
  )

  expect outcome(step) == ""
}

const denials: List<(Text, Text)> = [
  ("do not", "don't"),
  ("does not", "doesn't"),
  ("must not", "mustn't"),
  ("should not", "shouldn’t"),
  ("need not", "needn't"),
  ("can not", "can't"),
  ("can not", "cannot"),
  ("will not", "won't"),
  ("will not need to", "won't need to"),
  ("would not have to", "wouldn't have to"),
]

test "a denied step moves nothing, and a contraction reads as its two words do" {
  (full, short) = each(denials)
  expect outcome("You {each(full, short)} remove the drain plug.") == ""
  for phrasing in [
    "You DENY loosen, remove or discard the drain plug.",
    "You DENY ease out the seal, but remove the drain plug.",
    "If you DENY turn the output gear, loosen or remove the drain plug.",
    "If the bearings DENY turn, loosen or remove the drain plug.",
    "You DENY forget to remove the drain plug.",
  ] {
    step = phrasing.replace("DENY", short)
    expect (step, outcome(step)) == (step, outcome(phrasing.replace("DENY", full)))
  }
}
