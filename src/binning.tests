// Parts that are put in the bin, by whatever verb.
import ./helpers { finished, flags, outcome }
import ./samples { bearings_and_circlip, bearings_off, gear_off }

test "bearings that go in the bin are discarded, and new ones are ordered" {
  step = each("Throw the bearings in the bin.\n", "Bin them.\n")
  expect outcome(step, bearings_off) == "discard 2 bearing"
  expect finished(bearings_off + step) is some(text)
    and text.contains("Fit two new bearings.")
    and text.contains(bearings_and_circlip)
  expect outcome("Put the bearings in the parts bin.", bearings_off) == ""
}

// Each has its verb for putting something in the bin, and then its object, in place of "*".
const binnings: List<(Text, Text)> = [
  ("*.", "the bearings"),
  ("*.", "a bearing"),
  ("*.", "the key and the old bearings"),
  ("*.", "the seal with the gasket"),
  ("*.", "the gaskit"),
  ("*.", "them"),
  ("* straight away.", "both bearings"),
  ("If worn *.", "them"),
  ("Remove the key and *.", "it"),
  ("Remove the key and *.", ""),
  ("Remove the key, then *.", ""),
  ("*, and refit the key.", "the bearings"),
  ("Do not *.", "the bearings"),
]

test "what's put in the bin is read just as if it were discarded" {
  var ways: List<Text> = ["bin *"]
  for verb in ["throw", "put", "drop"] {
    for place in ["in the bin", "into the bin", "in the scrap bin", "straight into the scrap bin"] {
      ways.push("{verb} * {place}")
    }
  }

  (way, before) = (each(ways), each("Inspect the bearings.", bearings_off))
  for (phrasing, object) in binnings {
    step = phrasing.replace("*", way.replace("*", object))
    meant = outcome(phrasing.replace("*", "discard {object}"), before)
    expect (step, outcome(step, before)) == (step, meant)
  }
}

test "a part that goes in the bin is discarded or flagged, and never fitted, whatever the verb" {
  verb = each("Throw", "Put", "Drop", "Toss", "Place", "Slide", "Push", "Knock", "Frob")
  before = "{gear_off}Discard the seal. Remove the key."
  for way in [
    "in",
    "into",
    "back in",
    "gently back into",
    "down into",
    "away in",
    "to",
    "at once in",
    "from the bench into",
    ", if worn, in",
  ] {
    for step in [
      "{verb} the key {way} the bin.",
      "{verb} the key with a new seal {way} the bin.",
      "{verb} the cover on the bench and the key {way} the bin.",
    ] {
      moved = outcome(step, before)
      expect (step, moved == "discard 1 key" or flags(before + step).size > 0) == (step, true)
      expect (step, moved.contains("refit 1") or moved.contains("fit_new")) == (step, false)
    }
  }

  step = "Clean the key and {verb} in the bin."
  expect outcome(step, before) == "discard 1 key" or flags(before + step).size > 0
}

test "any other bin, and any other part, stays as it is" {
  step = each(
    "Put the bearings in a bin.",
    "Drop the bearings into the parts bin all together.",
    "Put the bearings in the bin marked B.",
    "Put the bearings in bin 4.",
    "Put the bearings on rack A, bin 4.",
    "Put the bearings in a tray or bin.",
    "Put the bearings next to the bin.",
    "Wash the bearings in the bin.",
    "Oil the bearings and toss the rag in the bin.",
  )

  expect outcome(step, bearings_off) == ""
  place = each("on the bench", "in a tray", "in the parts bin")
  expect outcome("Put the bearings in the bin, and the cover {place}.", bearings_off)
    == "discard 2 bearing"
}
