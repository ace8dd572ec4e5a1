// What sentences do to the sample gearbox with oil, from the text to the order list.
import ./draft
import ./helpers { drafted, ordered }
import ./instructions
import ./parts { Catalog }
import ./review { Review }
import ./samples { oil_order, oiled, oiled_with, washer_order }
import ./sentences

// Says what `steps` do once `before` has been carried out with no flag, and then gives their flags.
// Unlike `helpers.outcome`, this lists drainings, fillings and work too, and gives no counts.
fn effects(steps: Str, before: Str = "", catalog: Catalog = oiled()) -> Text {
  earlier = Review.new(catalog, before)
  expect earlier.flagged_count() == 0
  review = Review.new(catalog, "{before}\n{steps}")
  read = review.steps[earlier.steps.size..]
  events = read.flat_map(step => step.events).map(event => match event {
    :move(move) => "{move.action} {catalog.parts[move.part].name}"
    :drain(id) => "drain {catalog.fluids[id].name}"
    :fill(id) => "fill {catalog.fluids[id].name}"
  })

  expect review.machine_after(review.steps.size).levels == review.end.levels
  (events + read.flat_map(step => step.flags)).join(", ")
}

const spill = "The oil would spill: remove the drain plug first."

// Water shares the oil's cover, and has a drain of its own, in two pieces.
fn with_water() -> Catalog {
  oiled_with(
    "fluid: oil",
    """
      fluid: water
        amount: 300 ml
        drain: tap
        held by: cover screw
      part: tap
        quantity: 2
      fluid: oil
      """,
  )
}

test "taking off what holds a full fluid is flagged once, and empties it" {
  expect effects("Remove the cover screws.\nRemove the cover.")
    == "remove cover screw, drain oil, remove cover, {spill}"
  expect effects("Replace a cover screw.")
    == "remove cover screw, drain oil, discard cover screw, fit_new cover screw, {spill}"
  expect effects("Remove the cover screws.\nRemove the cover.", "Remove the drain plug.")
    == "remove cover screw, remove cover"
}

test "a step has a flag for each fluid that it spills, whatever else is wrong" {
  expect effects("Remove the cover.")
    == "remove cover, drain oil, Can't reach the cover: the cover screws are still fitted., {spill}"
  expect effects("Remove a cover screw.", "", with_water())
    == "remove cover screw, drain water, drain oil, The water would spill: remove the tap first., {spill}"
}

test "a fluid empties when any piece of its drain comes off, whatever the verb" {
  expect effects("Replace the drain plug.")
    == "remove drain plug, drain oil, discard drain plug, fit_new drain plug"
  expect effects("Discard the drain plug.") == "remove drain plug, drain oil, discard drain plug"
  expect effects("Take one tap off.", "", with_water()) == "remove tap, drain water"
}

test "a fluid stays in if nothing comes off" {
  expect effects("Loosen the drain plug and the cover screws.")
    == "reach drain plug, reach cover screw"
  expect effects("Remove five cover screws.") == "Only four cover screws are fitted."
  expect effects("Remove the filler plug.") == "remove filler plug"
}

const not_drained = "drain oil, To drain the oil, remove the drain plug first."
const no_steps = "Write the steps to drain the oil, and then to refill it."

test "draining a full fluid is flagged, and empties it" {
  step = each(
    "Drain the oil.",
    "2. Carefully drain off all the old gear oil into a tray.",
    "Drain oil.",
    "Drain and discard the oil.",
    "If it is hot drain the oil slowly.",
    "Use a pump to drain the oil.",
  )

  expect effects(step) == not_drained
  expect effects(step, "Remove the drain plug.") == ""
}

test "a fluid is drained in its place among a sentence's steps" {
  expect effects("Remove the drain plug{each(" and", ", then", " to")} drain the oil.")
    == "remove drain plug, drain oil"
  expect effects(
    "Drain the oil. Remove the cover screws. Remove the cover.",
    "Remove the drain plug.",
  ) == "remove cover screw, remove cover"
  expect effects("Drain the oil and remove the cover screws.")
    == "drain oil, remove cover screw, To drain the oil, remove the drain plug first."
  expect effects("Drain the water and the oil.", "Remove a tap.", with_water()) == not_drained
}

test "changing a fluid is flagged, and does nothing" {
  verb = each("Change", "Replace", "Renew", "Check and replace", "If dirty, change")
  object = each("the oil", "oil", "the old oil with fresh oil", "the oil and the sealant")
  expect effects("{verb} {object}.", each("", "Remove the drain plug.")) == no_steps
}

test "a fluid is noticed in a list of parts to replace" {
  link = each(" and", ", then", " together with", " as well as")
  expect effects("Replace the filler plug{link} the oil.")
    == "remove filler plug, discard filler plug, fit_new filler plug, {no_steps}"
}

test "other talk of a fluid reads as if it were untracked" {
  step = each(
    "Check the oil level.",
    "Top up the oil.",
    "Discard the old oil.",
    "Remove the oil.",
    "Let the oil drain.",
    "Oil the seal.",
    "Change the oil filter.",
    "Replace the oil seal.",
    "Replace the filler plug and oil the drain plug.",
    "Replace the filler plug and oil all the cover screws.",
    "Replace the filler plug and oil lightly.",
    "Replace the filler plug if it leaks oil.",
    "Replace the filler plug, and the oil will stay clean.",
    "Drain the tray and check the oil.",
    "Drain plug and oil may be hot.",
    "To drain the oil, remove the filler plug.",
    "Before you change the oil, warm it.",
    "An oil change is due, and the drain oil is hot.",
    "Fit new oil and filler plug.",
    "Fill the seal with oil.",
    "Fill the oil seal with oil.",
    "Fill the space behind the seal with oil.",
    "Fill the key and the groove with oil.",
    "Fill the groove with sealant and oil the drain plug.",
    "Fill the groove, coating it with oil.",
    "Fill one bearing of the pair with oil.",
    "Fill the oil can.",
    "Fill with sealant instead of oil.",
    "Allow the filter to fill with oil.",
    "The sump will fill with oil.",
    "To refill the oil, remove the filler plug.",
  )

  expect effects(step) == effects(step, "", untracked())
}

fn untracked() -> Catalog {
  parts.parse("untracked: oil\n{samples.oiled_file.cut_text("fluid:").0}")
}

test "a prohibition or a remark does nothing to a fluid" {
  opening =
    each("Do not", "Never", "Avoid trying to", "Tilt it to avoid having to", "Caution:", "#")
  deed = each(
    "drain the oil",
    "drain or change the oil",
    "replace oil, or drain oil",
    "drain, flush or fill with oil",
  )
  expect effects("{opening} {deed}.") == ""
  expect effects("Neither drain nor change the oil. You can't drain or change the oil.") == ""
}

test "a prohibition hides no command about a fluid" {
  link = each(",", ";", ", so", ", but")
  expect effects("Do not tilt the gearbox{link} drain oil into a tray.") == not_drained
  expect effects("Do not reuse the oil{link} fill with fresh oil.", ready) == "fill oil"
}

const emptied = "Remove the drain plug. Refit the drain plug."
const ready = "Remove the filler plug. {emptied}"

test "a fluid is filled with its name as the object, or after “with”" {
  step = each(
    "Refill the oil.",
    "Fill the gearbox with fresh oil.",
    "Fill with oil (ISO VG 220).",
    "Fill up the oil tank slowly with clean gear oil of the right grade.",
    "Flush and refill the gearbox to the correct level with oil.",
    "Fill the gearbox until level with oil.",
    "Fill the gearbox, using a funnel, with oil via the hole.",
    "Fill through the filler plug hole with oil.",
    "Fill the gearbox and the sump with oil.",
    "Using a funnel fill the gearbox with oil.",
    "Do not forget to refill with oil.",
    "Taking care not to spill, fill with oil.",
    "Clean the gearbox and fill it with oil.",
    "Fill the gearbox with oil right up to the mark.",
    "Fill with oil ISO VG 220.",
    "If necessary refill with oil.",
    "You must fill with oil.",
  )

  expect effects(step, ready) == "fill oil"
  expect effects(step) == "The oil is already full."
  expect effects("Top up the oil.", ready) == ""
}

test "filling is flagged if the machine would leak or the filler is on, and still takes place" {
  closed = "The filler plug is on: remove it to fill the oil."
  leak = "The oil would leak: the drain plug is off."
  expect effects("Fill the gearbox with oil.", emptied) == "fill oil, {closed}"
  expect effects("Refill the oil.", "Remove the filler plug. Remove the drain plug.")
    == "fill oil, {leak}"
  expect effects("Refill the oil.", "Remove the drain plug.") == "fill oil, {leak}, {closed}"
  expect effects("Refill the oil.", "{ready} Discard a cover screw.")
    == "fill oil, The oil would leak: one cover screw is off."
  expect effects("Refill the oil. Refill the oil.", ready) == "fill oil, The oil is already full."
}

test "a fluid is filled in its place among a sentence's steps" {
  expect effects(
    "Refit the drain plug, remove the filler plug, fill with oil and refit the filler plug.",
    "Remove the drain plug.",
  ) == "refit drain plug, remove filler plug, fill oil, refit filler plug"
  expect effects("Refill the oil, then remove the drain plug.", ready)
    == "fill oil, remove drain plug, drain oil"

  both = each("Refill the oil and the water.", "Fill the case with oil and the jacket with water.")
  expect effects(both, "{ready} Replace a tap.", with_water()) == "fill oil, fill water"
}

test "filling a listed part is work on that part" {
  opened = "{ready} Remove the cover screws and the cover."
  expect effects("Fill the seal with oil.", opened) == "reach seal"
  expect effects("Fill the seal with oil.", ready)
    == "reach seal, Can't reach the seal: the cover is still fitted."
}

// "*" stands for an amount.
const fillings: List<Text> = [
  "Fill with * of oil.",
  "Fill the gearbox with * of fresh oil.",
  "Fill with about * of clean, fresh oil.",
  "Fill with up to * of SAE 90 oil.",
  "Fill with exactly * oil.",
  "Fill * of oil into the gearbox.",
  "Refill the oil with *.",
  "Refill the oil to *.",
  "Fill the gearbox with oil, approx. *.",
  "Fill the gearbox with oil: *.",
  "Fill the gearbox with oil, using *, and wait.",
]

test "filling with another number or unit is flagged, and still takes place" {
  for filling in fillings {
    for amount in ["1.8 L", "1.80 l", "1.8L"] {
      expect (filling, effects(filling.replace("*", amount), ready)) == (filling, "fill oil")
    }

    for amount in [
      "2 L", "2L", "18 L", "1.8 qt", "1.8 litres", "1800 ml", "1,8 L", "1 1/2 L", "two L",
    ] {
      step = filling.replace("*", amount)
      expect (step, effects(step, ready)) == (step, "fill oil, The parts file gives 1.8 L of oil.")
    }
  }

  vague = each("2", "1.8 flagons", "3flagons", "a litre", "half", "several cans", "½ L", "1½ L")
  expect effects("Fill with {vague} of oil.", ready).ends_with("gives 1.8 L of oil.")
  expect effects("Fill the gearbox half full with oil.", ready).ends_with("gives 1.8 L of oil.")
}

test "not every number is an amount" {
  step = each(
    "Fill with ISO VG 220 oil.",
    "Fill with 80W-90 oil, using a jug.",
    "Fill with 1.8 L of 80W-90 oil at 20 °C to 10 mm below the hole.",
    "Fill with a fresh charge of oil and wait 5 minutes.",
    "Fill with oil and add 5 ml of dye.",
  )

  expect effects(step, ready) == "fill oil"
  expect effects("Fill with two L of oil.", ready, oiled_with("1.8 L", "2 L")) == "fill oil"
}

test "each fluid in a list has its own amount" {
  (before, link) = ("{ready} Replace a tap.", each(" and", ",", ", then"))
  expect effects("Fill with 300 ml of water{link} 1.8 L of oil.", before, with_water())
    == "fill water, fill oil"
  expect effects("Fill with 1.8 L of water{link} 1.8 L of oil.", before, with_water())
    == "fill water, fill oil, The parts file gives 300 ml of water."
}

test "“it” may be a fluid" {
  first = each("Drain the oil and", "Drain the oil.", "Check the oil, then")
  expect effects("{first} {each("refill it", "refill", "refill it with 1.8 L")}.", ready)
    == "fill oil"
  expect effects("{first} refill with 2 L.", ready).ends_with("gives 1.8 L of oil.")
  expect effects("{first} replace it.", ready) == no_steps
  expect effects("{first} fill it with 2 L of solvent. Wait. Refill it.", ready) == ""
  expect effects("{first} change into clean gloves.", ready) == ""
}

test "after a fluid is drained, “it” is still the last part if it has to be" {
  (first, drained) = ("Remove the drain plug, drain the oil", "remove drain plug, drain oil")
  expect effects("{first} and refit it.") == "{drained}, refit drain plug"
  expect effects("{first} and {each("discard", "dispose of")} it.") == drained
  expect effects("{first} and discard it and the sealing washer.")
    == "{drained}, remove sealing washer, discard sealing washer"
  expect effects("{first}. Remove the sealing washer and discard it.")
    == "{drained}, remove sealing washer, discard sealing washer"
  expect effects("Drain the oil. If the key is worn, discard it.", ready)
    == "remove key, discard key, Can't reach the key: the output gear is still fitted."
  expect effects("Drain the oil. Do not reuse the filler plug; replace it.", ready)
    == "discard filler plug, fit_new filler plug"
  expect effects("Remove the cover screws, drain the oil and discard them.", ready)
    == "remove cover screw, discard cover screw"
  expect effects("Drain the oil, check the drain plug and fill it with oil.", ready)
    == "reach drain plug, reach drain plug"
}

const stripped =
  "Remove the drain plug.\nDiscard the sealing washer.\nRemove the cover screws and the cover."

const pouring_in = "Fill with 1.8 L of oil (ISO VG 220)."
const refilling = "Remove the filler plug.\n{pouring_in}\nRefit the filler plug (15 Nm)."

test "a draft closes the machine, and then fills it" {
  expect drafted(stripped, oiled()) == """
    Refit the cover.
    Refit the four cover screws (25 Nm, in a cross pattern).
    Fit a new sealing washer.
    Refit the drain plug (30 Nm).
    Remove the filler plug.
    Fill with 1.8 L of oil (ISO VG 220).
    Refit the filler plug (15 Nm).
    """
}

test "a draft fills even if no part is off, and only what's empty" {
  expect drafted(emptied, oiled()) == refilling
  expect drafted("Remove the filler plug.", oiled()) == "Refit the filler plug (15 Nm)."
  expect draft.write(oiled(), "{emptied}\n{refilling}") fails :nothing_off
}

test "a filler goes back after the filling, or a new one does" {
  (plugs_off, closed) =
    ("Remove the drain plug.\nRemove the filler plug.", "Refit the drain plug (30 Nm).")
  single_use = oiled_with("note: 15 Nm", "replace: yes")
  renewal = "Discard the old filler plug.\nFit a new filler plug."
  expect drafted(plugs_off, oiled()) == "{closed}\n{pouring_in}\nRefit the filler plug (15 Nm)."
  expect drafted(plugs_off, single_use) == "{closed}\n{pouring_in}\n{renewal}"
  expect drafted(emptied, single_use) == "Remove the filler plug.\n{pouring_in}\n{renewal}"
  expect drafted("{emptied} Discard the filler plug.", oiled())
    == "{pouring_in}\nFit a new filler plug (15 Nm)."
  expect drafted("{ready} Fit a new filler plug.", oiled())
    == refilling.replace("Refit", "Discard the old filler plug.\nRefit")
  expect drafted(plugs_off, oiled_with("filler: filler plug", ""))
    == "Refit the filler plug (15 Nm).\n{closed}\n{pouring_in}"
}

test "fluids are filled in the file's order" {
  expect drafted("{emptied} Remove a tap.", with_water())
    == "Refit one tap.\nFill with 300 ml of water.\n{refilling}"
}

test "a drafted filling reads back, whatever the fluid is called" {
  name = each(
    "grease",
    "10W-40",
    "2 stroke oil",
    "Öl",
    "oil and water",
    "drain oil",
    "key oil",
    "new oil",
  )
  amount = each("1 cartridge", "0.005 fl.oz", "1000 G", "2.50 cm³", "3 drops", "1 in")
  catalog = parts.parse("""
    part: key
    part: cartridge
    fluid: {name}
      amount: {amount}
      drain: key
      note: Or 2 L (see 3). Remove the key
    """)

  expect drafted("Remove the key.", catalog)
    .ends_with(" of {name} (Or 2 L [see 3]. Remove the key).")
}

test "instructions can't be finished with a fluid empty" {
  expect instructions.write(oiled(), emptied) fails :loose_end("the oil is empty")
}

test "each fluid that's filled is ordered, after the parts and in the file's order" {
  expect ordered(stripped, oiled()) == "{washer_order}\n{oil_order}"
  expect ordered(ready, oiled_with("note: 15 Nm", "replace: yes")) == "- 1 filler plug\n{oil_order}"
  expect ordered("{ready} Refill the oil. Remove a tap.", with_water())
    == "- 300 ml of water\n{oil_order}"
  expect ordered(emptied, with_water()) == oil_order
  expect ordered("Check the oil level.", oiled()) == "None."
}

test "the order is the exact total of the fillings" {
  (amount, rounds, total) = each(("0.1 L", 3, "0.3 L"), ("2.5 L", 2, "5 L"))
  round = "Remove the drain plug.\nRefit the drain plug.\nRefill the oil.\n"
  procedure = "Remove the filler plug.\n{round.repeat(rounds)}Refit the filler plug."
  expect ordered(procedure, oiled_with("1.8 L", amount)) == "- {total} of oil, part number GX-9000"
}

test "a filling is a command, for “after removing”" {
  expect effects("After removing the drain plug{each(",", "")} refill the oil.", ready)
    == "fill oil, If the drain plug comes off, write “remove the drain plug”."
}

// No sentence of these words is a command to drain, fill or change the oil.
test "a fluid changes nothing about how parts are read" (picks: List<u8>) {
  vocabulary = """
    remove discard refit fit check apply take top up off the new old two of seal cover oil oil it
    them and then with together not do to by removing level gearbox , .
    """.words()
    .list()
  text = picks.map(pick => vocabulary[pick % vocabulary.size]).join(" ")
  expect sentences.read(oiled(), text) == sentences.read(untracked(), text)
}

test "no text makes the reading of fluids panic" (picks: List<u8>, extra: Text) {
  vocabulary = """
    drain fill refill change discard dispose remove the oil water seal it them and with of to so not
    do avoid having by after first removing up about 1.8 2L half L ~ n't , . {extra}
    """.words()
    .list()
  text = picks.map(pick => vocabulary[pick % vocabulary.size]).join(" ")
  expect Review.new(with_water(), text) succeeds
}

test "a word that can't be seen doesn't stop a filling from being read" {
  unseen = each("\u{ad}", "\u{200b}", "\u{feff}", "\u{301}")
  expect effects("Fill with {unseen} oil ,{unseen}.", ready) == "fill oil"
}

test "a stray “n't” is no number" {
  expect effects("Drain n't") == ""
  expect effects("Fill with ;n't oil.", ready) == ""
  expect effects("Fill with n't oil.", ready) == ""
}
