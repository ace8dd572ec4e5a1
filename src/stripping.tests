// What a draft does about spoiled pieces, from the text to the order list.
import ./draft
import ./helpers { drafted, flags, ordered }
import ./instructions
import ./samples {
  circlip_order, gasket_order, gear_off, oil_order, oiled_with, opened, seal_order, spoiling, trap,
  washer_order,
}

const plug_off = "Remove the drain plug.\n"
const cover_off = "{plug_off}{opened}"

const washer_renewal = """
  Remove the sealing washer.
  Discard the old sealing washer.
  Fit a new sealing washer.
  """

const refilling = """
  Refit the drain plug (30 Nm).
  Remove the filler plug.
  Fill with 1.8 L of oil (ISO VG 220).
  Refit the filler plug (15 Nm).
  """

test "the washer is renewed and ordered once the plug has come off, by whatever verb" {
  step = each(plug_off, "Unscrew the drain plug.", "Take the drain plug out.")
  expect drafted(step, spoiling()) == "{washer_renewal}\n{refilling}"
  expect ordered(step, spoiling()) == "{washer_order}\n{oil_order}"
}

test "the gasket is renewed once the cover has come off, and what isn't spoiled is left alone" {
  expect drafted(cover_off, spoiling()) == """
    Remove the sealing washer.
    Remove the gasket.
    Discard the old gasket.
    Fit a new gasket.
    Discard the old sealing washer.
    Fit a new sealing washer.
    Refit the cover.
    Refit the four cover screws (25 Nm, in a cross pattern).
    {refilling}
    """
  expect ordered(cover_off, spoiling()) == "{washer_order}\n{gasket_order}\n{oil_order}"

  screws_off = "{plug_off}Remove the cover screws."
  expect not drafted(screws_off, spoiling()).contains("gasket")
  expect ordered(screws_off, spoiling()) == "{washer_order}\n{oil_order}"
}

test "what I've renewed or discarded myself isn't renewed twice" {
  (replaced, discarded) =
    ("{plug_off}Replace the sealing washer.", "{plug_off}Discard the sealing washer.")
  expect drafted(replaced, spoiling()) == refilling
  expect drafted(discarded, spoiling()) == "Fit a new sealing washer.\n{refilling}"
  expect ordered(each(replaced, discarded), spoiling()) == "{washer_order}\n{oil_order}"
}

test "a new washer is spoiled when the plug comes off again" {
  procedure = "{plug_off}Replace the sealing washer.\nRefit the drain plug.\n{plug_off}"
  expect drafted(procedure, spoiling()) == "{washer_renewal}\n{refilling}"
  expect ordered(procedure, spoiling()) == "- 2 sealing washers, part number GX-1003\n{oil_order}"
}

test "only the pieces that are still spoiled come off" {
  catalog = spoiling([("bearing", "replace: yes\nspoiled by: output gear, key")])
  spoiled = plug_off + gear_off
  (procedure, steps) = each(
    (copy spoiled, "Remove the two bearings. Discard the two old bearings. Fit two new bearings."),
    (
      "{spoiled}Replace one bearing.",
      "Remove one bearing. Discard one old bearing. Fit a new bearing.",
    ),
  )

  expect drafted(procedure, catalog).lines().filter(line => line.contains("bearing")).join(" ")
    == steps
  expect ordered(procedure, catalog).contains("- 2 bearings, part number 6205-C3\n")
}

test "the spoiled bearing still comes off if I've taken the new one off" {
  other_off = "Remove one bearing. Discard the two old bearings. Fit two new bearings."
  (steps, drafted_steps, count) = each(
    ("Replace one bearing.\nRemove the new bearing.", other_off, 3),
    ("Discard one bearing.\nFit a new bearing.\nRemove it.", other_off, 3),
    (
      "Replace one bearing.\nRemove the old bearing.",
      "Discard one old bearing. Fit a new bearing.",
      2,
    ),
  )

  catalog = samples.gearbox_with_spoiled_bearings()
  expect drafted(gear_off + steps, catalog)
      .lines()
      .filter(line => line.contains("bearing"))
      .join(" ")
    == drafted_steps
  expect ordered(gear_off + steps, catalog)
    == "{circlip_order}\n- {count} bearings, part number 6205-C3"
}

test "the spoiled bearing still comes off if I've discarded the new one" {
  catalog = samples.gearbox_with_spoiled_bearings()
  procedure = "{gear_off}Replace one bearing.\nDiscard the new bearing."
  expect drafted(procedure, catalog)
    .starts_with("Remove one bearing.\nDiscard one old bearing.\nFit two new bearings.\n")
  expect ordered(procedure, catalog) == "{circlip_order}\n- 3 bearings, part number 6205-C3"
}

// Returns how many pins a draft takes off, out of five that are spoiled before these steps.
fn pins_taken_off(steps: Str) -> Int {
  catalog = parts.parse("part: lid\npart: pin\nquantity: 5\nreplace: yes\nspoiled by: lid")
  lines = drafted("Remove the lid.\n{steps}", catalog).lines()
  counts: List<Str> = ["one", "two", "three", "four", "the five"]
  (counts.find_where(count => lines[0].starts_with("Remove {count} pin")) else -1) + 1
}

test "however I take new pieces off, the draft still takes off every original one" {
  fitting = each(
    "Replace two pins.",
    "Discard two pins. Fit two new pins.",
    "Remove two pins. Oil two new pins and press them in.",
    "Replace two pins. Inspect them.",
  )

  removal = each(
    "Remove the new pin.",
    "Pull both new pins out.",
    "Remove them.",
    "Remove one of them.",
    "Remove the new one.",
    "Discard them.",
    "Replace the new pin.",
    "Replace them, then remove them.",
    "If the new pin is tight, remove it.",
    "If the pins are tight, remove them.",
    "Make sure you remove the new pin.",
  )

  expect pins_taken_off("{fitting} {removal}") == 3
}

test "in any other step, a spoiled piece comes off first" {
  removal = each("Remove a pin.", "Remove the old pin.", "Remove the other one.", "Replace a pin.")
  expect pins_taken_off("Discard a pin. Fit a new pin. {removal}") == 3
}

test "a new piece that has been spoiled too is no reason to leave another on" {
  expect pins_taken_off("Replace a pin. Refit the lid and remove it. Remove the new pin.") == 4
}

test "work on the plug spoils nothing" {
  expect draft.write(spoiling(), "Inspect the drain plug.") fails :nothing_off
  expect instructions.write(spoiling(), "Inspect the drain plug.").contains("order\n\nNone.\n")
}

const closed_again = "{cover_off}Refit the cover and the cover screws.\n{refilling}\n"

test "I can finish with spoiled pieces on" {
  expect instructions.write(spoiling(), closed_again).contains("order\n\n{oil_order}\n\n")
}

test "what I've closed over a spoiled piece is opened again" {
  procedure = each("{plug_off}Refit the drain plug.", "Replace the drain plug.")
  expect drafted(procedure, spoiling()) == "{plug_off}{washer_renewal}\n{refilling}"
}

test "the oil is drained to reach the gasket, which spoils the washer that I'd renewed" {
  procedure = closed_again.replace(plug_off, "{plug_off}Replace the sealing washer.\n")
  expect drafted(procedure, spoiling()).starts_with("""
    Remove the drain plug.
    Remove the four cover screws.
    Remove the cover.
    Remove the gasket.
    Remove the sealing washer.
    Discard
    """)
  expect ordered(procedure, spoiling())
    == "- 2 sealing washers, part number GX-1003\n{gasket_order}\n- 3.6 L of oil, part number GX-9000"
}

test "two parts that spoil each other both come off before either goes on" {
  catalog = spoiling([("seal", "spoiled by: gasket"), ("gasket", "spoiled by: seal")])
  procedure = "{cover_off}Replace the gasket."
  expect drafted(procedure, catalog)
    .starts_with("Remove the sealing washer.\nRemove the seal.\nRemove the gasket.\nDiscard")
  expect ordered(procedure, catalog).contains("- 2 gaskets, part number GX-1110\n- 1 seal,")
}

test "there's no draft if a spoiled piece can't come off without a spill" {
  expect draft.write(trap(), "Remove the knob.") fails :trapped(3)
}

test "what the draft spoils by taking off the filler is renewed too" {
  catalog = oiled_with(
    "note: 15 Nm",
    """
      note: 15 Nm
        blocks: o-ring
      part: o-ring
        replace: yes
        spoiled by: filler plug
      """,
  )

  procedure = "{plug_off}Replace the sealing washer."
  expect drafted(procedure, catalog) == """
    Remove the filler plug.
    Remove the o-ring.
    Discard the old o-ring.
    Fit a new o-ring.
    Refit the drain plug (30 Nm).
    Fill with 1.8 L of oil (ISO VG 220).
    Refit the filler plug (15 Nm).
    """
  expect ordered(procedure, catalog) == "{washer_order}\n- 1 o-ring\n{oil_order}"
  expect draft.write(catalog, "Inspect the filler plug.") fails :nothing_off
}

test "a piece that's off isn't fitted before the filler has had its chance to spoil it" {
  catalog = spoiling([("sealing washer", "spoiled by: filler plug")])
  procedure = "{plug_off}Discard the sealing washer."
  expect drafted(procedure, catalog).starts_with("Remove the filler plug.\nFit a new sealing")
  expect ordered(procedure, catalog) == "{washer_order}\n{oil_order}"
}

test "a spoiled filler is renewed once, after the filling" {
  catalog = spoiling([("filler plug", "replace: yes\nspoiled by: drain plug")])
  expect drafted(plug_off, catalog)
    .ends_with("220).\nDiscard the old filler plug.\nFit a new filler plug (15 Nm).")
  expect ordered(plug_off, catalog) == "{washer_order}\n- 1 filler plug\n{oil_order}"
}

test "a repair with a reminder, a vice, a condition and a joined part is drafted and ordered" {
  procedure = """
    Make sure you remove the drain plug.
    Remove the cover screws and the cover.
    Mount the cover in a vice.
    If the seal is worn, replace it.
    Discard the gasket.
    Refit the cover using a new gasket.
    """

  expect flags(procedure, spoiling()) == []
  expect drafted(procedure, spoiling())
    == "{washer_renewal}\nRefit the four cover screws (25 Nm, in a cross pattern).\n{refilling}"
  expect ordered(procedure, spoiling())
    == "{washer_order}\n{gasket_order}\n{seal_order}\n{oil_order}"
}
