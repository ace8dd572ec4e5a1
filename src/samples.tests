// Machines, procedures and answers that several modules' tests share.
import ./parts { Catalog }

pub fn housing() -> Catalog {
  parts.parse("""
    machine: Housing
    part: cover screw
      quantity: 4
      number: S-8
      blocks: cover
      note: 25 Nm
    part: cover
      blocks: seal, bearing
    part: seal
      number: R-20
      replace: yes
    part: bearing
      quantity: 2
    """)
}

pub const opening = "Remove the four cover screws. Remove the cover.\n"

const gearbox_file: [u8] = embed "../examples/gearbox.parts"

pub fn gearbox() -> Catalog { parts.parse(gearbox_file.utf8_lossy()) }

// Each of these goes further into the gearbox, with no flag if its oil is untracked.
pub const opened = "Remove the cover screws and the cover.\n"
pub const gear_off = "{opened}Remove the circlip and the output gear.\n"
pub const key_off = "{gear_off}Remove the key.\n"
pub const bearings_off = "{gear_off}Remove the bearings.\n"

pub const seal_is_covered = "Can't reach the seal: the cover is still fitted."
pub const plug_and_washer_off = "remove 1 drain plug, remove 1 sealing washer"
pub const gaskit_is_unknown = "The parts file has nothing called “gaskit”."

// Lines of the gearbox's order list.
pub const washer_order = "- 1 sealing washer, part number GX-1003"
pub const gasket_order = "- 1 gasket, part number GX-1110"
pub const seal_order = "- 1 seal, part number GX-1120"
pub const circlip_order = "- 1 circlip, part number GX-1210"
pub const oil_order = "- 1.8 L of oil, part number GX-9000"

// The whole list, with the end of its heading.
pub const bearings_and_circlip =
  "order\n\n- 1 circlip, part number GX-1210\n- 2 bearings, part number 6205-C3\n\n"

pub fn gearbox_with_untracked(name: Str) -> Catalog {
  parts.parse("untracked: {name}\n{gearbox_file.utf8_lossy()}")
}

pub fn gearbox_with_spoiled_bearings() -> Catalog {
  lines = "part: bearing\nreplace: yes\nspoiled by: output gear\n"
  parts.parse(gearbox_file.utf8_lossy().replace("part: bearing\n", lines))
}

pub const oiled_file: Str = embed "../examples/oiled-gearbox.parts"

pub fn oiled() -> Catalog { parts.parse(oiled_file) }

// The gearbox with oil, with one piece of its file rewritten.
pub fn oiled_with(written: Str, instead: Str) -> Catalog {
  expect oiled_file.contains(written)
  parts.parse(oiled_file.replace(written, instead))
}

// The gearbox with oil, whose washer and gasket are spoiled, with more lines for some parts.
pub fn spoiling(more: List<(Text, Text)> = []) -> Catalog {
  var file = copy oiled_file
  usual: List<(Text, Text)> = [
    ("sealing washer", "spoiled by: drain plug"),
    ("gasket", "spoiled by: cover"),
  ]
  for (name, lines) in usual + more {
    if not file.contains("part: {name}\n") { panic("there's no {name}") }
    file = file.replace("part: {name}\n", "part: {name}\n{lines}\n")
  }

  parts.parse(file)
}

// The knob spoils the ring. That and the tap are under a lid, which holds the oil.
pub fn trap() -> Catalog {
  parts.parse("""
    part: knob
    part: lid
      blocks: tap, ring
    part: tap
    part: ring
      replace: yes
      spoiled by: knob
    fluid: oil
      amount: 1 L
      drain: tap
      held by: lid
    """)
}
