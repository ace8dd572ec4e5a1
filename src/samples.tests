// Machines and procedures that several modules' tests share.
import ./parts { Catalog }

pub fn housing() -> Catalog {
  parts.parse("""
    machine: Housing
    part: cover screw
      quantity: 4
      number: S-8
      blocks: cover
      note: 25 Nm
    part: cover
      blocks: seal, bearing
    part: seal
      number: R-20
      replace: yes
    part: bearing
      quantity: 2
    """)
}

pub const opening = "Remove the four cover screws. Remove the cover.\n"

const gearbox_file: [u8] = embed "../examples/gearbox.parts"

pub fn gearbox() -> Catalog { parts.parse(gearbox_file.utf8_lossy()) }

pub fn gearbox_with_untracked(name: Str) -> Catalog {
  parts.parse("untracked: {name}\n{gearbox_file.utf8_lossy()}")
}

pub fn gearbox_with_spoiled_bearings() -> Catalog {
  lines = "part: bearing\nreplace: yes\nspoiled by: output gear\n"
  parts.parse(gearbox_file.utf8_lossy().replace("part: bearing\n", lines))
}

pub const oiled_file: Str = embed "../examples/oiled-gearbox.parts"

pub fn oiled() -> Catalog { parts.parse(oiled_file) }

// The gearbox with oil, with one piece of its file rewritten.
pub fn oiled_with(written: Str, instead: Str) -> Catalog {
  expect oiled_file.contains(written)
  parts.parse(oiled_file.replace(written, instead))
}

// The knob spoils the ring. That and the tap are under a lid, which holds the oil.
pub fn trap() -> Catalog {
  parts.parse("""
    part: knob
    part: lid
      blocks: tap, ring
    part: tap
    part: ring
      replace: yes
      spoiled by: knob
    fluid: oil
      amount: 1 L
      drain: tap
      held by: lid
    """)
}
