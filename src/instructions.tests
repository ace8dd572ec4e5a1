import ./samples { housing, opening }

const closing = "Refit the cover. Refit the cover screws.\n"

test "the instructions start with what to order, and number their steps" {
  procedure = """
    # Removal
    Caution: the oil may be hot.
    1. Remove the four cover screws. Discard one.
    - Remove the cover.

    Replace the seal. Replace it again.
    #Reassembly
    Refit the cover.
    Refit three cover screws and a new cover screw.
    """

  expect write(housing(), procedure) == """
    # Housing

    ## New parts to order

    - 1 cover screw, part number S-8
    - 2 seals, part number R-20

    ## Removal

    > Caution: the oil may be hot.

    1. Remove the four cover screws. Discard one.
    2. Remove the cover.
    3. Replace the seal. Replace it again.

    ## Reassembly

    4. Refit the cover.
    5. Refit three cover screws and a new cover screw.

    """
}

test "a repair with no new parts and no headings" {
  expect write(housing(), "{opening}{closing}")
    .contains("order\n\nNone.\n\n## Procedure\n\n1. Remove")
}

test "an unfinished procedure is refused" {
  expect write(housing(), "Wait. Remove the lid.") fails :flagged(6)
  expect write(housing(), opening) fails :loose_end("the cover screws are still to be fitted")
  expect write(housing(), "{opening}Remove the seal. Fit a new one.\n{closing}") fails :loose_end(
    "an old seal is left on the bench"
  )
}
