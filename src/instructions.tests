import ./draft
import ./parts_model { Design, Slot, Workshop, listing, names }
import ./samples { housing, opening }
import ./sentence_model { Drawn, Manual }

const closing = "Refit the cover. Refit the cover screws.\n"

test "the instructions start with what to order, and number their steps" {
  procedure = """
    # Removal
    Caution: the oil may be hot.
    1. Remove the four cover screws. Discard one.
    - Remove the cover.

    Replace the seal. Replace it again.
    #Reassembly
    Refit the cover.
    Refit three cover screws and a new cover screw.
    """

  expect write(housing(), procedure) == """
    # Housing

    ## New parts to order

    - 1 cover screw, part number S-8
    - 2 seals, part number R-20

    ## Removal

    > Caution: the oil may be hot.

    1. Remove the four cover screws. Discard one.
    2. Remove the cover.
    3. Replace the seal. Replace it again.

    ## Reassembly

    4. Refit the cover.
    5. Refit three cover screws and a new cover screw.

    """
}

test "a repair with no new parts and no headings" {
  expect write(housing(), "{opening}{closing}")
    .contains("order\n\nNone.\n\n## Procedure\n\n1. Remove")
}

test "an unfinished procedure is refused" {
  expect write(housing(), "Wait. Remove the lid.") fails :flagged(6)
  expect write(housing(), opening) fails :loose_end("the cover screws are still to be fitted")
  expect write(housing(), "{opening}Remove the seal. Fit a new one.\n{closing}") fails :loose_end(
    "an old seal is left on the bench"
  )
}

// The new pieces that the model has been given, as the instructions should list them.
fn expected_orders(shop: Workshop) -> List<Text> {
  lines = listing.filter(part => shop.new_pieces(part) > 0).map(part => {
    count = shop.new_pieces(part)
    number = if part % 2 == 0 { ", part number N-{part}" } else { "" }
    "- {count} {names[part]}{if count > 1 { "s" } else { "" }}{number}"
  })

  if lines.is_empty() { ["None."] } else { lines }
}

test "a mechanic who follows the finished steps uses just the parts that were ordered" (
  designs: [Design; 5],
  layers: Slot,
  steps: List<Drawn>,
) {
  var manual = Manual { workshop: Workshop.new(designs) }
  catalog = parts.parse(manual.workshop.parts_file())

  // The writer takes back each step that's flagged, since nothing can be finished until then.
  for step in sentence_model.opening(layers) + steps {
    var longer = copy manual
    if longer.add(step) {
      manual = longer
    } else {
      expect write(catalog, longer.text()) fails :flagged(_)
    }
  }

  var procedure = manual.text()
  if not manual.workshop.is_finished() {
    expect write(catalog, procedure) fails :loose_end(_)
    procedure += draft.write(catalog, procedure).text
  }

  lines =
    write(catalog, procedure).lines().filter(line => not line.is_empty()).map(line => copy line)
  expect lines[..2] == ["# Repair instructions", "## New parts to order"]
  order_lines = lines[2..].split_where(line => line.starts_with("#"))[0]
  step_lines = lines[2 + order_lines.size..].filter(line => not line.starts_with("#"))

  // The written steps come first, and the model has already followed those.
  var shop = copy manual.workshop
  expect step_lines.size >= manual.lines.size
  for at, line in step_lines {
    sentence = line.strip_prefix("{at + 1}. ") else panic("step {at + 1} is {line}")
    if at < manual.lines.size {
      expect sentence == manual.lines[at]
    } else {
      shop.follow_drafted(sentence)
    }
  }

  expect shop.is_finished()
  expect order_lines == expected_orders(shop)
}
