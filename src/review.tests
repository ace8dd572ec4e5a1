import ./helpers { flags }
import ./parts_model { Design, Few, Slot, Spoilings, Workshop, listing }
import ./samples { housing, opening }
import ./sentence_model { Drawn, Job, Manual }

// Returns the numbers that are fitted, on the bench, discarded and new, once the housing has been
// opened and these steps have followed with no flag.
fn counts_after(steps: Str, name: Str) -> (Int, Int, Int, Int) {
  review = Review.new(housing(), opening + steps)
  expect review.flagged_count() == 0
  id = review.end.parts.find_where(part => part.name == name) else panic("no such part")
  tally = review.end.tallies[id]
  (tally.fitted, tally.on_bench, tally.discarded, tally.replacements)
}

test "a step that reaches through something is flagged" {
  expect flags("Remove the cover.", housing())
    == ["Can't reach the cover: the cover screws are still fitted."]
  expect flags("Remove three cover screws. Remove the cover.", housing())
    == ["Can't reach the cover: one cover screw is still fitted."]

  verb = each("Remove", "Discard", "Inspect", "Replace", "Heat")
  expect flags("{verb} the seal.", housing())
    == ["Can't reach the seal: the cover is still fitted."]
}

test "refitting is checked too" {
  expect flags("{opening}Remove a bearing. Refit the cover.", housing())
    == ["Too early for the cover: one bearing is still to be fitted beneath."]
  expect flags("{opening}Remove the seal. Refit it.", housing())
    == ["A used seal can't go back. Fit a new one."]
  expect flags("{opening}Discard the bearings. Refit the bearings.", housing())
    == ["No bearing is on the bench. What was discarded needs a new one."]
}

test "pieces that aren't there" {
  expect flags("Remove five cover screws.", housing()) == ["Only four cover screws are fitted."]
  expect flags("{opening}Remove the cover screws.", housing()) == ["No cover screw is fitted."]
  expect flags("Fit a new seal.", housing()) == ["No room: the seal is already fitted."]
  expect flags("Remove a cover screw. Fit two new ones.", housing())
    == ["Only one cover screw is missing."]
  expect flags("Remove a cover screw. Discard two cover screws.", housing())
    == ["Only one cover screw is on the bench."]
  expect flags("{opening}Discard the old seal.", housing()) == ["No seal is on the bench."]
  expect flags("{opening}Discard the seal. Inspect the seal.", housing()) == ["No seal is fitted."]
  expect flags("Renew 9223372036854775807 cover screws.", housing())
    == ["Only four cover screws are fitted."]
}

test "a step that can't be read is flagged" {
  expect flags("Remove the lid. Wait. Discard", housing())
    == ["The parts file has nothing called “lid”.", "Say which part to discard."]
}

test "a flag says what to write instead" {
  expect flags("{samples.opened}Remove the seal.\nDiscrad it.") == ["Did you mean “discard”?"]
  expect flags("Remove the cover screws, leaving one in place.") == ["Say how many to remove."]
  expect flags("{samples.opened}Replace the seal or the gasket.")
    == ["If the gasket is replaced, write “replace the gasket”."]
}

test "discarding takes a piece from the bench, or else off the machine" {
  expect counts_after("Remove a bearing. Discard the bearings.", "bearing") == (1, 0, 1, 0)
  expect counts_after("Discard the seal.", "seal") == (0, 0, 1, 0)
  expect counts_after("Remove the seal. Fit a new seal. Discard the seal.", "seal") == (1, 0, 1, 1)
}

test "replacing does whatever is left to do" {
  before = each("", "Remove the seal.", "Remove and discard the seal.")
  expect counts_after("{before} Replace the seal.", "seal") == (1, 0, 1, 1)
  expect counts_after("Remove a bearing. Renew both bearings.", "bearing") == (2, 0, 2, 2)
}

test "a loose or new piece can be worked on" {
  expect counts_after("Clean the cover. Discard the seal. Oil the new seal.", "cover")
    == (0, 1, 0, 0)
}

test "once a new piece has come off again, “it” is that piece and not another new one" {
  trial = "Discard a bearing. Fit a new bearing."
  back = each(
    "Remove the new bearing. Refit it.",
    "Remove it, then put it back.",
    "Remove and inspect it. Oil it. Refit it.",
  )

  expect counts_after("{trial} {back}", "bearing") == (2, 0, 1, 1)
}

test "a new piece that has come off again can't go back if it's used up or discarded" {
  trial = "{opening}Discard the seal. Fit a new seal."
  expect flags("{trial} Remove it. Refit it.", housing())
    == ["A used seal can't go back. Fit a new one."]
  expect flags("{trial} Discard it. Refit it.", housing())
    == ["No seal is on the bench. What was discarded needs a new one."]
  expect flags("{trial} Discard it. Fit a new one.", housing()) == []
}

test "a new piece stays new until it comes off" {
  expect counts_after("Discard the seal. Oil a new seal. Fit it.", "seal") == (1, 0, 1, 1)
  expect counts_after("Remove and install a new seal.", "seal") == (1, 1, 0, 1)
}

test "the machine is known at each sentence" {
  review = Review.new(housing(), "\nRemove the cover screws. Remove the cover.")
  expect [0, 1, 25, 26, 43].map(offset => review.steps_up_to(offset)) == [0, 1, 1, 2, 2]
  expect review.machine_after(0).tallies.map(tally => tally.on_bench) == [0, 0, 0, 0]
  expect review.machine_after(1).tallies.map(tally => tally.on_bench) == [4, 0, 0, 0]
  expect review.machine_after(2).tallies == review.end.tallies
}

test "a step's number is part of its sentence, so the bench shows the step from there on" {
  review = Review.new(housing(), "1. Wait.\n2. Remove the cover screws.")
  expect [0, 8, 9].map(offset => review.steps_up_to(offset)) == [1, 1, 2]
}

fn expect_same_counts(current: Machine, shop: Workshop) {
  for id, tally in current.tallies {
    part = listing[id]
    expect tally.fitted == shop.count(part, :fitted)
    expect tally.on_bench == shop.count(part, :bench)
    expect tally.discarded == shop.count(part, :bin)
    expect tally.replacements == shop.new_pieces(part)
    expect tally.spoiled == shop.spoiled(part)
  }
}

test "flags and counts agree with the model at every sentence, even after a flag" (
  designs: [Design; 5],
  layers: Slot,
  steps: List<Drawn>,
) {
  expect_same_as_model(designs, sentence_model.opening(layers) + steps)
}

// Steps about five parts seldom come back to one often enough to try a new piece in place.
test "new pieces and old ones are told apart as the model does" (
  designs: [Design; 5],
  steps: List<Drawn>,
) {
  trial =
    [Job.remove, Job.fit_new, Job.remove].map(job => Drawn { job, part: 0, amount: :singular })
  expect_same_as_model(designs, trial + steps.map(step => Drawn { ..step, part: 0 }))
}

test "pieces are spoiled as the model says, and that changes no flag or count" (
  designs: [Design; 5],
  spoilings: Spoilings,
  steps: List<Drawn>,
) {
  expect_same_as_model(designs, steps, spoilings)
}

// Steps about five parts seldom leave a good piece and a spoiled one side by side.
test "good pieces and spoiled ones come off in the order that the model says" (
  drawn_designs: [Design; 5],
  steps: List<Drawn>,
) {
  var designs = drawn_designs
  designs[1].quantity = 3
  mixing = sentence_model.opening(1) + [Drawn { job: :replace, part: 1, amount: :singular }]
  expect_same_as_model(designs, mixing + steps.map(step => Drawn { ..step, part: 1 }), [(1, 0)])
}

fn expect_same_as_model(designs: [Design; 5], steps: [Drawn], spoilings: Spoilings = []) {
  var manual = Manual { workshop: Workshop.new(designs) }, expected = List<(Bool, Workshop)>()
  manual.workshop.spoil(spoilings)
  for step in steps {
    is_sound = manual.add(step)
    expected.push((is_sound, manual.workshop))
  }

  review = Review.new(parts.parse(manual.workshop.parts_file()), manual.text())
  expect review.steps.size == expected.size
  for at, (is_sound, shop) in expected {
    expect review.steps[at].flags.is_empty() == is_sound
    expect_same_counts(review.machine_after(at + 1), shop)
  }

  expect_same_counts(review.end, manual.workshop)
}

test "one piece on the bench doesn't bring a covered one within reach" {
  closed = "{opening}Remove a bearing. Fit a new bearing. Refit the cover."
  expect flags("{closed} Inspect the bearing.", housing()) == []
  expect flags("{closed} Inspect both bearings.", housing())
    == ["Can't reach the bearings: the cover is still fitted."]
}

test "work on more pieces than are loose has to reach the others" (
  quantity: Few,
  swapped: Few,
  inspected: Few,
  is_closed: Bool,
) {
  catalog = parts.parse("part: lid\nblocks: pin\npart: pin\nquantity: {quantity}")
  loose = min(swapped, quantity)
  closing = if is_closed { "Refit the lid." } else { "" }
  procedure = "Remove the lid and {loose} pins. Fit new pins. {closing} Inspect {inspected} pins."
  expect Review.new(catalog, procedure).flagged_count() == Int(is_closed and inspected > loose)
}
