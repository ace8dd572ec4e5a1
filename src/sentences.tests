fn shop() -> Catalog {
  parts.parse(
    "untracked: oil\npart: cover\npart: screw\npart: seal\npart: oil seal\npart: drive gear"
  )
}

// Returns the instructions, with a slash between sentences.
fn reading(procedure: Str) -> Text {
  catalog = shop()
  described = read(catalog, procedure).map(sentence => {
    steps = sentence.instructions.map(instruction => match instruction {
      :act(verb, target) | :act_if_fitted(verb, target) =>
        "{verb} {catalog.parts[target.part].name}"
      :act_together(verb, targets) =>
        "{verb} {targets.map(target => catalog.parts[target.part].name[..]).join(" + ")}"
      :pour(found) => "{found.verb} {catalog.fluids[found.fluid].name}"
      :unknown_part(name) => "{name}?"
      :no_object(verb) => "{verb} what?"
      :no_count(verb) => "{verb} how many?"
      :misspelled(intended) => "did you mean {intended}?"
      :taken_as_off(target) => "{catalog.parts[target.part].name} off?"
      :new_for_later(target) => "{catalog.parts[target.part].name} later?"
      :broken_line => "join?"
      :unclear_age(target) => "which {catalog.parts[target.part].name}?"
      :doubtful(verb, target) => "{verb} {catalog.parts[target.part].name}?"
    })

    steps.join(", ")
  })

  described.join(" / ")
}

test "plain steps" {
  expect reading("Remove the four screws. Discard the seal.") == "remove screw / discard seal"
  expect reading("refit the cover\nReplace the seal") == "fit cover / renew seal"
  expect reading("Dispose of the seal.") == "discard seal"
  expect reading("Inspect the drive gear for wear.") == "work_on drive gear"
}

test "several verbs and objects" {
  expect reading("Remove and discard the seal and oil seal.")
    == "remove seal, remove oil seal, discard seal, discard oil seal"
  expect reading("Remove the screws, then carefully lift off the cover.")
    == "remove screw, remove cover"
  expect reading("Remove the cover and oil the seal.") == "remove cover, work_on seal"
}

test "a particle comes before or after the object" {
  expect reading("Take the cover off. Put it back. Throw away the seal.")
    == "remove cover / fit cover / discard seal"
  expect reading("Press the seal into the cover. Pull the drive gear from its shaft.")
    == "fit seal / remove drive gear"
  expect reading("Put the cover on the bench.") == "work_on cover"
}

test "a verb in the middle of a sentence" {
  expect reading("Use a puller to remove the drive gear.") == "remove drive gear"
  expect reading("Use a hook to pull out the seal.") == "remove seal"
  expect reading("Using a puller remove the drive gear.") == "remove drive gear"
  expect reading("To remove the cover, first remove the screws.") == "remove screw"
  expect reading("Before you remove the cover, note the fit of the drive gear.") == ""
}

test "what the mechanic is told not to do moves nothing" {
  expect reading("Do not remove the cover or discard the seal.") == ""
  expect reading("Remove the seal but don't discard it.") == "remove seal"
  expect reading("Taking care not to pull out the seal, remove the cover.") == "remove cover"
}

test "a pronoun looks back one sentence at most" {
  expect reading("Remove the seal and discard.") == "remove seal, discard seal"
  expect reading("Remove the seal. Discard it.") == "remove seal / discard seal"
  expect reading("Remove the seal. Wait. Discard it.") == "remove seal /  / discard what?"
  expect reading("Remove the seal. Check the hose and replace it.") == "remove seal / hose?"
}

test "a step that moves something unknown is noticed" {
  expect reading("Remove the covr.") == "covr?"
  expect reading("Take the covr off.") == "covr?"
  expect reading("Remove the cover. Remove") == "remove cover / remove what?"
  expect reading("Remove the oil. Check the level.") == " / "
}

test "any other verb still has to reach its part" {
  expect reading("Heat the drive gear, then pull it off.")
    == "work_on drive gear, remove drive gear"
  expect reading("With the cover off, leave the seal in place. Do not heat the seal.") == " / "
  expect reading("Spare seal.") == ""
}

test "a misspelled verb isn't taken for prose" {
  expect reading("Remove the seal. Discrad it.") == "remove seal / did you mean discard?"
  expect reading("Remve seal.") == "did you mean remove?"
}

test "headings, remarks and asides aren't read" {
  expect reading("# Remove the cover\n\nCAUTION: Remove the seal.\n(Remove the screws.)") == ""
}

test "sentences are in order, and within the text" (picks: List<u8>, extra: Text) {
  vocabulary: List<Str> = [
    "remove ",
    "take ",
    "off ",
    "the ",
    "two ",
    "of ",
    "seal ",
    "oil ",
    "it ",
    "and ",
    "not ",
    "to ",
    "do ",
    "no need ",
    "or ",
    "with ",
    "then ",
    "apply ",
    "taking ",
    ", ",
    ". ",
    "\n",
    "(",
    ")",
    extra,
  ]

  text = picks.map(pick => vocabulary[pick % vocabulary.size]).join("")
  var end = 0
  for sentence in read(shop(), text) {
    expect end <= sentence.start < sentence.end <= text.size
    end = sentence.end
  }
}
