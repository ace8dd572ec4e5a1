fn completed(before_caret: Str) -> Completion? {
  catalog = parts.parse("part: cover\npart: cover screw\npart: seal\npart: Öl ä\npart: Öl ö")
  complete(catalog.parts, before_caret)
}

test "a name is completed as far as it's certain" {
  expect completed("Remove the Co")
    == Completion { addition: "ver", names: ["cover", "cover screw"] }
  expect completed("Remove the cover s")?.addition == "crew"
  expect completed("Remove the cover se")?.addition == "al"
  expect completed("Ö")?.addition == "l "
  expect completed("Remove the ") is none and completed("disco") is none
}

test "any text can be completed" (before_caret: Text) { _ = completed(before_caret) }
