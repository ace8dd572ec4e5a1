import ./samples { gearbox }

test "a joined part is colored like any other, and a tool isn't" {
  text = "Remove the drain plug with a spanner, together with its sealing washer."
  step = review.Review.new(gearbox(), text).steps[0]
  expect step_styles(step).map(range => text[range.start..range.end])
    == ["drain plug", "sealing washer"]
}
