import ./review { Review }
import ./samples { housing, opening }

// Returns each part's name, and how many are scrapped, reused and new.
fn plan_after(procedure: Str) -> List<Text> {
  current = Review.new(housing(), procedure).end
  plan(current).map(refit => {
    "{current.parts[refit.part].name} {refit.scrapped} {refit.reused} {refit.new}"
  })
}

test "the last part off goes back first" {
  expect plan_after("") == []
  expect plan_after("{opening}Remove the seal. Remove the bearings. Discard one.")
    == ["bearing 0 1 1", "seal 1 0 1", "cover 0 1 0", "cover screw 0 4 0"]
}

test "what's already back only has to be cleared from the bench" {
  expect plan_after("{opening}Remove the seal. Fit a new seal. Refit the cover.")
    == ["seal 1 0 0", "cover screw 0 4 0"]
}
