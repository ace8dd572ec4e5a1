const screw = 0
const cover = 1
const seal = 2

fn housing() -> Machine {
  Machine.new([
    Part { name: "screw", plural: "screws", quantity: 4, beneath: [cover] },
    Part { name: "cover", plural: "covers", beneath: [seal] },
    Part { name: "seal", plural: "seals", is_single_use: true },
  ])
}

fn Machine.step(edit self, action: Action, part: Size, count: Count = 1) -> Fault? {
  @apply(Move { action, part, count })
}

fn opened() -> Machine {
  var machine = housing()
  expect machine.step(:remove, screw, 4) is none
  expect machine.step(:remove, cover) is none
  expect machine.step(:remove, seal) is none
  machine
}

test "a seal is replaced with no fault" {
  var machine = opened()
  expect machine.step(:discard, seal) is none
  expect machine.step(:fit_new, seal) is none
  expect machine.step(:refit, cover) is none
  expect machine.step(:refit, screw, 4) is none
  expect machine.is_in_order
  expect machine.tallies[seal]
    is Tally { fitted: 1, on_bench: 0, discarded: 1, replacements: 1, .. }
}

test "one screw is enough to block the cover, and the mistake is flagged only once" {
  var machine = housing()
  expect machine.step(:remove, screw, 3) is none
  expect machine.step(:reach, seal) == :blocked_by(cover)
  expect machine.step(:remove, cover) == :blocked_by(screw)
  expect machine.step(:remove, seal) is none
  expect not machine.is_in_order
}

test "a cover can't go on over a gap, and a used seal can't go back" {
  expect opened().step(:refit, cover) == :covers(seal)
  expect opened().step(:refit, seal) == :needs_new
}

test "an impossible move changes no count" {
  (action, part, count, shortage) = each(
    (Action.remove, screw, 1, Shortage.too_few_fitted),
    (Action.discard, screw, 5, Shortage.too_few_on_bench),
    (Action.fit_new, seal, 2, Shortage.no_room),
  )

  var machine = opened()
  expect machine.step(action, part, count) == :impossible(shortage)
  expect machine.tallies == opened().tallies
}

test "a discarded piece can't be refitted" {
  var machine = opened()
  expect machine.step(:discard, cover) is none
  expect machine.step(:refit, cover) == :impossible(:too_few_on_bench)
}

test "a count never overflows" {
  var machine = Machine.new([Part { name: "pin", plural: "pins", quantity: Int.max_value() }])
  expect machine.step(:remove, 0, Int.max_value()) is none
  expect machine.step(:fit_new, 0) == :impossible(:too_many_to_count)
}

test "what's fitted is spoiled, even if it's new, and spoiled pieces come off first" {
  (nut, pin) = (0, 1)
  var machine = Machine.new([
    Part { name: "nut", plural: "nuts", quantity: 2, spoils: [pin] },
    Part { name: "pin", plural: "pins", quantity: 3, is_single_use: true },
  ])

  for (action, part, spoiled) in [
    (Action.reach, nut, 0),
    (Action.remove, pin, 0),
    (Action.remove, nut, 2),
    (Action.fit_new, pin, 2),
    (Action.refit, nut, 2),
    (Action.remove, pin, 1),
    (Action.fit_new, pin, 1),
    (Action.remove, nut, 3),
  ] {
    expect machine.step(action, Size(part)) is none
    expect machine.tallies[pin].spoiled == spoiled
  }
}
