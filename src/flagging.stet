// The words of every flag. Which steps get one is decided in review.stet.
import ./machine { Fault, FillingFault, Machine, Move }
import ./parts { Count, Fluid, Part }
import ./phrases
import ./verbs { Verb }

pub const broken_line = "This seems to go on from the line above. Join the two lines."

pub fn unknown_part(name: Str) -> Text { "The parts file has nothing called “{name}”." }

pub fn no_object(verb: Str) -> Text { "Say which part to {verb}." }

pub fn no_count(verb: Str) -> Text { "Say how many to {verb}." }

pub fn misspelled(intended: Str) -> Text { "Did you mean “{intended}”?" }

pub fn unclear_age(part: Part, count: Count?) -> Text {
  "Say which {part.noun(count else 2)} to fit: write “the” or “new” before it."
}

pub fn unclear_verb(part: Part) -> Text { "If the {part.name} comes off, write “remove”." }

pub fn doubtful(verb: Verb, part: Part) -> Text {
  match verb {
    :discard => "If the {part.name} goes in the bin, write “discard the {part.name}”."
    :renew => "If the {part.name} is replaced, write “replace the {part.name}”."
    else => "If the {part.name} comes off, write “remove the {part.name}”."
  }
}

pub fn new_for_later(part: Part) -> Text {
  "This only speaks of fitting a new {part.name} later. Write a step for it, or a note."
}

pub fn too_few_new(part: Part, new_on_bench: Int) -> Text {
  only(new_on_bench, part, "on the bench", age: "new ")
}

pub fn fault(found: Fault, move: Move, current: Machine) -> Text {
  part = current.parts[move.part]
  tally = current.tallies[move.part]
  name = part.noun(part.quantity)
  match found {
    :blocked_by(cover) => {
      fitted = pieces_are(current, cover, current.tallies[cover].fitted)
      "Can't reach the {name}: {fitted} still fitted."
    }
    :covers(inner) => {
      missing = pieces_are(current, inner, current.missing(inner))
      "Too early for the {name}: {missing} still to be fitted beneath."
    }
    :needs_new => "A used {part.name} can't go back. Fit a new one."
    :spills(id) => "The {current.fluids[id].name} would spill: {how_to_drain(current, id)}."
    :impossible(:too_many_to_count) => "That's more {part.plural} than can be counted."
    :impossible(:too_few_fitted) => only(tally.fitted, part, "fitted")
    :impossible(:no_room) if tally.fitted == part.quantity =>
      "No room: {pieces_are(current, move.part, tally.fitted)} already fitted."
    :impossible(:no_room) => only(current.missing(move.part), part, "missing")
    :impossible(:too_few_on_bench) if move.action == :refit =>
      "{only(tally.on_bench, part, "on the bench")} What was discarded needs a new one."
    :impossible(:too_few_on_bench) => only(tally.on_bench, part, "on the bench")
  }
}

pub fn filling_fault(found: FillingFault, id: Size, current: Machine) -> Text {
  fluid = current.fluids[id].name
  match found {
    :already_full => "The {fluid} is already full."
    :leaks_at(part) =>
      "The {fluid} would leak: {pieces_are(current, part, current.missing(part))} off."
    :closed_by(filler) => "The {current.parts[filler].name} is on: remove it to fill the {fluid}."
  }
}

pub fn not_drained(id: Size, current: Machine) -> Text {
  "To drain the {current.fluids[id].name}, {how_to_drain(current, id)}."
}

pub fn other_amount(fluid: Fluid) -> Text {
  "The parts file gives {fluid.amount.spell()} of {fluid.name}."
}

pub fn fluid_change(fluid: Fluid) -> Text {
  "Write the steps to drain the {fluid.name}, and then to refill it."
}

// Returns words such as "the cover is" or "three screws are".
pub fn pieces_are(current: Machine, id: Size, count: Int) -> Text {
  part = current.parts[id]
  amount = if count == part.quantity { "the" } else { phrases.spell(count) }
  "{amount} {part.noun(count)} {if count == 1 { "is" } else { "are" }}"
}

fn how_to_drain(current: Machine, id: Size) -> Text {
  "remove the {current.parts[current.fluids[id].drain].name} first"
}

fn only(count: Int, part: Part, place: Str, age: Str = "") -> Text {
  match count {
    0 => "No {age}{part.name} is {place}."
    1 => "Only one {age}{part.name} is {place}."
    else => "Only {phrases.spell(count)} {age}{part.plural} are {place}."
  }
}
