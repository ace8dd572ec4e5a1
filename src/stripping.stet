// Takes a machine further apart, until no spoiled piece is on it.
import ./machine { Machine, Move, pieces_moved }
import ./parts { Count }

// A spoiled piece of this part can't come off with no spill, since a drain is out of reach.
pub data Trapped { part: Size }

// No spoiled piece is on, and no filler that has yet to come off would spoil one.
pub spec fn is_stripped(current: Machine) -> Bool {
  (every tally in current.tallies { tally.spoiled == 0 })
    and every id, fluid in current.fluids.value {
      if fluid.filler is some(filler) and not current.levels[id].is_full {
        current.tallies[filler].fitted == 0 or current.parts[filler].spoils.is_empty()
      }
    }
}

// Takes off the spoiled pieces, whatever is in their way, and whatever that spoils in turn. Returns
// the moves that it has made.
pub fn strip(edit current: Machine) -> List<Move> {
  proved require current.is_in_order

  // No move reaches through anything or spills a fluid, and nothing spoiled is left on.
  claim current.is_in_order and current.parts == old current.parts
  claim if succeeds { is_stripped(current) }

  // The moves are all removals, of just the pieces that have come off.
  claim if succeeds { has_removed(current, result, old current) }

  // If no part spoils another, there's nothing to do.
  claim if every part in current.parts.value { part.spoils.is_empty() } {
    succeeds and result.is_empty() and current == old current
  }

  // Each of the `waiting` removals has to wait for the one after it.
  var made = List<Move>(), waiting = List<Move>()
  while (waiting.pop() else next_removal(current)) is some(wanted) {
    invariant current.is_in_order and current.parts == old current.parts
    invariant every move in waiting { is_fitted(current, move) }
    invariant every later in 0..waiting.size {
      every earlier in 0..later { waiting[earlier].part != waiting[later].part }
    }

    invariant if every part in current.parts.value { part.spoils.is_empty() } {
      made.is_empty() and waiting.is_empty() and current == old current
    }

    if obstacle(current, wanted) is some(first) {
      waiting.push(wanted)
      if waiting.any(move => move.part == first.part) { fail Trapped { part: waiting[0].part } }
      waiting.push(first)
    } else {
      // Getting to a part may have spoiled more of its pieces.
      move = removal(wanted.part, max(wanted.count, current.tallies[wanted.part].spoiled))
      _ = current.apply(move)
      made.push(move)
    }
  }

  made
}

spec fn has_removed(current: Machine, made: [Move], start: Machine) -> Bool {
  (every move in made { move.action == :remove }) and every id, tally in current.tallies {
    tally.fitted == start.tallies[id].fitted - pieces_moved(made, id, :remove)
  }
}

// Whether a move is a removal, of pieces that are there.
spec fn is_fitted(current: Machine, move: Move) -> Bool {
  move.action == :remove
    and every id, tally in current.tallies { id != move.part or move.count <= tally.fitted }
}

fn next_removal(current: Machine) -> Move? {
  claim (result is none) == is_stripped(current)
  claim if result is some(move) { is_fitted(current, move) }

  if current.tallies.find_where(tally => tally.spoiled > 0) is some(id) {
    return removal(id, current.tallies[id].spoiled)
  }

  // A filler that came off just for the filling would spoil pieces once it's too late to renew
  // them.
  for id, fluid in current.fluids.value {
    filler = fluid.filler else continue
    is_in_the_way = not current.levels[id].is_full and current.tallies[filler].fitted > 0
    if is_in_the_way and not current.parts[filler].spoils.is_empty() { return removal(filler, 1) }
  }

  none
}

// Returns a removal that has to come before this one.
fn obstacle(current: Machine, wanted: Move) -> Move? {
  if current.spilled_by(wanted).first() is some(id) { return removal(current.fluids[id].drain, 1) }
  cover = try current.fitted_cover(wanted.part)
  removal(cover, current.tallies[cover].fitted)
}

fn removal(part: Size, count: Count) -> Move { Move { action: :remove, part, count } }
