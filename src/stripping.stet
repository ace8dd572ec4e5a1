// Takes a machine further apart, until no spoiled piece is on it.
import ./machine { Machine, Move }
import ./parts { Count }

// A spoiled piece of this part can't come off with no spill, since a drain is out of reach.
pub data Trapped { part: Size }

// Takes off the spoiled pieces, whatever is in their way, and whatever that spoils in turn. Returns
// the moves that it has made.
pub fn strip(edit current: Machine) -> List<Move> {
  // Each of the `waiting` removals has to wait for the one after it.
  var made = List<Move>(), waiting = List<Move>()
  while (waiting.pop() else next_removal(current)) is some(wanted) {
    if obstacle(current, wanted) is some(first) {
      waiting.push(wanted)
      if waiting.any(move => move.part == first.part) { fail Trapped { part: waiting[0].part } }
      waiting.push(first)
    } else {
      // Getting to a part may have spoiled more of its pieces.
      move = removal(wanted.part, max(wanted.count, current.tallies[wanted.part].spoiled))
      _ = current.apply(move)
      made.push(move)
    }
  }

  made
}

fn next_removal(current: Machine) -> Move? {
  if current.tallies.find_where(tally => tally.spoiled > 0) is some(id) {
    return removal(id, current.tallies[id].spoiled)
  }

  // A filler that came off just for the filling would spoil pieces once it's too late to renew
  // them.
  for id, fluid in current.fluids.value {
    filler = fluid.filler else continue
    is_in_the_way = not current.levels[id].is_full and current.tallies[filler].fitted > 0
    if is_in_the_way and not current.parts[filler].spoils.is_empty() { return removal(filler, 1) }
  }

  none
}

// Returns a removal that has to come before this one.
fn obstacle(current: Machine, wanted: Move) -> Move? {
  if current.spilled_by(wanted).first() is some(id) { return removal(current.fluids[id].drain, 1) }
  cover = try current.fitted_cover(wanted.part)
  removal(cover, current.tallies[cover].fitted)
}

fn removal(part: Size, count: Count) -> Move { Move { action: :remove, part, count } }
