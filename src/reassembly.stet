// Plans how to put a machine back together, and refill it.
import ./parts { Part }
import ./machine { Event, Machine, Move, pieces_moved }
import ./stripping { is_stripped }

// What's to be done about one part: so many pieces go from the bench to the bin, so many go from
// the bench back on the machine, and so many new ones are fitted.
pub data Refit { part: Size, scrapped: Int, reused: Int, new: Int }

spec fn Refit.fits_any(self) -> Bool { @reused + @new > 0 }

fn refit_of(id: Size, part: Part, on_bench: Int, missing: Int) -> Refit {
  reused = if part.is_single_use { 0 } else { min(on_bench, missing) }
  Refit { part: id, scrapped: on_bench - reused, reused, new: missing - reused }
}

// Returns all that the drafted sentences have to do: take off what's spoiled, put the parts back,
// and then fill each fluid.
pub fn events(take start: Machine) -> List<Event> {
  proved require start.is_in_order

  var current = start
  removals = stripping.strip(edit current)
  var found = (removals + moves(current)).map(move => Event.move(move))
  for id, level in current.levels {
    if level.is_full { continue }
    filler = refill(current, id)
    if filler.opening is some(move) { found.push(:move(move)) }
    found.push(:fill(id))
    for move in filler.closing { found.push(:move(move)) }
  }

  found
}

// The filler of an empty fluid is left until that's filled.
spec fn waits_for_filling(current: Machine, part: Int) -> Bool {
  any id in 0..current.fluids.size {
    current.fluids[id].filler == part and not current.levels[id].is_full
  }
}

fn is_put_off(current: Machine, part: Size) -> Bool {
  claim result == waits_for_filling(current, part)

  for id, fluid in current.fluids.value {
    if fluid.filler == part and not current.levels[id].is_full { return true }
  }

  false
}

// What's done with a fluid's filler before it's filled, and after.
data Refill { opening: Move? = none, closing: List<Move> = [] }

fn refill(current: Machine, id: Size) -> Refill {
  // No good filler is thrown away to make room for a new one.
  claim every part in 0..current.parts.size {
    current.parts[part].is_single_use
      or pieces_moved(result.closing, part, :discard) == 0
      or pieces_moved(result.closing, part, :fit_new) == 0
  }

  filler = current.fluids[id].filler else return Refill {}
  tally = current.tallies[filler]
  Refill {
    opening: if tally.fitted > 0 { Move { action: :remove, part: filler, count: 1 } } else { none },
    closing: refit_of(filler, current.parts[filler], tally.on_bench + tally.fitted, 1).moves(),
  }
}

// The last part to come off goes back first. That's only a safe order if no step was flagged.
pub fn plan(current: Machine) -> List<Refit> {
  require current.is_in_order

  claim every refit in result { refit.part < current.parts.size }

  // A cover never goes on before what lies beneath it.
  claim every later in 0..result.size {
    every earlier in 0..later {
      not (current.parts[result[earlier].part].beneath.has(result[later].part)
        and result[later].fits_any())
    }
  }

  // Nothing has to be fitted through a cover that was never taken off.
  claim every refit in result {
    every cover, part in current.parts.value {
      if refit.fits_any() and part.beneath.has(refit.part) { current.tallies[cover].fitted == 0 }
    }
  }

  // Only what's on the bench is reused, and never a piece that has to be replaced.
  claim every refit in result {
    0 <= refit.reused <= current.tallies[refit.part].on_bench
      and not (refit.reused > 0 and current.parts[refit.part].is_single_use)
  }

  // Each part that's off is dealt with once, unless `refill` does that. That fills its places and
  // clears it from the bench.
  claim every id, tally in current.tallies {
    is_off = tally.fitted < current.parts[id].quantity or tally.on_bench > 0
    result.count(refit => refit.part == id)
      == if is_off and not waits_for_filling(current, id) { 1 } else { 0 }
  }

  claim every refit in result {
    tally = current.tallies[refit.part]
    refit.new >= 0
      and tally.fitted + refit.reused + refit.new == current.parts[refit.part].quantity
      and refit.scrapped + refit.reused == tally.on_bench
  }

  // No good piece is thrown away to make room for a new one.
  claim every refit in result {
    current.parts[refit.part].is_single_use or refit.scrapped == 0 or refit.new == 0
  }

  var refits = List<Refit>()
  for id, tally in current.tallies {
    invariant every other, each_tally in current.tallies {
      is_off = each_tally.fitted < current.parts[other].quantity or each_tally.on_bench > 0
      refits.count(refit => refit.part == other)
        == if other < id and is_off and not waits_for_filling(current, other) { 1 } else { 0 }
    }

    missing = current.missing(id)
    if (missing == 0 and tally.on_bench == 0) or is_put_off(current, id) { continue }
    refits.push(refit_of(id, current.parts[id], tally.on_bench, missing))
  }

  refits.sorted_by(refit => -current.tallies[refit.part].removed_at)
}

// Returns the plan as moves.
fn moves(current: Machine) -> List<Move> {
  proved require current.is_in_order

  claim every move in result {
    move.part < current.parts.size and move.action is :discard | :refit | :fit_new
  }

  // A cover never goes on before what lies beneath it, and nothing is fitted through one.
  claim every later in 0..result.size {
    every earlier in 0..later {
      result[later].action == :discard
        or not current.parts[result[earlier].part].beneath.has(result[later].part)
    }
  }

  claim every move in result {
    every cover, part in current.parts.value {
      if move.action != :discard and part.beneath.has(move.part) {
        current.tallies[cover].fitted == 0
      }
    }
  }

  // A piece that has to be replaced is never refitted.
  claim every move in result {
    not (move.action == :refit and current.parts[move.part].is_single_use)
  }

  // The moves fill just the empty places, and take just what's on the bench.
  claim every id, tally in current.tallies {
    reused = pieces_moved(result, id, :refit)
    (new, scrapped) = (pieces_moved(result, id, :fit_new), pieces_moved(result, id, :discard))
    if waits_for_filling(current, id) {
      reused == 0 and new == 0 and scrapped == 0
    } else {
      tally.fitted + reused + new == current.parts[id].quantity
        and reused + scrapped == tally.on_bench
    }
  }

  // No good piece is thrown away to make room for a new one.
  claim every id, part in current.parts.value {
    part.is_single_use
      or pieces_moved(result, id, :discard) == 0
      or pieces_moved(result, id, :fit_new) == 0
  }

  refits = plan(current)
  var found = List<Move>()
  for at, refit in refits {
    invariant every move in found {
      any done in 0..at { refits[done].has_move(move) }
    }

    // The moves keep the plan's order, so no cover comes before what lies beneath it.
    invariant every later in 0..found.size {
      every earlier in 0..later {
        found[later].action == :discard
          or not current.parts[found[earlier].part].beneath.has(found[later].part)
      }
    }

    invariant every id, tally in current.tallies {
      reused = pieces_moved(found, id, :refit)
      new = pieces_moved(found, id, :fit_new)
      scrapped = pieces_moved(found, id, :discard)
      if refits[..at].count(each => each.part == id) == 0 {
        reused == 0 and new == 0 and scrapped == 0
      } else {
        tally.fitted + reused + new == current.parts[id].quantity
          and reused + scrapped == tally.on_bench
          and (current.parts[id].is_single_use or scrapped == 0 or new == 0)
      }
    }

    found.append(refit.moves())
  }

  found
}

spec fn Refit.has_move(self, move: Move) -> Bool {
  move.part == @part and match move.action {
    :discard => move.count == @scrapped
    :refit => move.count == @reused
    :fit_new => move.count == @new
    :remove | :reach => false
  }
}

fn Refit.moves(self) -> List<Move> {
  claim every move in result { @has_move(move) }
  claim every id: Int {
    pieces_moved(result, id, :discard) == (if id == @part { max(@scrapped, 0) } else { 0 })
      and pieces_moved(result, id, :refit) == (if id == @part { max(@reused, 0) } else { 0 })
      and pieces_moved(result, id, :fit_new) == (if id == @part { max(@new, 0) } else { 0 })
  }

  var found = List<Move>()
  if @scrapped > 0 {
    found.push(Move { action: :discard, part: @part, count: @scrapped })
  }

  if @reused > 0 {
    found.push(Move { action: :refit, part: @part, count: @reused })
  }

  if @new > 0 {
    found.push(Move { action: :fit_new, part: @part, count: @new })
  }

  found
}

// The new pieces that a reassembly needs keep every count within an Int.
spec fn can_count_new_pieces(current: Machine) -> Bool {
  every id, tally in current.tallies {
    staying = if waits_for_filling(current, id) { 0 } else { tally.fitted }
    2 * current.parts[id].quantity - staying + tally.replacements <= Int.max_value()
  }
}

// Carries out the reassembly on a copy of the machine. The program never calls this, but its claim
// is what shows that `moves` and `refill` agree with the Machine's own rules.
pub fn rehearse(current: Machine) -> Machine {
  require current.is_in_order
  proved require can_count_new_pieces(current)

  // Nothing has a fault, every part ends up fitted, the bench clear and every fluid full.
  claim result.parts == current.parts and result.is_in_order and result.is_whole()

  // After `stripping.strip`, no spoiled piece is on the machine at the end.
  claim if is_stripped(current) { is_unspoiled(result) }

  planned = moves(current)
  var rehearsal = copy current
  for at, move in planned {
    invariant rehearsal.is_in_order and rehearsal.parts == current.parts
    invariant has_followed(rehearsal, planned[..at], current)
    invariant if is_stripped(current) { is_unspoiled(rehearsal) }

    _ = rehearsal.apply(move)
  }

  for id, level in current.levels {
    invariant rehearsal.is_in_order and rehearsal.parts == current.parts
    invariant every other, each_level in rehearsal.levels {
      each_level.is_full == (other < id or current.levels[other].is_full)
    }

    invariant has_only_fillers_left(rehearsal, current)
    invariant if is_stripped(current) { is_unspoiled(rehearsal) }

    if not level.is_full { rehearse_refill(edit rehearsal, current, id) }
  }

  rehearsal
}

spec fn is_unspoiled(current: Machine) -> Bool {
  every tally in current.tallies { tally.spoiled == 0 }
}

// The fillers of empty fluids are as they were at the start, and every other part is done.
spec fn has_only_fillers_left(rehearsal: Machine, start: Machine) -> Bool {
  every id, tally in rehearsal.tallies {
    before = start.tallies[id]
    if waits_for_filling(rehearsal, id) {
      tally.fitted == before.fitted
        and tally.on_bench == before.on_bench
        and tally.replacements == before.replacements
        and tally.replacements + 2 <= Int.max_value()
    } else {
      tally.fitted == rehearsal.parts[id].quantity and tally.on_bench == 0
    }
  }
}

fn rehearse_refill(edit rehearsal: Machine, start: Machine, id: Size) {
  proved require rehearsal.is_in_order
    and rehearsal.parts == start.parts
    and rehearsal.fluids == start.fluids
  proved require id < rehearsal.fluids.size and not rehearsal.levels[id].is_full
  proved require not start.levels[id].is_full and has_only_fillers_left(rehearsal, start)

  claim rehearsal.is_in_order
    and rehearsal.parts == start.parts
    and rehearsal.fluids == start.fluids
  claim every other, level in rehearsal.levels {
    level.is_full == (other == id or (old rehearsal).levels[other].is_full)
  }

  claim has_only_fillers_left(rehearsal, start)
  claim if is_stripped(start) and is_unspoiled(old rehearsal) { is_unspoiled(rehearsal) }

  filler = refill(start, id)
  if filler.opening is some(move) { _ = rehearsal.apply(move) }
  _ = rehearsal.fill(id)
  spec filled = rehearsal
  for at, move in filler.closing {
    invariant rehearsal.is_in_order
      and rehearsal.parts == start.parts
      and rehearsal.fluids == start.fluids
    invariant every other, level in rehearsal.levels {
      level.is_full == filled.levels[other].is_full
    }

    invariant has_followed(rehearsal, filler.closing[..at], filled)
    invariant if is_unspoiled(filled) { is_unspoiled(rehearsal) }

    _ = rehearsal.apply(move)
  }
}

spec fn has_followed(rehearsal: Machine, made: [Move], start: Machine) -> Bool {
  every id, tally in rehearsal.tallies {
    before = start.tallies[id]
    (reused, new) = (pieces_moved(made, id, :refit), pieces_moved(made, id, :fit_new))
    tally.fitted == before.fitted + reused + new
      and tally.on_bench == before.on_bench - reused - pieces_moved(made, id, :discard)
      and tally.replacements == before.replacements + new
  }
}
